import test_tabs { BrowserTab, css, open_blank_tab, open_tab, role }
import ../fixtures { column_texts, open_with, spring }

with test_tabs

fn choose_file(tab: BrowserTab, text: Str) {
  tab.add_file("backup.json", "application/json", text.bytes)
  tab.type(css("input[type=file]"), "backup.json")
}

fn backup_of_spring() -> Text {
  tab = open_with(spring(), "/backups")
  tab.click("Download")
  [file] = tab.downloads() else panic("there should be one download")
  expect file.name == "bike-fleet-2027-03-01.json"
  file.text()
}

test "a backup opens in another browser" {
  text = backup_of_spring()
  tab = open_tab("/backups", browser: "laptop")
  choose_file(tab, text)
  expect tab.is_visible("Restored 3 bikes and 3 bookings.")
  tab.visit("/bookings")
  expect column_texts(tab, 1) == ["Ann's party", "Bob's party", "Cy's party"]
}

test "a file that isn't a backup, or that breaks a rule, changes nothing" {
  text = backup_of_spring()
  tab = open_tab("/backups", browser: "laptop")
  choose_file(
    tab,
    each(
      "hello",
      text.replace(`"height":170`, `"height":190`),
      text.replace(`"next_id":8`, `"next_id":5`),
    ),
  )
  expect tab.is_visible("That file isn't a backup of this register, or it's damaged.")
  expect tab.is_disabled("Undo")
}

test "the sample is left without a question, but someone's own work isn't" {
  visitor = open_tab("/", browser: "laptop")
  visitor.click("Start your own register")
  visitor.click("Start empty")
  visitor.reload()
  expect visitor.is_visible("There are no depots yet.")

  owner = open_with(spring(), "/backups")
  owner.click("Load the sample")
  owner.click("Cancel")
  expect owner.is_disabled("Undo")
  owner.click("Start empty")
  owner.click("Replace")
  owner.click("Undo")
  expect owner.texts(css(".depots .depot-name")) == ["Delft", "Gouda", "Assen"]
}

test "the page says so when what's saved can't be read" {
  tab = open_blank_tab()
  tab.store(:local, "register", "\{")
  tab.visit("/")
  expect tab.has_text(role(:alert), "can't be read")
}

test "a change that can't be saved is still in the backup that the page asks for" {
  tab = open_with(spring(), "/bookings/7")
  tab.set_storage_full(true)
  tab.click("Cancel booking…")
  tab.click("Cancel booking")
  tab.click("Download a backup")
  expect tab.has_text(css("hgroup"), "It has 3 bikes and 2 bookings.")
}
