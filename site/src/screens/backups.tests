import json
import test_tabs { BrowserTab, css, open_blank_tab, open_tab, role, wait }
import ../rules/change { Change }
import ../rules/depot { Depot }
import ../rules/van { Limits }
import ../testing/examples { book, changed, company, delft, gouda }
import ../testing/march { march, party_of_five, run_on, spring }
import ../testing/page { choose_file, open_with }
import ../testing/readings { column_texts }

with test_tabs

fn backup_of_spring() -> Text {
  tab = open_with(spring(), "/backups")
  tab.click("Download")
  [file] = tab.downloads() else panic("there should be one download")
  expect file.name == "bike-fleet-2027-03-01.json"
  file.text()
}

test "a backup opens in another browser" {
  text = backup_of_spring()
  tab = open_tab("/backups", browser: "laptop")
  choose_file(tab, text)
  expect tab.is_visible("Restored 3 bikes and 3 bookings.")
  tab.visit("/bookings")
  expect column_texts(tab, 1) == ["Ann's party", "Bob's party", "Cy's party"]
}

test "a file that isn't a backup, or that breaks a rule, changes nothing" {
  text = backup_of_spring()
  tab = open_tab("/backups", browser: "laptop")
  choose_file(
    tab,
    each(
      "hello",
      text.replace(`"height":170`, `"height":190`),
      text.replace(`"next_id":8`, `"next_id":5`),
      text.replace(`"home":1`, `"home":2`),
      text.replace(`"cleaning_days":1`, `"cleaning_days":2`),
    ),
  )
  expect tab.is_visible("That file isn't a backup of this register, or it's damaged.")
  expect tab.is_disabled("Undo")
}

// This is as the page saved it on 4 March, when a bike had only its latest hold. Bike 1 retires
// after Ann's tour, bike 3 is in the workshop until the 8th, and bike 4 is retired.
const older_register: Str = embed "older_register.json"

test "a register or a backup from an earlier version opens with the same plan" {
  set_time_limit(120s)

  tab = open_tab("/backups")
  wait(3 * 24h)
  if each("stored", "restored") == "stored" {
    tab.store(:local, "register", older_register)
  } else {
    choose_file(tab, older_register)
  }

  tab.visit("/bikes")
  expect column_texts(tab, 4) == [
    "On tour with Ann (Ann's party) Retires on Wed 10 Mar",
    "On tour with Al (Ann's party)",
    "In the workshop in Delft Out of the workshop on Mon 8 Mar",
    "Retired",
  ]
  expect column_texts(tab, 5)
    == ["Nobody", "Bob (Bob's party) Thu 11 Mar", "Cy (Cy's party) Sat 13 Mar", "Nobody"]
  tab.click("Van")
  expect tab.texts(css(".when strong, .road strong")) == ["Fri 12 Mar", "Delft → Assen"]
}

// Delft cleans for 3 days, but both tours record 0, and Bob leaves on Ann's bike the day after she
// hands it in.
fn hasty_backup() -> Text {
  overnight = Depot { ..company(1).depots[delft], cleaning_days: 0 }
  register = changed(
    company(1, march(1)),
    [
      :save_depot(delft, overnight),
      book(["Ann"], delft, delft, march(2), march(3)),
      book(["Bob"], delft, delft, march(4), march(9)),
    ],
    march(1),
  )

  expect register.schedule.bikes[1].trips.size == 2
  json.encode(Saved { register })
    .replace(json.encode(overnight), json.encode(Depot { ..overnight, cleaning_days: 3 }))
}

const hasty_refusal = "That backup has a tour whose cleaning time isn't its depot's. It's damaged, or this device's date is too early."

test "a backup is refused if a tour to come doesn't have its depot's cleaning time" {
  tab = open_tab("/backups")
  choose_file(tab, hasty_backup())
  expect tab.is_visible(hasty_refusal) and tab.is_disabled("Undo")
}

test "in a backup that has no date, a tour that's over can have another cleaning time" {
  undated = hasty_backup().replace(`,"changed_on":` + "{march(1)}", "")
  tab = open_tab("/backups")
  wait(9 * 24h)
  choose_file(tab, undated)
  expect tab.is_visible("Restored 1 bike and 2 bookings.")
}

test "a saved register with the wrong cleaning times is kept, and planned with the depot's" {
  tab = open_blank_tab()
  tab.store(:local, "register", hasty_backup())
  tab.visit("/bookings")
  expect column_texts(tab, 1) == ["Ann's party", "Bob's party"]
  expect column_texts(tab, 6) == ["No van needed", "1 without a bike"]

  tab.visit("/backups")
  tab.click("Download")
  laptop = open_tab("/backups", browser: "laptop")
  choose_file(laptop, tab.downloads()[0].text())
  expect laptop.is_visible("Restored 1 bike and 2 bookings.")
}

test "a saved register with the wrong cleaning times doesn't give Bob the dirty bike on his day" {
  tab = open_blank_tab()
  tab.store(:local, "register", hasty_backup())
  tab.visit("/bookings/6")
  expect tab.is_visible("No bike")
  wait(3 * 24h)
  expect tab.is_visible("No bike")

  // A change saves the plan that was shown.
  tab.visit("/bikes")
  tab.click("Add bikes")
  tab.click("Add to the fleet")
  tab.visit("/bookings/6")
  expect tab.is_visible("No bike")
}

// Ann rode bike 1 from 2 to 3 March, and Bob left on it on the 5th. The day after, Delft began to
// take 3 days over its cleaning.
fn slower_since_ann() -> Text {
  parties = [
    book(["Ann"], delft, delft, march(2), march(3)),
    book(["Bob"], delft, delft, march(5), march(9)),
  ]

  booked = changed(company(1, march(1)), parties, march(1))
  slow = Depot { ..booked.depots[delft], cleaning_days: 3 }
  json.encode(Saved { register: booked.after(:save_depot(delft, slow), march(6)) })
}

test "whatever the clock says, a saved register has the same plan and a backup the same verdict" {
  (text, is_sound) = each((slower_since_ann(), true), (hasty_backup(), false))
  tab = open_tab("/backups")
  wait(each(0, 2, 3, 5, 12) * 24h)
  choose_file(tab, text)
  expect tab.is_visible("Restored 1 bike and 2 bookings.") == is_sound

  tab.store(:local, "register", text)
  tab.visit("/bookings/6")
  expect tab.texts(css(".plate")) == if is_sound { ["#1"] } else { [] }
}

// Two bikes go on each of 4 and 5 March, and one on the 3rd. An empty run is booked for the 5th.
fn backup_with_limits() -> Text {
  limits = Limits { most_bikes: 2, most_runs: 2, weekdays_off: [:sunday], dates_off: [march(20)] }
  changes: List<Change> = [:set_limits(limits), :book_run(run_on(5, gouda, delft))]
  json.encode(Saved { register: changed(party_of_five(), changes, march(1)) })
}

test "a plan that breaks its limits is refused in a backup, and planned again in the browser" {
  (was, damaged, bikes) = each(
    (`"most_bikes":2`, `"most_bikes":1`, 4),
    (`"most_runs":2`, `"most_runs":1`, 5),
    ("sunday", "thursday", 5),
    ("[{march(20)}]", "[{march(4)},{march(5)}]", 4),
  )

  text = backup_with_limits().replace(was, damaged)
  tab = open_tab("/backups")
  wait(each(0, 9) * 24h)
  choose_file(tab, text)
  expect tab.is_visible("That backup is damaged: its plan breaks the van's limits.")
  expect tab.is_disabled("Undo")

  tab.store(:local, "register", text)
  tab.visit("/bookings/5")
  expect tab.count(css(".plate")) == bikes
  tab.click("Backups")
  tab.click("Download")
  choose_file(tab, tab.downloads()[0].text())
  tab.click("Replace")
  expect tab.is_visible("Restored 5 bikes and 1 booking.")
}

test "a backup is refused if a limit is out of range, or a booked run names no depot" {
  tab = open_tab("/backups")
  (was, damaged) = each(
    (`"most_bikes":2`, `"most_bikes":0`),
    (`"most_runs":2`, `"most_runs":11`),
    (`"day":` + "{march(5)}" + `,"from":2`, `"day":` + "{march(5)}" + `,"from":9`),
  )

  choose_file(tab, backup_with_limits().replace(was, damaged))
  expect tab.is_visible("That file isn't a backup of this register, or it's damaged.")
}

test "the sample is left without a question, but someone's own work isn't" {
  visitor = open_tab("/", browser: "laptop")
  visitor.click("Start your own register")
  visitor.click("Start empty")
  visitor.reload()
  expect visitor.is_visible("There are no depots yet.")

  owner = open_with(spring(), "/backups")
  owner.click("Load the sample")
  owner.click("Cancel")
  expect owner.is_disabled("Undo")
  owner.click("Start empty")
  owner.click("Replace")
  owner.click("Undo")
  expect owner.texts(css(".depots .depot-name")) == ["Delft", "Gouda", "Assen"]
}

test "the page says so when what's saved can't be read" {
  tab = open_blank_tab()
  tab.store(:local, "register", "\{")
  tab.visit("/")
  expect tab.has_text(role(:alert), "can't be read")
}

// Downloads every unreadable register that the screen offers.
fn rescued(tab: BrowserTab) -> List<Text> {
  earlier = tab.downloads().size
  for position in 1..=tab.count(css(".list li"), showing: "Unreadable register") {
    tab.click(css(".list li:nth-child({position}) button"))
  }

  tab.downloads()[earlier..].map(file => file.text())
}

test "a register that can't be read is offered as it was stored, before and after a fresh start" {
  text = each("[1,2", " \{\"party\": \"Inès\"\r\n", older_register.replace("170", "190"))
  tab = open_tab("/backups")
  expect rescued(tab).is_empty()

  tab.store(:local, "register", text)
  expect rescued(tab) == [text]
  tab.reload()
  expect rescued(tab) == [text]
  tab.click("Start empty")
  tab.click("Backups")
  expect rescued(tab) == [text]
  tab.reload()
  expect rescued(tab) == [text]
}

test "each of several unreadable registers is offered, even when storage is full" {
  tab = open_blank_tab()
  for text in ["[1,2", "[3"] {
    tab.store(:local, "register", text)
    tab.visit("/backups")
    tab.click("Start empty")
  }

  tab.store(:local, "register", "[4")
  tab.visit("/backups")
  tab.set_storage_full(each(false, true))
  choose_file(tab, older_register)
  expect rescued(tab) == ["[1,2", "[3", "[4"]
}

test "a change that can't be saved is still in the backup that the page asks for" {
  tab = open_with(spring(), "/bookings/7")
  tab.set_storage_full(true)
  tab.click("Cancel booking…")
  tab.click("Cancel booking")
  tab.click("Download a backup")
  expect tab.has_text(css("hgroup"), "It has 3 bikes and 2 bookings.")
}

test "the browser asks before a tab is closed on changes that couldn't be saved" {
  is_full = each(true, false)
  tab = open_with(spring(), "/bookings/7")
  tab.set_storage_full(is_full)
  tab.click("Cancel booking…")
  tab.click("Cancel booking")
  tab.click("Bob's party")
  tab.click("Cancel booking…")
  tab.click("Cancel booking")
  expect column_texts(tab, 1) == ["Ann's party"] and tab.browser_messages().is_empty()

  tab.reload()
  expect tab.browser_messages().has("Leave site?") == is_full
}

test "with changes that couldn't be saved, Back works and a typed booking is still asked about" {
  tab = open_with(spring(), "/bookings/7")
  tab.set_storage_full(true)
  tab.click("Cancel booking…")
  tab.click("Cancel booking")
  tab.click(role(:link, "Bikes"))
  tab.back()
  tab.click("New booking")
  tab.type("Party", "Visser")
  tab.click("Discard")
  expect tab.value("Party") == "Visser"
  tab.set_allowed(:dialogs, true)
  tab.click("Discard")
  expect column_texts(tab, 1) == ["Ann's party", "Bob's party"]
}
