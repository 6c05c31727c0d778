// Opens the page, whose clock starts on Monday 1 March 2027 in a test, and uses its forms.
import json
import test_tabs { BrowserTab, css, open_blank_tab, open_tab, role, wait }
import ../office { Saved }
import ../rules/register { Register }

pub fn open_with(register: Register, address: Str) -> BrowserTab { open_on(1, register, address) }

pub fn open_on(day_of_march: Int, register: Register, address: Str) -> BrowserTab {
  tab = open_blank_tab()
  if day_of_march > 1 { wait((day_of_march - 1) * 24h) }
  tab.store(:local, "register", json.encode(Saved { register }))
  tab.visit(address)
  tab
}

// Closes the page and opens it again on a later day. To leave it open that long is slow in
// Chromium.
pub fn reopen(tab: BrowserTab, days_later: Int, address: Str) -> BrowserTab {
  tab.close()
  wait(days_later * 24h)
  open_tab(address)
}

// Picks an item from a bike's menu, on the Bikes screen.
pub fn choose(tab: BrowserTab, bike: Int, item: Str) {
  tab.click("Actions for #{bike}")
  tab.click(item)
}

pub fn send_to_workshop(tab: BrowserTab, bike: Int, back_on: Str) {
  choose(tab, bike, "Send to the workshop…")
  tab.type("Ready again on", back_on)
  tab.click("Send")
}

// Says that a bike is somewhere else.
pub fn put(tab: BrowserTab, bike: Int, depot: Str) {
  tab.click(role(:link, "Bikes"))
  choose(tab, bike, "It's somewhere else…")
  tab.type(css("dialog select"), depot)
  tab.click("Correct the record")
}

// Says that Ann's party came back on that day of March.
pub fn correct_return(tab: BrowserTab, last: Int, depot: Str = "Gouda") {
  tab.click("Bookings")
  tab.click("Ann's party")
  tab.click("Correct the return…")
  tab.type("Last day", "2027-03-{last.zero_pad(2)}")
  tab.type(css("dialog select"), depot)
  tab.click("Correct the record")
}

pub fn choose_file(tab: BrowserTab, text: Str) {
  tab.add_file("backup.json", "application/json", text.bytes)
  tab.type(css("input[type=file]"), "backup.json")
}

// Downloads a backup, and restores it in another browser.
pub fn restored(tab: BrowserTab) -> BrowserTab {
  tab.click("Backups")
  tab.click("Download")
  laptop = open_tab("/backups", browser: "laptop")
  choose_file(laptop, tab.downloads()[0].text())
  laptop.click("Van")
  tab.click("Van")
  laptop
}

// Adds a listed town, on the Tours screen.
pub fn add_depot(tab: BrowserTab, town: Str) {
  tab.click("Add a depot")
  tab.type("Town", town)
  tab.press("tab")
  tab.click("Save depot")
}
