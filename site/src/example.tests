// Follows the example in README.md, step by step.
import test_tabs { BrowserTab, css, open_blank_tab, role, wait }
import time
import ./testing/page { add_depot }

with test_tabs

fn begin_booking(tab: BrowserTab, name: Str) {
  tab.click(role(:link, "Bookings"))
  tab.click("New booking")
  tab.type("Party", name)
  tab.type("Height of rider 1", "170")
}

test "the README's example runs as shown, on any weekday and over the turn of the year" {
  set_time_limit(120s)

  tab = open_blank_tab()
  wait(each(0, 1, 2, 3, 4, 5, 6, 300) * 24h)
  tab.visit("/")
  tab.click("Backups")
  tab.click("Start empty")
  for town in ["Delft", "Gouda"] { add_depot(tab, town) }
  tab.click("Add a tour")
  tab.type("Name", "Cheese Trail")
  tab.click("Save tour")
  expect tab.texts(css(".tours small")) == ["Delft → Gouda · 7 days · 0 bookings"]

  tab.click("Bikes")
  tab.click("Add bikes")
  tab.click("Add to the fleet")
  expect tab.texts(css("tbody td:nth-child(-n+4)"))
    == ["#1", "Trekking", "53 cm 165–174 cm", "Ready in Delft"]

  begin_booking(tab, "Ann")
  expect tab.texts(css(".gets :is(.plate, .supply)")) == ["#1", "In stock at the depot"]
  tab.click("Save booking")
  expect tab.texts(css(".stats dd:last-of-type"))[0] == "in 7 days"

  begin_booking(tab, "Bob")
  tab.type("First day", "{time.date(Clock.now() + 21 * 24h)}")
  tab.type("Pick-up", "Gouda")
  tab.type("Drop-off", "Delft")
  expect tab.texts(css(".gets .plate")) == ["#1"] and tab.has_text(css(".gets"), "Left by Ann")
  tab.click("Save booking")
  tab.click("Van")
  expect tab.is_visible("The van can stay at home. No bike needs moving.")

  tab.click("Bookings")
  tab.click("Ann")
  tab.click("Cancel booking…")
  expect tab.has_text(css("dialog"), "1 rider is counting on these bikes")
  expect tab.texts(css(".effects :is(strong, .badge)")) == ["Rider 1 (Bob)", "Needs a van for #1"]
  tab.click("Cancel booking")

  tab.click("Van")
  expect tab.texts(css(".when small, .road strong, .loads .plate"))
    == ["in 20 days", "Delft → Gouda", "#1"]
}
