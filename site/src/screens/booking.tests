import test_tabs { css, wait }
import ../testing/march { march, spring }
import ../testing/page { open_with }

with test_tabs

test "a booking shows each rider's bike, and who gets it next" {
  tab = open_with(spring(), "/bookings")
  tab.click("Ann's party")
  expect tab.texts(css(".stats dd"))
    == ["Wed 3 Mar", "in 2 days", "Tue 9 Mar", "in 8 days", "Thu 11 Mar", "1 day of cleaning"]
  expect tab.texts(css(".plate")) == ["#1", "#2"]
  expect tab.texts(css(".supply")) == ["In stock at the depot", "In stock at the depot"]
  expect tab.texts(css(".after > span"))
    == ["Bob (Bob's party), Thu 11 Mar", "Cy (Cy's party), Sat 13 Mar, by van to Assen"]

  tab.click("Bob (Bob's party)")
  expect tab.texts(css(".plate")) == ["#1"]
  expect tab.texts(css(".supply")) == ["Left by Ann's party, Tue 9 Mar"]
  expect tab.texts(css(".after > span")) == ["Nobody yet. It ends up in Delft"]
}

test "a booking shows which bike comes by van, and why a rider has none" {
  tab = open_with(spring(), "/bookings/7")
  expect tab.texts(css(".before > span"))
    == ["By van from Gouda, Fri 12 Mar", "The fleet has no City 61 cm."]
}

test "an address that names no booking says so" {
  expect open_with(spring(), "/bookings/99").is_visible("There's no such booking")
}

test "a bike can be swapped by hand once the tour has started, and the chain follows" {
  tab = open_with(spring(), "/bookings/5")
  expect not tab.is_visible("Swap the bike of Ann")
  wait(48h)
  expect tab.is_visible("This tour has started, so its bikes are never reassigned automatically.")
  tab.click("Swap the bike of Ann")
  expect tab.texts(css("[role=menuitem]")) == ["Left with #3"]
  tab.click("Left with #3")
  expect tab.texts(css(".plate")) == ["#3", "#2"]

  tab.click("Bob (Bob's party)")
  expect tab.texts(css(".plate")) == ["#3"]
}

test "the swap says so when no other bike would do" {
  tab = open_with(spring().after(:remove_bike(3), march(1)), "/bookings/5")
  wait(48h)
  tab.click("Swap the bike of Ann")
  expect tab.texts(css("[role=menuitem]")) == ["No other bike that fits was free at the pick-up"]
}
