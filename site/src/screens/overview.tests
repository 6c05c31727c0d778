import test_tabs { BrowserTab, css, wait }
import ../rules/register { Register }
import ../testing/march { spring }
import ../testing/page { open_with }

with test_tabs

fn show_day(tab: BrowserTab, day_of_march: Int) { tab.type("Day", "{day_of_march - 1}") }

test "the map and its lists follow the bikes from day to day" {
  tab = open_with(spring(), "/")
  expect tab.texts(css(".depot .count")) == ["3", "0", "0"]
  expect tab.is_visible("No pick-ups, drop-offs or van runs on this day.")

  show_day(tab, 3)
  expect tab.texts(css(".agenda span")) == ["Ann's party picks up in Delft"]
  expect tab.texts(css(".agenda small")) == ["#1 #2"]
  expect tab.texts(css(".depot .count")) == ["1", "0", "0"]

  show_day(tab, 9)
  expect tab.texts(css(".agenda span")) == ["Ann's party drops off in Gouda"]
  tab.click("Day after")
  expect tab.texts(css(".stock .muted")) == ["1 ready", "2 being cleaned", "Empty"]
  expect tab.count(css(".party")) == 0

  show_day(tab, 12)
  expect tab.texts(css("h1")) == ["Fri 12 Mar in 11 days"]
  expect tab.texts(css(".whereabouts")) == ["1 bike on tour, 1 in the van and 1 at the depots"]
  expect tab.texts(css(".agenda span")) == ["Van from Gouda to Assen"]
  expect tab.attribute(css(".van"), "aria-label") == "Van, Gouda → Assen: 1 bike"
  expect tab.texts(css(".party")) == ["Bob's party"]
}

test "a party is drawn halfway from Delft to Gouda on its middle day" {
  tab = open_with(spring(), "/")
  show_day(tab, 6)
  expect tab.attribute(css(".ridden"), "d") == "M80.0,180.0 C83.0,178.4 86.5,177.6 90.0,177.6"
  tab.click("Ann's party, Delft → Gouda")
  expect tab.address() == "/bookings/5"
}

test "playing runs to the day the last bike is ready, and a touch of the slider stops it" {
  tab = open_with(spring(), "/")
  tab.click("Play")
  wait(1m)
  expect tab.texts(css("h1")) == ["Sun 21 Mar in 20 days"]

  tab.click("Play")
  show_day(tab, 5)
  wait(5s)
  expect tab.texts(css("h1")) == ["Fri 5 Mar in 4 days"] and tab.is_visible("Play")
}

test "the first screen names the riders who have no bike" {
  tab = open_with(spring(), "/")
  expect tab.texts(css(".shortages > *"))
    == ["1 rider has no bike", "Dee (Cy's party). The fleet has no City 61 cm."]
  expect open_with(Register(), "/").count(css(".shortages")) == 0
}
