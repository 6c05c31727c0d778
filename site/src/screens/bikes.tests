import test_tabs { css, role, wait }
import ../rules/register { Register }
import ../testing/examples { delft, gouda }
import ../testing/march { booked_in_march, ride, spring }
import ../testing/page { choose, open_with, reopen, send_to_workshop }
import ../testing/readings { column_texts, lane }

with test_tabs

test "each bike says where it is, who has it next and where it ends up" {
  tab = open_with(spring(), "/bikes")
  wait(48h)
  expect column_texts(tab, 4)
    == ["On tour with Ann (Ann's party)", "On tour with Al (Ann's party)", "Ready in Delft"]
  expect tab.texts(css("td:nth-child(5) a")) == ["Bob (Bob's party)", "Cy (Cy's party)"]
  expect tab.texts(css("td:nth-child(6) .two-lines > *"))
    == ["Delft", "Wed 17 Mar", "Delft", "Fri 19 Mar", "Delft"]
}

test "a new bike goes to the rider who was waiting for one" {
  tab = open_with(spring(), "/bikes")
  tab.click("Add bikes")
  tab.type(css("dialog label:nth-of-type(1) select"), "City")
  tab.type(css("dialog label:nth-of-type(2) select"), "61 cm, for riders of 185–194 cm")
  tab.type("Depot", "Assen")
  tab.type("Numbered from", "3")
  tab.click("Add to the fleet")
  expect tab.texts(role(:alert))
    == ["Some of those numbers are taken or too high. Start from another."]

  tab.type("Numbered from", "20")
  tab.type("How many", "2")
  tab.click("Add to the fleet")
  expect column_texts(tab, 1) == ["#1", "#2", "#3", "#20", "#21"]
  expect column_texts(tab, 4)[3..] == ["Ready in Assen", "Ready in Assen"]
  expect tab.texts(css("td:nth-child(5) a")).last() == "Dee (Cy's party)"
  expect tab.texts(css("td:nth-child(6) .depot-name"))[3..] == ["Delft", "Assen"]
}

test "a bike in the workshop is replaced by the spare, and can be put back" {
  tab = open_with(spring(), "/bikes")
  choose(tab, 1, "Send to the workshop…")
  tab.type("Ready again on", "2027-03-01")
  tab.click("Send")
  expect tab.texts(role(:alert)) == ["Choose a day after the bike reaches the workshop."]
  tab.type("Ready again on", "2027-03-04")
  tab.click("Send")
  expect tab.is_visible("Out of the workshop on Thu 4 Mar")
  expect tab.texts(css("tr:nth-child(3) td a")) == ["Ann (Ann's party)"]

  choose(tab, 1, "Put back in service")
  expect column_texts(tab, 4) == ["Ready in Delft", "Ready in Delft", "Ready in Delft"]
}

test "a bike's days in the workshop stay so for swaps, on the map and on the timeline" {
  set_time_limit(120s)

  booked = booked_in_march(2, [ride(["Ann"], delft, gouda, 2, 8)])
  var tab = open_with(booked, "/bikes")
  send_to_workshop(tab, 2, "2027-03-06")
  tab = reopen(tab, 3, "/bikes")
  choose(tab, 2, "Put back in service")
  tab.visit("/bookings/5")
  tab.click("Swap the bike of Ann")
  expect tab.texts(css("[role=menuitem]")) == ["No other bike that fits was free at the pick-up"]

  tab = reopen(tab, 6, "/bikes")
  send_to_workshop(tab, 2, "2027-03-12")
  tab.visit("/")
  for day in 1..=12 {
    tab.type("Day", "{day - 10}")
    is_in_workshop = day is 1..=3 | 10..=11
    stock = tab.texts(css(".stock .muted"))[0]
    expect stock.contains("1 in the workshop") == is_in_workshop
    if day > 1 and not is_in_workshop { expect stock == "1 ready" }
  }

  // A week earlier, the timeline runs from 28 February to 27 March.
  tab.click("Timeline")
  tab.click("A week earlier")
  expect lane(tab, 2) == [
    ("In the workshop in Delft", 3),
    ("Ready in Delft", 6),
    ("In the workshop in Delft", 2),
    ("Ready in Delft", 16),
  ]
}

test "removing a bike that's needed asks first" {
  tab = open_with(spring(), "/bikes")
  choose(tab, 3, "Remove")
  choose(tab, 2, "Remove")
  expect tab.is_visible("Leave 2 riders without a bike?")
  expect tab.has_text(css("dialog"), "Al (Ann's party) and Cy (Cy's party)")
  tab.click("Go back")
  expect column_texts(tab, 1) == ["#1", "#2"]
}

test "a bike that's retired on tour stays with its rider" {
  tab = open_with(spring(), "/bikes")
  wait(48h)
  choose(tab, 1, "Retire")
  expect tab.is_visible("Retires on Wed 10 Mar")
  tab.visit("/bookings/5")
  expect tab.texts(css(".plate")) == ["#1", "#2"]
}

test "bikes need a depot" {
  expect open_with(Register(), "/bikes").is_visible("Add a depot first")
}
