// Booking, moving and releasing runs, through the whole page. The days are in March.
import test_tabs { BrowserTab, becomes_true, css, role }
import ../rules/van { Limits }
import ../testing/examples { assen, delft, gouda }
import ../testing/march {
  ann_and_tall_cy, ann_needs_the_van, ann_then_bob, booked_in_march, march, ride, scattered,
  trio_on_thursday,
}
import ../testing/page { open_on, open_with, reopen, restored }
import ../testing/readings { cargo, flags, listed, question, runs_to_come }

with test_tabs

fn book_run(tab: BrowserTab, date: Str, from: Str, to: Str) {
  tab.click("Book a run…")
  tab.type("Day", date)
  tab.type("From", from)
  tab.type("To", to)
  tab.click("Book the driver")
}

fn move_to(tab: BrowserTab, date: Str) {
  tab.type("New day", date)
  tab.click("Move the run")
}

test "a booked run stays, the form shows whom that costs a bike, and releasing it mends that" {
  tab = open_with(ann_and_tall_cy(), "/vans")
  tab.click("Book Delft → Assen on Sun 7 Mar")
  expect cargo(tab) == ["#2 City 57 cm for Cy (Cy's party), Mon 8 Mar", "Booked"]

  tab.visit("/bookings/new")
  tab.type("Party", "Bob")
  tab.type("Height of rider 1", "170")
  tab.type("Bike for rider 1", "City")
  expect tab.texts(css(".gets"))
    == ["The van's limits keep an idle City 53 cm from being in Delft on Mon 8 Mar."]
  tab.click("Compare nearby days")
  expect becomes_true(5s, () => tab.count(css(".trials button")) == 7)
  expect tab.texts(css(".trials small"))[3..5] == ["1 bike short", "1 more by van"]
  tab.click("Save booking")

  tab.click("Van")
  tab.click("Release Delft → Assen on Sun 7 Mar")
  expect tab.texts(css(".when strong, .loads .plate")) == ["Sat 6 Mar", "#2", "Sun 7 Mar", "#1"]
  expect flags(tab).is_empty() and not tab.is_visible("Booked")
  tab.click("Undo")
  expect flags(tab).size == 1 and tab.is_visible("Booked")
}

test "the page asks before a booked run leaves a rider without a bike" {
  limits = Limits { most_runs: 1, dates_off: [march(6)] }
  tab = open_with(ann_then_bob(8).after(:set_limits(limits), march(1)), "/vans")
  book_run(tab, "2027-03-07", "Delft", "Gouda")
  expect question(tab).ends_with("spared for Bob (Bob's party).")
  tab.click("Go ahead")
  expect cargo(tab) == ["Nothing to carry", "Booked"]
  tab.click("Undo")
  expect listed(tab) == "Sun 7 Mar, Gouda → Assen, 1 bike · 170 km"
}

test "a booked run is used, stays when it's empty, and is dropped on its day" {
  set_time_limit(120s)

  tab = open_with(ann_needs_the_van(), "/vans")
  book_run(tab, "2027-03-05", "Assen", "Delft")
  expect listed(tab) == "Fri 5 Mar, Assen → Delft, 1 bike · 186 km"
  expect cargo(tab) == ["#2 City 53 cm for Ann (Ann's party), Wed 10 Mar", "Booked"]
  book_run(tab, "2027-03-05", "Assen", "Delft")
  expect tab.texts(role(:alert)) == ["The run Assen → Delft on Fri 5 Mar is booked already."]

  tab.visit("/bookings/5")
  tab.click("Cancel booking…")
  tab.click("Cancel booking")
  tab.click("Van")
  expect cargo(tab) == ["Nothing to carry", "Booked"]
  expect tab.texts(css(".stats dd:first-of-type")) == ["0", "0 km", "0"]

  in_the_way = "The run Assen → Delft on Fri 5 Mar is booked. Move or release it first."
  tab.click("Limits…")
  tab.click("Friday")
  tab.click("Save limits")
  expect tab.texts(role(:alert)) == [in_the_way]
  tab.visit("/tours")
  tab.click("Remove Assen")
  expect tab.is_visible(in_the_way)

  later = reopen(tab, each(4, 5), "/vans")
  expect listed(later) == ""
  later.click("Past")
  expect later.is_visible("The van hasn't been out yet.")
}

test "moving a run books it, and the page asks if a bike can't follow" {
  sundays = Limits { weekdays_off: [:sunday] }
  tab = open_with(ann_then_bob(12).after(:set_limits(sundays), march(1)), "/vans")
  tab.click("Move Gouda → Assen on Thu 11 Mar")
  move_to(tab, "2027-03-07")
  expect tab.texts(role(:alert)) == ["Sun 7 Mar is a day off."]
  move_to(tab, "2027-03-01")
  expect tab.texts(role(:alert)) == ["Choose a day after today."]
  move_to(tab, "2027-03-08")
  for_bob = "#1 City 53 cm for Bob (Bob's party), Fri 12 Mar"
  expect tab.texts(css(".when strong")) == ["Mon 8 Mar"] and cargo(tab) == [for_bob, "Booked"]

  tab.click("Move Gouda → Assen on Mon 8 Mar")
  move_to(tab, "2027-03-05")
  expect question(tab)
    == "Move the run without 1 bike? #1 won't follow it to Fri 5 Mar, and will be planned afresh."
  tab.click("Go back")
  expect tab.texts(css(".when strong")) == ["Mon 8 Mar"]
  tab.click("Move the run")
  tab.click("Go ahead")

  tab.reload()
  for it in [restored(tab), tab] {
    expect it.texts(css(".when strong")) == ["Fri 5 Mar", "Thu 11 Mar"]
    expect cargo(it) == ["Nothing to carry", "Booked", for_bob]
      and it.is_visible("Days off: Sundays.")
  }
}

test "new limits leave today's run alone, and hold for its bikes if it didn't go" {
  tab = open_on(4, trio_on_thursday(), "/vans")
  tab.click("Limits…")
  tab.type("Most bikes on a run", "2")
  tab.click("Saturday")
  tab.click("Sunday")
  tab.click("Save limits")
  expect listed(tab) == "Thu 4 Mar, Delft → Gouda, 3 bikes, limit now 2 · 20 km"
  expect tab.texts(css(".run-tools > *")) == ["Booked", "Didn't go"]
  expect listed(restored(tab)) == listed(tab)

  tab.click("Didn't go: Delft → Gouda")
  expect question(tab).starts_with("Leave 1 rider without a bike?")
  tab.click("Go ahead")
  expect listed(tab) == "Fri 5 Mar, Delft → Gouda, 2 of 2 bikes · 20 km"
  expect flags(tab) is [flag] and flag.contains("The van's limits keep")
}

test "a day's only run goes to a near depot with one bike, until one from a far depot is booked" {
  changes = [:set_limits(Limits { most_runs: 1 }), ride(["Ann", "Bob", "Cy"], delft, gouda, 3, 6)]
  tab = open_with(scattered(1, 3, changes), "/vans")
  expect listed(tab) == "Tue 2 Mar, Gouda → Delft, 1 bike · 20 km"
  expect tab.texts(css(".loads .plate")) == ["#1"]
  expect flags(tab).map(flag => flag.contains("The van's limits keep")) == [true, true]

  book_run(tab, "2027-03-02", "Assen", "Delft")
  from_assen = "Tue 2 Mar, Assen → Delft, 3 bikes · 186 km"
  expect question(tab) == "" and listed(tab) == from_assen and flags(tab).is_empty()
  expect tab.texts(css(".loads .plate")) == ["#2", "#3", "#4"]

  booked_cargo = cargo(tab)
  tab.click("Release Assen → Delft on Tue 2 Mar")
  expect listed(tab) == from_assen and cargo(tab) + ["Booked"] == booked_cargo
}

test "a move asks about the bikes that it leaves behind, and then about the riders who'd have none" {
  register = booked_in_march(2, [
    :set_limits(Limits { most_runs: 1 }),
    ride(["Ann"], delft, gouda, 2, 4),
    ride(["Cy"], gouda, gouda, 3, 20),
    ride(["Bob"], assen, delft, 12, 15),
  ])

  tab = open_with(register, "/vans")
  stored = tab.stored(:local, "register")
  tab.click("Move Gouda → Assen on Thu 11 Mar")
  for answer in ["Go back", "Go ahead"] {
    expect tab.stored(:local, "register") == stored
    move_to(tab, "2027-03-02")
    expect question(tab).starts_with("Move the run without 1 bike?")
    tab.click("Go ahead")
    expect question(tab)
      == "Leave 1 rider without a bike? No other bike that fits can be spared for Cy (Cy's party)."
    tab.click(answer)
  }

  expect tab.texts(css(".when strong, .road strong"))
    == ["Tue 2 Mar", "Gouda → Assen", "Thu 11 Mar", "Gouda → Assen"]
  expect cargo(tab)
    == ["Nothing to carry", "Booked", "#2 City 53 cm for Bob (Bob's party), Fri 12 Mar"]
}

test "a day's runs are in the order of their depots, and the empty ones aren't in the totals" {
  tab = open_with(booked_in_march(1, [ride(["Ann"], gouda, delft, 5, 8)]), "/vans")
  book_run(tab, "2027-03-04", "Assen", "Delft")
  book_run(tab, "2027-03-04", "Delft", "Assen")
  expect runs_to_come(tab) == [
    "Thu 4 Mar",
    "Delft → Gouda",
    "#1 City 53 cm for Ann (Ann's party), Fri 5 Mar",
    "Delft → Assen",
    "Nothing to carry",
    "Assen → Delft",
    "Nothing to carry",
  ]

  expect tab.texts(css(".stats > div:first-child dd")) == ["1", "in 1 run"]
}
