import test_tabs { BrowserTab, css, open_blank_tab, wait }
import time
import ./rules/depot { Depot }
import ./testing/examples { bike_of, book, changed, company, delft, gouda, leader_of }
import ./testing/march { booked_in_march, march, ride }
import ./testing/page { choose, open_on, open_with, send_to_workshop }
import ./testing/readings { column_texts }

with test_tabs

// Dutch clocks are an hour ahead of UTC in winter, and two in summer.
const midnight = "2027-03-01T23:00:00Z"
const summer_midnight = "2027-03-28T22:00:00Z"

fn wait_until(moment: Str, seconds_off: Int) {
  target = time.parse(moment) else panic("not a time")
  wait(target + 1s * seconds_off - Clock.now())
}

// Ann is to leave on bike 1 on 2 March, and bike 2 is spare.
fn ann_leaves_tomorrow() -> Register { booked_in_march(2, [ride(["Ann"], delft, gouda, 2, 8)]) }

// The page looks at the calendar once a minute, so it won't notice midnight for another 50 seconds.
fn open_just_before_midnight(booked: Register) -> BrowserTab {
  tab = open_with(booked, "/bikes")
  wait_until(midnight, -10)
  tab.reload()
  tab
}

fn remove_bike_1(tab: BrowserTab) { choose(tab, 1, "Remove") }

fn bike_of_ann(tab: BrowserTab) -> List<Text> {
  tab.visit("/bookings/5")
  tab.texts(css(".plate"))
}

test "a change just after midnight doesn't move the bike of a tour that has just started" {
  (waited, expected) = each((0s, "#2"), (15s, "#1"))
  tab = open_just_before_midnight(ann_leaves_tomorrow())
  wait(waited)
  remove_bike_1(tab)
  expect bike_of_ann(tab) == [expected]
}

test "Undo and Redo just after midnight don't move it either" {
  (waited, after_undo, after_redo) = each((0s, "#1", "#2"), (15s, "#2", "#1"))
  tab = open_just_before_midnight(ann_leaves_tomorrow())
  remove_bike_1(tab)
  if each("undo", "redo") == "undo" {
    wait(waited)
    tab.press("ctrl+z")
    expect bike_of_ann(tab) == [after_undo]
  } else {
    tab.press("ctrl+z")
    wait(waited)
    tab.press("ctrl+shift+z")
    expect bike_of_ann(tab) == [after_redo]
  }
}

test "a question that's answered after midnight doesn't take the bike of a tour that has started" {
  tab = open_just_before_midnight(ann_leaves_tomorrow().after(:remove_bike(2), march(1)))
  remove_bike_1(tab)
  wait(15s)
  tab.click("Go ahead")
  expect bike_of_ann(tab) == ["#1"]
}

test "just after midnight, the page asks about a rider whom the van can no longer reach" {
  booked = changed(
    company(1, march(1)),
    [book(["Ann"], delft, gouda, march(3), march(9)), :add_bikes(2, 1, examples.city_53, gouda)],
    march(1),
  )

  tab = open_just_before_midnight(booked)
  wait(15s)
  remove_bike_1(tab)
  expect tab.is_visible("Leave 1 rider without a bike?")
}

// Ann rides the only bike to Gouda on 2 March, and Bob takes it on from there the next morning.
fn tight_handover() -> Register {
  fleet = company(1, march(1))
  changes = [
    :save_depot(gouda, Depot { ..fleet.depots[gouda], cleaning_days: 0 }),
    book(["Ann"], delft, gouda, march(2), march(2)),
    book(["Bob"], gouda, delft, march(3), march(5)),
  ]

  changed(fleet, changes, march(1))
}

test "canceling just after midnight doesn't take the bike of a rider who was promised a van" {
  tab = open_just_before_midnight(tight_handover())
  tab.visit("/bookings/5")
  tab.click("Cancel booking…")
  expect tab.texts(css(".effects .badge")) == ["Needs a van for #1"]
  wait(15s)
  tab.click("Cancel booking")
  expect tab.texts(css(".effects .badge")) == ["Loses their bike"]
  expect tab.has_text(css("body"), "Nothing was saved, since the day or the plan has just changed.")

  tab.click("Cancel booking")
  expect tab.is_visible("Canceled the booking for Ann's party.")
}

fn stored_register(tab: BrowserTab) -> Register {
  json.decode<Saved>(tab.stored(:local, "register") else panic("nothing is saved")).register
}

// Goes as far as the last click of a change, and returns that button and the warning above it.
fn begin(tab: BrowserTab, change: Str) -> (Text, Text) {
  match change {
    "remove" => remove_bike_1(tab)
    "repair" => send_to_workshop(tab, 1, "2027-03-20")
    "edit" => {
      tab.visit("/bookings/5/edit")
      tab.type("Days", "20")
      tab.click("Save booking")
    }
    else => {
      tab.visit("/bookings/5")
      tab.click("Cancel booking…")
      return ("Cancel booking", tab.texts(css(".effects li:has(.danger) strong")).join(" "))
    }
  }

  ("Go ahead", tab.texts(css("dialog")).join(" "))
}

test "whatever happens while a question is open, nobody loses a bike whom it didn't name" {
  tab = open_just_before_midnight(tight_handover())
  (button, warning) = begin(tab, each("remove", "repair", "edit", "cancel"))

  meanwhile = each("nothing", "midnight", "another tab", "another tab, unheard")
  if meanwhile == "midnight" { wait(15s) }
  if meanwhile.starts_with("another tab") {
    busier = tight_handover().after(book(["Cy"], delft, gouda, march(8), march(9)), march(1))
    text = json.encode(Saved { register: busier })
    tab.store(:local, "register", text, is_heard: meanwhile == "another tab")
  }

  before = stored_register(tab)
  tab.click(button)
  after = stored_register(tab)
  if meanwhile == "nothing" { expect after != before }
  for id, booking in after.schedule.bookings {
    if bike_of(before, leader_of(id)) is not none and bike_of(after, leader_of(id)) is none {
      expect warning.contains(booking.party)
    }
  }
}

test "whatever takes back a bike on a tour's first day, the question names just those who lose one" {
  set_time_limit(120s)

  pair = booked_in_march(4, [ride(["Ann", "Al"], gouda, delft, 3, 8)])
  (address, steps): (Str, List<(Str, Str)>) = each(
    (
      "/bikes",
      [
        ("Actions for #2", ""),
        ("Change type or frame…", ""),
        (css("dialog label:nth-of-type(1) select"), "E-bike"),
      ],
    ),
    (
      "/bikes",
      [("Actions for #1", ""), ("It's somewhere else…", ""), (css("dialog select"), "Assen")],
    ),
    ("/vans?past=true", [("Didn't go: Delft → Gouda", "")]),
    ("/bookings/5/edit", [("Remove rider 1", "")]),
    ("/bookings/5/edit", [("Height of rider 2", "190")]),
    ("/bookings/5/edit", [("First day", "2027-03-09")]),
  )

  tab = open_on(3, pair, address)
  for (target, typed) in steps {
    if typed.is_empty() { tab.click(target) } else { tab.type(target, typed) }
  }

  if tab.count(css("form .primary")) > 0 { tab.click(css("form .primary")) }
  asked = tab.texts(css("dialog.confirm p")).join(" ")
  expect not asked.is_empty()

  while tab.count(css("dialog.confirm")) > 0 {
    tab.click(if tab.is_visible("Go ahead") { "Go ahead" } else { "Yes, go ahead" })
  }

  after = stored_register(tab).schedule
  for (number, name) in [(1, "Ann"), (2, "Al")] {
    is_taken = after.bikes[number].place_on(march(3)) is not :away(_)
    expect asked.contains("{name} (Ann's party)") == is_taken
  }
}

test "a tour starts at Dutch midnight, in any season and on a device in any time zone" {
  (moment, first) = each((midnight, march(2)), (summer_midnight, march(29)))
  booked = company(1, march(1)).after(book(["Ann"], delft, gouda, first, first + 6), march(1))

  tab = open_blank_tab()
  wait_until(moment, -30)
  tab.set_time_zone(each("America/Los_Angeles", "Asia/Tokyo"))
  tab.store(:local, "register", json.encode(Saved { register: booked }))
  tab.visit("/bookings/5")
  expect not tab.is_visible("Swap the bike of Ann")
  wait(61s)
  expect tab.is_visible("Swap the bike of Ann")
}

// Ann left on bike 1 on 3 March, and on the 5th the office retired it. The clock now says 1 March.
fn changed_after_ann_left() -> Register {
  booked = booked_in_march(2, [ride(["Ann"], delft, gouda, 3, 9)])
  booked.after(:retire(1), march(5))
}

test "a tour that has started keeps its bike when the device's clock is set back" {
  tab = open_with(changed_after_ann_left(), "/bikes")
  tab.click("Add bikes")
  tab.click("Add to the fleet")
  expect tab.is_visible("This device's date is before the last change. Set its clock first.")
  expect bike_of_ann(tab) == ["#1"]
}

test "changes are accepted again once the clock reaches the day of the last one" {
  tab = open_with(changed_after_ann_left(), "/bikes")
  wait(3 * 24h)
  expect tab.has_text(
    css(".alert"),
    "it's 4 March 2027, but the register was last changed on 5 March",
  )
  wait(24h)
  tab.click("Add bikes")
  tab.click("Add to the fleet")
  expect tab.is_visible("Added 1 bike.") and tab.count(css(".alert")) == 0
}

test "the office can say that it was the last change's date that was wrong" {
  tab = open_with(changed_after_ann_left(), "/bikes")
  tab.click("The clock is right…")
  tab.click("Cancel")
  expect tab.is_disabled("Undo")

  tab.click("The clock is right…")
  tab.click("Yes, go by this date")
  expect tab.count(css(".alert")) == 0 and bike_of_ann(tab) == ["#2"]
}

test "Undo takes back the last 50 changes, and no more" {
  set_time_limit(240s)

  tab = open_with(booked_in_march(1, []), "/bikes")
  for _ in 0..53 {
    tab.click("Add bikes")
    tab.click("Add to the fleet")
  }

  for _ in 0..50 { tab.click("Undo") }
  expect tab.is_disabled("Undo") and column_texts(tab, 1) == ["#1", "#2", "#3", "#4"]
}
