import test_tabs { BrowserTab, css, open_tab, role, wait }
import ../rules/booking { Tour }
import ../rules/change { Change }
import ../rules/register { Register }
import ../rules/sizing { Model }
import ../testing/examples { assen, book, delft, gouda }
import ../testing/march { booked_in_march, march, spring }
import ../testing/page { open_with }
import ../testing/readings { column_texts }

with test_tabs

fn enter_rider(tab: BrowserTab, number: Int, name: Str, height: Str) {
  tab.type("Name of rider {number}", name)
  tab.type("Height of rider {number}", height)
  tab.type("Bike for rider {number}", "city")
}

test "the form shows which bikes a party would get, and saving gives it those" {
  set_time_limit(120s)

  tab = open_with(spring(), "/bookings")
  tab.click("New booking")
  tab.type("Party", " Visser ")
  tab.type("First day", "2027-03-21")
  enter_rider(tab, 1, "Eva", "170")
  tab.click("Add rider")
  expect tab.is_focused("Name of rider 2")
  enter_rider(tab, 2, "", "160")
  expect tab.is_visible("Until Sat 27 Mar") and tab.is_visible("The fleet has no City 49 cm.")
  offered = tab.texts(css(".gets .plate"))

  tab.double_click("Save booking")
  expect tab.texts(css("h1")) == ["Visser"]
  expect tab.texts(css(".rider strong")) == ["Eva", "Rider 2"]
  expect offered.size == 1 and tab.texts(css(".plate")) == offered
  tab.click("Bookings")
  expect column_texts(tab, 1) == ["Ann's party", "Bob's party", "Cy's party", "Visser"]
}

test "the form says how a booking changes the van's work" {
  tab = open_with(spring(), "/bookings/new")
  tab.type("First day", "2027-03-05")
  enter_rider(tab, 1, "Eva", "170")
  expect tab.is_visible("This adds no work for the van.")
  tab.type("Drop-off", "Assen")
  expect tab.is_visible("This takes 1 bike off the van's runs.")
  tab.type("Drop-off", "Gouda")
  tab.type("Pick-up", "Assen")
  expect tab.is_visible("This adds 1 bike to the van's runs.")
}

test "choosing another tour books its depots and its days" {
  hunebeds = Tour { name: "Hunebed Way", from: gouda, to: assen, days: 4 }
  tab = open_with(spring().after(:save_tour(none, hunebeds), march(1)), "/bookings/new")
  tab.type("Party", "Visser")
  tab.type("Tour", "Hunebed Way (Gouda → Assen)")
  tab.type("First day", "2027-03-21")
  enter_rider(tab, 1, "Eva", "170")
  tab.click("Save booking")
  expect tab.texts(css("hgroup .depot-name")) == ["Gouda", "Assen"]
  expect tab.texts(css(".stats dd:first-of-type")) == ["Sun 21 Mar", "Wed 24 Mar", "Fri 26 Mar"]
}

test "a form that's half filled or wrong says what to mend, and saves nothing" {
  tab = open_with(spring(), "/bookings/new")
  tab.click("Save booking")
  expect tab.texts(role(:alert)) == ["Give the party a name."]
  tab.type("Party", "Visser")
  tab.click("Save booking")
  expect tab.texts(role(:alert))
    == ["Enter the height of rider 1, or remove them. Our frames fit riders from 120 to 215 cm."]

  enter_rider(tab, 1, "Eva", "17")
  tab.click("Save booking")
  expect tab.address() == "/bookings/new"

  enter_rider(tab, 1, "Eva", "170")
  tab.type("First day", "2027-02-28")
  tab.click("Save booking")
  expect tab.texts(role(:alert)) == ["That day has passed."] and tab.is_disabled("Undo")
}

test "a height or a number of days that's out of range is told what the range is" {
  (field, typed, range) = each(
    ("Height of rider 1", "119", "120 to 215"),
    ("Height of rider 1", "216", "120 to 215"),
    ("Days", "91", "1 to 90"),
  )

  tab = open_with(spring(), "/bookings/new")
  tab.type("Party", "Visser")
  enter_rider(tab, 1, "Eva", "170")
  tab.type(field, typed)
  tab.click("Save booking")
  expect tab.texts(role(:alert)).any(message => message.contains(range))
  expect tab.value(field) == typed and tab.is_disabled("Undo")
}

test "adding a rider keeps numbers that are out of range, and they have to be put right" {
  tab = open_with(spring(), "/bookings/new")
  tab.type("Party", "Visser")
  tab.type("Height of rider 1", "17")
  tab.type("Days", "95")
  tab.click("Add rider")
  expect tab.value("Height of rider 1") == "17" and tab.value("Days") == "95"
  expect tab.count(css(".riders li")) == 2 and not tab.screen().contains("may not have been saved")

  tab.type("Height of rider 2", "170")
  tab.click("Save booking")
  expect tab.texts(role(:alert)) == ["Enter the number of days. A tour takes from 1 to 90 days."]
  tab.type("Days", "9")
  tab.click("Save booking")
  expect tab.has_text(role(:alert), "Enter the height of rider 1") and tab.is_disabled("Undo")
  tab.type("Height of rider 1", "170")
  tab.click("Save booking")
  expect tab.texts(css("h1")) == ["Visser"]
}

test "leaving a form that has been typed in asks first" {
  tab = open_with(spring(), "/bookings/new")
  tab.type("Party", "Visser")
  tab.click("Discard")
  expect tab.value("Party") == "Visser"
  tab.set_allowed(:dialogs, true)
  tab.click("Discard")
  expect tab.address() == "/bookings"
}

// Saves a booking for Visser, and begins to type another, which is a new one or Bob's.
fn begin_second_booking() -> BrowserTab {
  tab = open_with(spring(), "/bookings/new")
  tab.type("Party", "Visser")
  enter_rider(tab, 1, "Eva", "170")
  tab.click("Save booking")
  tab.click("Bookings")
  for link in each<List<Str>>(["New booking"], ["Bob's party", "Edit"]) { tab.click(link) }
  tab.type("Party", "Smit")
  enter_rider(tab, 1, "Jan", "170")
  tab
}

test "Ctrl+Z after choosing the wrong depot doesn't erase the booking before" {
  tab = begin_second_booking()
  tab.type("Drop-off", "Assen")
  tab.press_in("Drop-off", "ctrl+z")
  tab.click("Save booking")
  tab.click("Bookings")
  expect column_texts(tab, 1).has("Visser") and column_texts(tab, 1).has("Smit")
}

test "wherever the focus is in a booking that's being typed, Ctrl+Z leaves the register alone" {
  tab = begin_second_booking()
  saved = tab.stored(:local, "register")
  match each("a field", "a list", "a button", "a removed row", "the heading", "the menu") {
    "a field" => tab.focus("First day")
    "a list" => tab.focus("Bike for rider 1")
    "a button" => tab.click("Compare nearby days")
    "a removed row" => {
      tab.click("Add rider")
      tab.click("Remove rider 2")
    }
    "the heading" => tab.click(css("h1"))
    else => tab.focus("Bookings")
  }

  tab.press("ctrl+z")
  expect tab.stored(:local, "register") == saved
}

test "removing a rider leaves the others their bikes" {
  tab = open_with(spring(), "/bookings/5/edit")
  tab.click("Remove rider 1")
  tab.click("Save booking")
  expect tab.texts(css(".rider strong")) == ["Al"] and tab.texts(css(".plate")) == ["#2"]
}

test "a party on the road can stay longer, and is asked about the rider who then has no bike" {
  tab = open_with(spring(), "/bookings/5/edit")
  wait(72h)
  expect tab.is_disabled("First day") and tab.is_disabled("Height of rider 1")
  tab.type("Days", "12")
  expect tab.texts(css(".effects .badge")) == ["Needs a van for #3", "Loses their bike"]

  tab.click("Save booking")
  expect tab.is_visible("No other bike that fits can be spared for Cy (Cy's party).")
  tab.click("Go back")
  expect tab.is_disabled("Undo")
  tab.click("Save booking")
  tab.click("Go ahead")
  expect tab.texts(css(".plate")) == ["#1", "#2"] and tab.is_visible("Sun 14 Mar")
}

// It's Ann and Al's first day, and Delft has a larger bike to spare.
fn edit_on_first_day() -> BrowserTab {
  larger = Change.add_bikes(9, 1, Model { kind: :city, frame: :l }, delft)
  tab = open_with(spring().after(larger, march(1)), "/bookings/5/edit")
  wait(48h)
  tab
}

test "a height that's corrected on the first day asks before it changes the rider's bike" {
  tab = edit_on_first_day()
  tab.type("Height of rider 1", "176")
  tab.click("Save booking")
  expect tab.is_visible("Is #1 still at the depot?")
  tab.click("Go back")
  expect tab.is_disabled("Undo")

  tab.click("Save booking")
  tab.click("Yes, go ahead")
  expect tab.texts(css(".plate")) == ["#9", "#2"]
}

test "on the first day, an edit either leaves each rider their bike or asks about just those it takes" {
  tab = edit_on_first_day()
  (field, typed, taken) = each(
    ("Party", "Visser", ""),
    ("Days", "6", ""),
    ("Height of rider 1", "174", ""),
    ("Height of rider 2", "175", "#2"),
    ("Bike for rider 1", "electric", "#1"),
    ("Remove rider 2", "", "#2"),
    ("First day", "2027-03-04", "#1 and #2"),
    ("Pick-up", "Gouda", "#1 and #2"),
  )

  if typed.is_empty() { tab.click(field) } else { tab.type(field, typed) }
  tab.click("Save booking")
  if taken.is_empty() {
    expect tab.address() == "/bookings/5" and tab.texts(css(".plate")) == ["#1", "#2"]
  } else {
    verb = if taken.contains("and") { "Are" } else { "Is" }
    expect tab.is_visible("{verb} {taken} still at the depot?") and tab.is_disabled("Undo")
  }
}

test "with no tours, the form points to where they're set up" {
  expect open_with(Register(), "/bookings/new").is_visible("Set up a tour")
}

test "nearby days are compared, and one can be chosen" {
  tab = open_with(spring(), "/bookings/new")
  tab.type("First day", "2027-03-03")
  tab.type("Pick-up", "Gouda")
  tab.type("Drop-off", "Assen")
  enter_rider(tab, 1, "Eva", "170")
  tab.click("Compare nearby days")
  wait(1s)

  // The van can't fetch the spare bike before 2 March. If it's in Assen by the 11th, it serves Cy.
  expect tab.texts(css(".trials button")) == [
    "Mon 1 Mar 1 bike short",
    "Tue 2 Mar 1 bike short",
    "Wed 3 Mar No extra van",
    "Thu 4 Mar No extra van",
    "Fri 5 Mar No extra van",
    "Sat 6 Mar 1 more by van",
  ]

  tab.click("Fri 5 Mar No extra van")
  expect tab.value("First day") == "2027-03-05"
}

test "nearby days count a rider who has no bike already" {
  tab = open_with(spring(), "/bookings/7/edit")
  tab.click("Compare nearby days")
  wait(1s)
  expect tab.texts(css(".trials small")) == List.filled(7, "1 bike short")
}

test "each nearby day is as many bikes short as the form says once that day is chosen" {
  // Eva is waiting for a bike, and may get one when another party moves.
  crowded = spring()
    .after(:remove_bike(3), march(1))
    .after(book(["Eva"], delft, delft, march(4), march(6)), march(1))
  tab = open_with(crowded, "/bookings/{each(5, 6, 7, 8)}/edit")
  tab.click("Compare nearby days")
  wait(1s)

  at = each(0..5)
  promised = tab.texts(css(".trials small"))[at]
  tab.click(css(".trials button:nth-child({at + 1})"))
  short = tab.count(css(".gets .danger")) + tab.count(css(".badge", text: "Loses their bike"))
  expect (if promised.ends_with("short") { promised.cut(' ').0 } else { "0" }) == "{short}"
}

test "the form warns when another tab has changed the same booking" {
  warning = "This booking has changed since you opened it. Saving replaces that change."
  first = open_with(spring(), "/bookings/5/edit")
  second = open_tab("/bookings/5/edit")
  first.type("Party", "Visser")
  expect not first.is_visible(warning)
  second.click("Remove rider 2")
  second.click("Save booking")
  expect first.is_visible(warning) and first.value("Party") == "Visser"
}

test "a number may have spaces round it, and digits of any script" {
  tab = open_with(booked_in_march(1, []), "/bookings/new")
  tab.type("Party", "Visser")
  tab.type("First day", "2027-03-08")
  tab.type("Days", " 4 ")
  enter_rider(tab, 1, "Eva", "１７０")
  tab.click("Save booking")
  expect tab.texts(css(".rider small")) == ["170 cm tall · City 53 cm"]
  expect tab.texts(css(".stats dd:first-of-type"))[..2] == ["Mon 8 Mar", "Thu 11 Mar"]
}
