// The office changes a bike's type or frame. These go through the whole page, and their days are in
// March.
import test_tabs { BrowserTab, css, open_tab, role }
import ../testing/examples { book, book_tall, changed, city_53, city_57, delft, gouda }
import ../testing/march { booked_in_march, march, ride }
import ../testing/page { choose, open_on, open_with, restored, send_to_workshop }
import ../testing/readings {
  bike_shown, cargo, column_texts, lane, question, runs_to_come, whereabouts,
}

with test_tabs

const type_field = "dialog label:nth-of-type(1) select"
const frame_field = "dialog label:nth-of-type(2) select"
const cm_53 = "53 cm, for riders of 165–174 cm"
const cm_57 = "57 cm, for riders of 175–184 cm"

fn open_form(tab: BrowserTab) {
  tab.click(role(:link, "Bikes"))
  choose(tab, 1, "Change type or frame…")
}

// Changes bike 1.
fn change_to(tab: BrowserTab, kind: Str, frame: Str) {
  open_form(tab)
  tab.type(css(type_field), kind)
  tab.type(css(frame_field), frame)
  tab.click("Change the bike")
}

// Each bike's number, type, frame and place today.
fn fleet(tab: BrowserTab) -> List<Text> {
  tab.click(role(:link, "Bikes"))
  tab.texts(css("tbody td:nth-child(-n+4)"))
}

fn headings(tab: BrowserTab) -> List<Text> {
  tab.click("Timeline")
  tab.texts(css(".chart h2"))
}

// Books a party of one who is 180 cm tall, for four days.
fn enter(tab: BrowserTab, name: Str, kind: Str, from: Str, to: Str, first: Int) {
  tab.visit("/bookings/new")
  tab.type("Party", "{name}'s party")
  tab.type("First day", "2027-03-{first.zero_pad(2)}")
  tab.type("Days", "4")
  tab.type("Pick-up", from)
  tab.type("Drop-off", to)
  tab.type("Name of rider 1", name)
  tab.type("Height of rider 1", "180")
  tab.type("Bike for rider 1", kind)
  tab.click("Save booking")
}

test "a flagged rider gets a bike that's changed, and one Undo takes that back" {
  register =
    booked_in_march(1, []).after(book_tall("Cy", delft, gouda, march(5), march(8)), march(1))
  tab = open_with(register, "/")
  expect bike_shown(tab, "Cy") == "No bike"

  open_form(tab)
  expect tab.value(css(type_field)) == "city" and tab.value(css(frame_field)) == "m"
  tab.click("Change the bike")
  expect tab.texts(role(:alert)) == [
    "Bike #1 is already City 53 cm, so there's nothing to change. Choose another type or frame.",
  ]

  tab.type(css(frame_field), cm_57)
  tab.click("Change the bike")
  expect question(tab) == "" and bike_shown(tab, "Cy") == "#1"
  expect fleet(tab) == ["#1", "City", "57 cm 175–184 cm", "Ready in Delft"]
  expect headings(tab) == ["City 57 cm"]

  tab.click("Undo")
  expect headings(tab) == ["City 53 cm"] and bike_shown(tab, "Cy") == "No bike"
  expect tab.is_disabled("Undo")
}

test "another bike takes over from one that's changed" {
  register = booked_in_march(1, [ride(["Ann"], delft, gouda, 5, 8)])
    .after(:add_bikes(2, 1, city_53, gouda), march(1))
  tab = open_with(register, "/")
  expect bike_shown(tab, "Ann") == "#1"

  change_to(tab, "Trekking", cm_53)
  expect question(tab) == "" and column_texts(tab, 2) == ["Trekking", "City"]
  expect column_texts(tab, 4)[0] == "Ready in Delft" and column_texts(tab, 6)[0] == "Delft"
  expect bike_shown(tab, "Ann") == "#2"
  expect runs_to_come(tab)
    == ["Thu 4 Mar", "Gouda → Delft", "#2 City 53 cm for Ann (Ann's party), Fri 5 Mar"]
}

test "the page asks before a change leaves riders without a bike, and changing back mends that" {
  tab = open_with(
    booked_in_march(1, [ride(["Ann"], delft, gouda, 5, 8), ride(["Bob"], gouda, delft, 10, 13)]),
    "/",
  )
  stored = tab.stored(:local, "register")
  change_to(tab, "E-bike", cm_53)
  expect question(tab)
    == "Leave 2 riders without a bike? No other bike that fits can be spared for Ann (Ann's party) and Bob (Bob's party)."
  tab.click("Go back")
  expect tab.stored(:local, "register") == stored

  tab.click("Change the bike")
  tab.click("Go ahead")
  expect bike_shown(tab, "Ann") == "No bike" and bike_shown(tab, "Bob") == "No bike"

  open_form(tab)
  expect tab.value(css(type_field)) == "electric"
  tab.type(css(type_field), "City")
  tab.click("Change the bike")
  expect bike_shown(tab, "Ann") == "#1" and bike_shown(tab, "Bob") == "#1"
}

test "a tour that's over still shows what was ridden, also after a reload and from a backup" {
  set_time_limit(120s)

  var tab = open_on(5, booked_in_march(1, [ride(["Ann"], delft, gouda, 2, 4)]), "/bikes")
  change_to(tab, "City", cm_57)
  enter(tab, "Cy", "City", "Gouda", "Delft", 6)
  match each("as it is", "reloaded", "restored") {
    "reloaded" => tab.reload()
    "restored" => tab = restored(tab)
    else => {}
  }

  expect fleet(tab) == ["#1", "City", "57 cm 175–184 cm", "Being cleaned in Gouda"]
  expect bike_shown(tab, "Cy") == "#1"
  tab.visit("/bookings/5")
  expect tab.texts(css(".rider :is(small, .plate)")) == ["170 cm tall · City 53 cm", "#1"]
  expect headings(tab) == ["City 57 cm"]
  expect lane(tab, 1)[..3] == [
    ("Ann (Ann's party), Delft → Gouda, Tue 2 Mar – Thu 4 Mar, ridden as City 53 cm", 3),
    ("Being cleaned in Gouda", 1),
    ("Cy (Cy's party), Gouda → Delft, Sat 6 Mar – Tue 9 Mar", 4),
  ]
}

test "a bike that's changed in the workshop stays there for as long as it was to" {
  tab = open_with(booked_in_march(1, []), "/bikes")
  send_to_workshop(tab, 1, "2027-03-06")
  change_to(tab, "E-bike", cm_57)
  expect fleet(tab)[1..]
    == ["E-bike", "57 cm 175–184 cm", "In the workshop in Delft Out of the workshop on Sat 6 Mar"]

  enter(tab, "Cy", "E-bike", "Delft", "Gouda", 5)
  enter(tab, "Dee", "E-bike", "Delft", "Gouda", 6)
  expect bike_shown(tab, "Cy") == "No bike" and bike_shown(tab, "Dee") == "#1"
}

test "a booked run stays when its bike is changed, and brings it to a rider whom it now suits" {
  in_gouda = changed(
    booked_in_march(1, []),
    [
      :remove_bike(1),
      :add_bikes(1, 1, city_53, gouda),
      book(["Ann"], delft, gouda, march(10), march(12)),
    ],
    march(1),
  )

  tab = open_with(in_gouda, "/vans")
  tab.click("Book Gouda → Delft on Tue 9 Mar")
  change_to(tab, "City", cm_57)
  expect question(tab).ends_with("can be spared for Ann (Ann's party).")
  tab.click("Go ahead")
  tab.click("Van")
  expect cargo(tab) == ["Nothing to carry", "Booked"]

  enter(tab, "Cy", "City", "Delft", "Gouda", 11)
  expect runs_to_come(tab)
    == ["Tue 9 Mar", "Gouda → Delft", "#1 City 57 cm for Cy (Cy's party), Thu 11 Mar"]
  expect cargo(tab).last() == "Booked"
}

test "a bike that's out with a rider who left before today isn't changed, and the page says why" {
  tab = open_on(each(3, 4), booked_in_march(2, [ride(["Ann"], delft, gouda, 2, 4)]), "/bikes")
  stored = tab.stored(:local, "register")
  change_to(tab, "City", cm_57)
  expect tab.texts(role(:alert)) == [
    "Bike #1 is out with Ann (Ann's party) until Thu 4 Mar, and has to fit them. Change it once that tour is over.",
  ]
  expect tab.stored(:local, "register") == stored
}

test "on a tour's first day, the page asks whether the bike is still at the depot" {
  tab = open_on(2, booked_in_march(2, [ride(["Ann"], delft, gouda, 2, 4)]), "/bikes")
  stored = tab.stored(:local, "register")
  change_to(tab, "City", cm_57)
  expect question(tab).starts_with("Is #1 still at the depot?")
  tab.click("Go back")
  expect tab.stored(:local, "register") == stored

  tab.click("Change the bike")
  tab.click("Yes, go ahead")
  expect column_texts(tab, 4) == ["Ready in Delft", "On tour with Ann (Ann's party)"]
}

test "the question about a bike that leaves today names its rider and their party" {
  tab = open_tab("/bikes")
  choose(tab, 103, "Change type or frame…")
  tab.type(css(type_field), "City")
  tab.click("Change the bike")
  expect question(tab)
    == "Is #103 still at the depot? Giulia (Rossi) is to leave on it today. The change takes back 1 bike, which other riders may then get."
}

test "a late return that would put a rider back on a changed bike says why it's refused" {
  register = booked_in_march(1, [ride(["Ann"], delft, gouda, 2, 4)])
    .after(:change_model(1, city_57), march(5))
  tab = open_on(5, register, "/bookings/5")
  tab.click("Correct the return…")
  tab.type(css("dialog input"), "2027-03-06")
  tab.click(css("dialog .primary"))
  expect tab.texts(role(:alert)) == [
    "Bike #1 has since had its type or frame changed, so Ann (Ann's party) can't still be out on it. Change it back first.",
  ]
}

test "a bike that was to go to the workshop after today's tour goes at once if it's changed" {
  tab = open_on(5, booked_in_march(1, [ride(["Ann"], delft, gouda, 5, 8)]), "/bikes")
  send_to_workshop(tab, 1, "2027-03-12")
  change_to(tab, "E-bike", cm_53)
  expect question(tab).starts_with("Is #1 still at the depot?")
  tab.click("Yes, go ahead")
  expect question(tab)
    == "Leave 1 rider without a bike? No other bike that fits can be spared for Ann (Ann's party)."
  tab.click("Go ahead")
  expect whereabouts(tab) == "In the workshop in Delft Out of the workshop on Fri 12 Mar"
}
