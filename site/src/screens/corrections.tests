// The office puts the record right. These go through the whole page, and their days are in March.
import test_tabs { css, open_tab, role }
import ../rules/register { Register }
import ../testing/examples { assen, delft, gouda }
import ../testing/march { booked_in_march, march, ride }
import ../testing/page { correct_return, open_on, put }
import ../testing/readings { bike_shown, column_texts, lane, question, runs_to_come }

with test_tabs

test "when yesterday's van didn't go, the page asks about today's rider, and Undo takes it back" {
  register =
    booked_in_march(1, [ride(["Ann"], gouda, delft, 5, 8), ride(["Bob"], delft, assen, 10, 12)])
  tab = open_on(5, register, "/vans?past=true")
  stored = tab.stored(:local, "register")
  tab.click("Didn't go: Delft → Gouda")
  expect question(tab).ends_with("Ann (Ann's party) gives up #1, and has no bike.")
  tab.click("Go back")
  expect tab.stored(:local, "register") == stored

  tab.click("Didn't go: Delft → Gouda")
  tab.click("Go ahead")
  expect tab.texts(css(".loads li")) == ["#1 City 53 cm but it was in Delft on Fri 5 Mar"]
  expect not tab.is_visible("Didn't go: Delft → Gouda")
  expect bike_shown(tab, "Ann") == "No bike" and bike_shown(tab, "Bob") == "#1"
  expect tab.texts(css(".supply")) == ["In stock at the depot"] and runs_to_come(tab).is_empty()
  tab.click("Bikes")
  expect column_texts(tab, 4) == ["Ready in Delft"]

  tab.click("Undo")
  expect tab.stored(:local, "register") == stored and tab.is_disabled("Undo")
}

test "a run can be marked on its own day and the next, and today's is then planned again" {
  (day, can_be_marked) = each((3, false), (4, true), (5, true), (6, false))
  parties = [ride(["Ann"], gouda, delft, 5, 8), ride(["Bob"], gouda, delft, 7, 8)]
  tab = open_on(day, booked_in_march(2, parties), "/vans?past={day > 4}")
  expect tab.count(css(".runs > li")) == 1
  expect tab.is_visible("Didn't go: Delft → Gouda") == can_be_marked
  if day != 4 { return }

  tab.click("Didn't go: Delft → Gouda")
  expect question(tab).ends_with("can be spared for Ann (Ann's party).")
  tab.click("Go ahead")
  expect runs_to_come(tab)
    == ["Sat 6 Mar", "Delft → Gouda", "#2 City 53 cm for Bob (Bob's party), Sun 7 Mar"]
}

test "when the wrong bike was loaded, the page asks, and the rider gets the one that came" {
  tab = open_on(5, booked_in_march(2, [ride(["Ann"], gouda, delft, 5, 8)]), "/bikes")
  put(tab, 2, "Gouda")
  expect question(tab) == "" and bike_shown(tab, "Ann") == "#1"

  put(tab, 1, "Delft")
  expect question(tab)
    == "Take back 1 bike from a tour that starts today? A bike has to be at the pick-up, and clean. Ann (Ann's party) gives up #1, and gets #2."
  tab.click("Go ahead")
  expect column_texts(tab, 4) == ["Ready in Delft", "On tour with Ann (Ann's party)"]
  expect bike_shown(tab, "Ann") == "#2" and tab.texts(css(".supply")) == ["In stock at the depot"]

  tab.click("Van")
  tab.click("Past")
  expect tab.texts(css(".loads li")) == ["#1 City 53 cm but it was in Delft on Fri 5 Mar"]
}

fn handover(bob_leaves: Int) -> Register {
  booked_in_march(1, [
    ride(["Ann"], delft, gouda, 2, 5),
    ride(["Bob"], gouda, delft, bob_leaves, bob_leaves + 3),
  ])
}

test "a bike that's found in another town is marked on the timeline, and fetched by the van" {
  set_time_limit(120s)

  tab = open_on(6, handover(9), "/bikes")
  put(tab, 1, "Assen")
  expect question(tab) == "" and column_texts(tab, 4) == ["Being cleaned in Assen"]
  expect runs_to_come(tab)
    == ["Mon 8 Mar", "Assen → Gouda", "#1 City 53 cm for Bob (Bob's party), Tue 9 Mar"]

  tab.visit("/timeline")
  expect lane(tab, 1)[..4] == [
    ("Ann (Ann's party), Delft → Gouda, Tue 2 Mar – Fri 5 Mar", 3),
    ("Being cleaned in Assen", 1),
    ("Ready in Assen", 1),
    ("Van, Assen → Gouda, Mon 8 Mar", 1),
  ]
  mark = tab.bounding_box(role(:img, "Corrected by hand to Assen, Sat 6 Mar"))
  expect (mark.x + mark.width / 2.0 - tab.bounding_box(css(".date", text: "Sa6")).x).abs() < 1.0

  tab.click("Map")
  expect tab.texts(css(".stock .muted")) == ["Empty", "Empty", "1 being cleaned"]
  tab.click("Day before")
  expect tab.texts(css(".agenda span")) == ["Ann's party drops off in Gouda"]
  expect tab.texts(css(".whereabouts")) == ["1 bike on tour, 0 in the van and 0 at the depots"]
}

test "a bike that was found elsewhere isn't said to be left by the party before" {
  register =
    booked_in_march(1, [ride(["Ann"], delft, gouda, 2, 5), ride(["Bob"], delft, gouda, 9, 12)])
  tab = open_on(6, register, "/bikes")
  put(tab, 1, "Delft")
  expect bike_shown(tab, "Bob") == "#1" and tab.texts(css(".supply")) == ["In stock at the depot"]
  expect bike_shown(tab, "Ann") == "#1"
  expect tab.texts(css(".after > span")) == ["Bob (Bob's party), Tue 9 Mar"]
}

test "a correction that costs today's rider and a later one their bike asks about each, once" {
  register =
    booked_in_march(1, [ride(["Ann"], delft, gouda, 5, 5), ride(["Bob"], gouda, delft, 7, 9)])
  tab = open_on(5, register.after(:send_to_workshop(1, march(7)), march(5)), "/bikes")
  put(tab, 1, "Assen")
  expect question(tab).ends_with("Ann (Ann's party) gives up #1, and has no bike.")
  tab.click("Go ahead")
  expect question(tab)
    == "Leave 1 rider without a bike? No other bike that fits can be spared for Bob (Bob's party)."
  tab.click("Go back")
  expect tab.is_disabled("Undo")
}

test "a correction isn't saved if another tab has changed the plan since its question" {
  tab = open_on(5, booked_in_march(2, [ride(["Ann"], delft, gouda, 5, 8)]), "/bikes")
  put(tab, 1, "Gouda")
  expect question(tab).ends_with("gives up #1, and gets #2.")
  put(open_tab("/bikes"), 2, "Assen")
  tab.click("Go ahead")
  expect tab.has_text(role(:alert), "Nothing was saved")
  expect column_texts(tab, 4) == ["On tour with Ann (Ann's party)", "Ready in Assen"]
}

fn by_van() -> Register {
  booked_in_march(1, [ride(["Ann"], delft, gouda, 2, 5), ride(["Bob"], delft, gouda, 8, 11)])
}

test "a bike that's out or retired can't be put elsewhere, and the page says why" {
  (day, message) = each(
    (9, "Bike #1 is out with Bob (Bob's party), who left before today."),
    (12, "Bike #1 is retired. Put it back in service first."),
  )

  tab = open_on(day, by_van().after(:retire(1), march(9)), "/bikes")
  put(tab, 1, "Assen")
  expect tab.texts(role(:alert)) == [message]
  tab.click("Close")
  expect bike_shown(tab, "Bob") == "#1" and tab.is_disabled("Undo")
}

test "a party that's still on the road keeps its bike, and the page asks about the next rider" {
  tab = open_on(6, handover(8), "/bookings")
  correct_return(tab, 7)
  expect question(tab)
    == "Leave 1 rider without a bike? No other bike that fits can be spared for Bob (Bob's party)."
  tab.click("Go ahead")
  expect tab.is_visible("On the road") and tab.count(css("dialog")) == 0
  expect bike_shown(tab, "Ann") == "#1" and bike_shown(tab, "Bob") == "No bike"

  tab.click("Timeline")
  expect lane(tab, 1)[..2] == [
    ("Ann (Ann's party), Delft → Gouda, Tue 2 Mar – Sun 7 Mar", 5),
    ("Being cleaned in Gouda", 1),
  ]
}

test "nothing is asked about a late party that costs nobody a bike" {
  (last, depot, supply) = each(
    (6, "Gouda", "Left by Ann's party, Sat 6 Mar"),
    (5, "Assen", "By van from Assen, Sun 7 Mar"),
  )

  tab = open_on(6, handover(8), "/bookings")
  correct_return(tab, last, depot: depot)
  expect question(tab) == "" and bike_shown(tab, "Bob") == "#1"
  expect tab.texts(css(".supply")) == [supply]
}

test "a late party strikes out the van's run, and the page asks about the rider who leaves today" {
  tab = open_on(8, by_van(), "/vans?past=true")
  stored = tab.stored(:local, "register")
  expect tab.texts(css(".when strong")) == ["Sun 7 Mar"]
  correct_return(tab, 7)
  expect question(tab).ends_with("Bob (Bob's party) gives up #1, and has no bike.")
  tab.click("Go ahead")
  expect bike_shown(tab, "Bob") == "No bike"
  tab.click("Bikes")
  expect column_texts(tab, 4) == ["Being cleaned in Gouda"]
  tab.click("Van")
  tab.click("Past")
  expect tab.is_visible("The van hasn't been out yet.")

  tab.click("Undo")
  expect tab.stored(:local, "register") == stored and tab.is_disabled("Undo")
}

test "a return that's too late to correct is refused, with the bike and the reason" {
  (register, message) = each(
    (by_van(), "Bike #1 has since left with Bob (Bob's party), so this return has to stay."),
    (
      handover(9).after(:correct_place(1, assen), march(6)),
      "Bike #1 has since had its place corrected, on Sat 6 Mar, so this return has to stay.",
    ),
  )

  tab = open_on(9, register, "/bookings")
  correct_return(tab, 7)
  expect tab.texts(role(:alert)) == [message]
  tab.click("Close")
  expect bike_shown(tab, "Bob") == "#1" and tab.is_disabled("Undo")
}
