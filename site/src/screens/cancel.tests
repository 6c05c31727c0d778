import test_tabs { css, open_tab, wait }
import ../rules/register { Register }
import ../testing/examples { assen, book, changed, company, delft, first_party, gouda }
import ../testing/march { booked_in_march, march, ride, spring }
import ../testing/page { open_on, open_with }
import ../testing/readings { column_texts }

with test_tabs

test "canceling first shows who was counting on the bikes, and can be called off" {
  tab = open_with(spring(), "/bookings/5")
  tab.click("Cancel booking…")
  expect tab.has_text(
    css("dialog"),
    "2 riders are counting on these bikes reaching Gouda on Tue 9 Mar",
  )
  expect tab.texts(css(".effects strong")) == ["Bob (Bob's party)", "Cy (Cy's party)"]
  expect tab.texts(css(".effects .badge")) == ["Needs a van for #1", "Keeps #2"]
  expect tab.texts(css(".effects .supply"))
    == ["By van from Delft, Wed 10 Mar", "By van from Delft, Fri 12 Mar"]

  tab.click("Keep booking")
  expect tab.texts(css("h1")) == ["Ann's party"] and tab.is_disabled("Undo")
}

test "a canceled booking is gone, after a reload too, and Undo brings it back" {
  tab = open_with(spring(), "/bookings/5")
  tab.click("Cancel booking…")
  tab.click("Cancel booking")
  expect column_texts(tab, 1) == ["Bob's party", "Cy's party"]
  expect column_texts(tab, 6) == ["1 by van", "1 without a bike"]

  tab.click("Undo")
  expect tab.is_visible("Undid the last change.")
  expect column_texts(tab, 6) == ["No van needed", "No van needed", "1 without a bike"]
  tab.press("ctrl+shift+z")
  tab.reload()
  expect column_texts(tab, 1) == ["Bob's party", "Cy's party"]
}

test "the riders further down the chain are shown too" {
  parties = [
    book(["Ann"], delft, gouda, march(3), march(9)),
    book(["Bob"], gouda, assen, march(11), march(17)),
    book(["Cy"], assen, delft, march(19), march(25)),
  ]

  tab = open_with(changed(company(1), parties, march(1)), "/bookings/5")
  tab.click("Cancel booking…")
  expect tab.texts(css("[aria-label='Next riders'] strong")) == ["Bob (Bob's party)"]
  expect tab.texts(css("[aria-label='Later riders'] strong")) == ["Cy (Cy's party)"]

  tab.visit("/bookings/7")
  tab.click("Cancel booking…")
  expect tab.is_visible("No later rider is counting on these bikes.")
}

// Ann was canceled on the 2nd, with bike 1 in that day's van to Gouda. Cy and Dee then booked from
// there on that day of March.
fn after_a_needless_van(day: Int) -> Register {
  canceled =
    booked_in_march(1, [ride(["Ann"], gouda, delft, 3, 4)]).after(:cancel(first_party), march(2))
  parties = [
    book(["Cy"], gouda, gouda, march(10), march(16)),
    book(["Dee"], gouda, gouda, march(20), march(26)),
  ]

  changed(canceled, parties, march(day))
}

test "a rider needs a van for a run of today, but not for one that has been" {
  (day, by_van, outcome, warnings) =
    each((8, "No van needed", "Keeps #1", 0), (2, "1 by van", "Needs a van for #1", 2))
  tab = open_on(day, after_a_needless_van(day), "/bookings")
  expect column_texts(tab, 6) == [by_van, "No van needed"]

  tab.click("Cy's party")
  tab.click("Cancel booking…")
  expect tab.texts(css(".effects .badge")) == [outcome]
  expect tab.texts(css(".effects .supply")) == ["By van from Delft, Tue 2 Mar"]
  expect tab.count(css("dialog .warning")) == warnings
  tab.click("Cancel booking")
  expect column_texts(tab, 6) == [by_van]
}

test "a dialog that's left open until the party has gone can't cancel it" {
  tab = open_with(spring(), "/bookings/5")
  tab.click("Cancel booking…")
  wait(48h)
  expect tab.is_visible("They're due today. Only cancel if the bikes are still at the depot.")
  wait(24h)
  tab.click("Cancel booking")
  expect tab.is_visible("This party has left, so only its names and its return can change.")
  expect tab.texts(css("h1")) == ["Ann's party"] and not tab.is_visible("Cancel booking…")
}

test "Undo doesn't reach past midnight" {
  tab = open_with(spring(), "/bookings/7")
  tab.click("Cancel booking…")
  tab.click("Cancel booking")
  expect tab.is_enabled("Undo")
  wait(15h)
  expect tab.is_disabled("Undo")
}

test "two tabs that cancel at the same time keep each other's work" {
  first = open_with(spring(), "/bookings/6")
  second = open_tab("/bookings/7")
  first.click("Cancel booking…")
  second.click("Cancel booking…")
  first.click("Cancel booking")
  second.click("Cancel booking")
  expect column_texts(first, 1) == ["Ann's party"] and column_texts(second, 1) == ["Ann's party"]
  expect first.is_disabled("Undo")
}
