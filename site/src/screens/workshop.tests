// A bike's workshop days follow its party's return. These go through the whole page, and their days
// are in March.
import test_tabs { BrowserTab, css }
import ../rules/register { Register }
import ../testing/examples { delft, gouda }
import ../testing/march { booked_in_march, march, ride }
import ../testing/page { choose, correct_return, open_on, send_to_workshop }
import ../testing/readings { bike_shown, lane, question, whereabouts }

with test_tabs

const about_bob =
  "Leave 1 rider without a bike? No other bike that fits can be spared for Bob (Bob's party)."

// Ann rides bike 1 to Gouda on 2 to 4, and Bob is to ride it back on 14 to 16. Each stay has the
// day that the bike is sent in, and the day that it's to be ready.
fn repaired(stays: [(Int, Int)]) -> Register {
  var register =
    booked_in_march(1, [ride(["Ann"], delft, gouda, 2, 4), ride(["Bob"], gouda, delft, 14, 16)])
  for (sent, ready) in stays {
    register = register.after(:send_to_workshop(1, march(ready)), march(sent))
  }

  register
}

// How many days each of bike 1's stays spans on the timeline.
fn stays_shown(tab: BrowserTab) -> List<Int> {
  tab.click("Timeline")
  lane(tab, 1).filter(bar => bar.0.starts_with("In the workshop")).map(bar => bar.1)
}

test "a late return moves all of a stay that was extended, and asks about the next rider" {
  tab = open_on(9, repaired([(5, 8), (8, 11)]), "/bookings")
  correct_return(tab, 9)
  expect question(tab) == about_bob
  tab.click("Go ahead")
  expect whereabouts(tab) == "On tour with Ann (Ann's party) Out of the workshop on Tue 16 Mar"
  expect stays_shown(tab) == [6] and bike_shown(tab, "Bob") == "No bike"
}

test "after a late return, a second stay follows on from the first" {
  (register, today, last, days) =
    each((repaired([(5, 7), (8, 10)]), 9, 9, 4), (repaired([(5, 8), (10, 12)]), 11, 8, 5))

  tab = open_on(today, register, "/bookings")
  correct_return(tab, last)
  expect question(tab) == "" and whereabouts(tab).ends_with("Out of the workshop on Sun 14 Mar")
  expect stays_shown(tab) == [days] and bike_shown(tab, "Bob") == "#1"
}

// Edits the days of Ann's tour, agrees to any question, and returns that.
fn set_days(tab: BrowserTab, days: Int) -> Text {
  tab.visit("/bookings/5/edit")
  tab.type("Days", "{days}")
  tab.click("Save booking")
  asked = question(tab)
  if not asked.is_empty() { tab.click("Go ahead") }
  asked
}

test "until a bike is handed in, its stay goes by the order and its party's present last day" {
  set_time_limit(120s)

  tab = open_on(
    4,
    booked_in_march(1, [ride(["Ann"], delft, gouda, 2, 8), ride(["Bob"], gouda, delft, 13, 16)]),
    "/bikes",
  )
  send_to_workshop(tab, 1, "2027-03-12")
  for (days, asked, ready, stay, bobs) in [
    (14, about_bob, "Fri 19 Mar", 3, "No bike"),
    (7, "", "Fri 12 Mar", 3, "#1"),
    (4, "", "Fri 12 Mar", 6, "#1"),
    (7, "", "Fri 12 Mar", 3, "#1"),
    (4, "", "Fri 12 Mar", 6, "#1"),
    (9, about_bob, "Sun 14 Mar", 3, "No bike"),
  ] {
    expect set_days(tab, days) == asked
    tab.reload()
    expect whereabouts(tab) == "On tour with Ann (Ann's party) Out of the workshop on {ready}"
    expect stays_shown(tab) == [stay] and bike_shown(tab, "Bob") == bobs
  }
}

test "a bike that was to go in after today's van goes in at once if that didn't go" {
  tab = open_on(4, booked_in_march(1, [ride(["Ann"], gouda, delft, 5, 8)]), "/bikes")
  choose(tab, 1, "Send to the workshop…")
  expect tab.has_text(css("dialog"), "It finishes its trip first, and goes in on Fri 5 Mar.")
  tab.type("Ready again on", "2027-03-08")
  tab.click("Send")
  expect question(tab).ends_with("can be spared for Ann (Ann's party).")
  tab.click("Go ahead")

  tab.click("Van")
  tab.click("Didn't go: Delft → Gouda")
  expect question(tab) == ""
  expect whereabouts(tab) == "In the workshop in Delft Out of the workshop on Mon 8 Mar"
}
