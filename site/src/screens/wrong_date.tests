// The office has made changes while the device's clock said April, and it's really 1 March.
import test_tabs { BrowserTab, open_blank_tab }
import ../rules/register { Register }
import ../testing/examples { changed, city_53, delft, gouda }
import ../testing/march { booked_in_march, march, ride }
import ../testing/page { choose, open_with, put }
import ../testing/readings { bike_shown, column_texts, question }

with test_tabs

const april_1 = march(31) + 1

// Ann and Bob are both to ride from Delft on the 5th, and Ann has bike 1. Then bike 2 is added and
// bike 1 is retired.
fn changed_in_april() -> Register {
  register =
    booked_in_march(1, [ride(["Ann"], delft, gouda, 5, 8), ride(["Bob"], delft, gouda, 5, 8)])
  changed(register, [:add_bikes(2, 1, city_53, delft), :retire(1)], april_1)
}

fn with_bike_1_back() -> Register { changed_in_april().after(:return_to_service(1), april_1 + 1) }

fn correct_date(tab: BrowserTab) {
  tab.click("The clock is right…")
  tab.click("Yes, go by this date")
}

test "a bike that was added or put back under a wrong date is in the fleet once that's corrected" {
  tab = open_with(with_bike_1_back(), "/bikes")
  correct_date(tab)
  expect question(tab) == "" and column_texts(tab, 4) == ["Ready in Delft", "Ready in Delft"]
  expect bike_shown(tab, "Ann") == "#1" and bike_shown(tab, "Bob") == "#2"
}

test "a bike that was retired under a wrong date, and not put back, stays retired" {
  tab = open_with(changed_in_april(), "/bikes")
  correct_date(tab)
  expect question(tab) == "" and column_texts(tab, 4) == ["Retired", "Ready in Delft"]
  expect bike_shown(tab, "Ann") == "#2" and bike_shown(tab, "Bob") == "No bike"
}

test "before the date is corrected, a bike that joins later isn't called retired" {
  tab = open_with(with_bike_1_back(), "/bikes")
  expect column_texts(tab, 4)[1] == "Not in the fleet yet"
}

// This is as an earlier version of the page saved the first of those, once the date was corrected.
const corrected_earlier: Str = embed "corrected_earlier.json"

test "where an earlier version corrected the date, the plan is the same until the next change" {
  tab = open_blank_tab()
  tab.store(:local, "register", corrected_earlier)
  tab.visit("/bikes")
  expect column_texts(tab, 4) == ["Not in the fleet yet", "Not in the fleet yet"]
  expect column_texts(tab, 5) == ["Nobody", "Nobody"]

  match each("put back 1", "put back 2", "somewhere else") {
    "put back 1" => choose(tab, 1, "Put back in service")
    "put back 2" => choose(tab, 2, "Put back in service")
    else => put(tab, 2, "Gouda")
  }

  expect column_texts(tab, 4).all(place => place.starts_with("Ready in"))
  expect [bike_shown(tab, "Ann"), bike_shown(tab, "Bob")].sorted() == ["#1", "#2"]
}
