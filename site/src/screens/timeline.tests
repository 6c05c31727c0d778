import test_tabs { BrowserTab, css }
import ../rules/register { Register }
import ../testing/march { march, spring }
import ../testing/page { open_with }

with test_tabs

const anns_ride = "Ann (Ann's party), Delft → Gouda, Wed 3 Mar – Tue 9 Mar"

fn label_at(tab: BrowserTab, bike: Int, position: Int) -> Text? {
  tab.attribute(css("[data-bike='{bike}'] .stretch:nth-of-type({position}) .bar"), "aria-label")
}

test "a bike's row follows it through rides, cleaning and the van" {
  tab = open_with(spring(), "/timeline")

  // The first stretch is the days before the bike joined the fleet.
  expect List.filled_by(8, at => label_at(tab, 2, at + 2) else "") == [
    "Ready in Delft",
    "Al (Ann's party), Delft → Gouda, Wed 3 Mar – Tue 9 Mar",
    "Being cleaned in Gouda",
    "Ready in Gouda",
    "Van, Gouda → Assen, Fri 12 Mar",
    "Cy (Cy's party), Assen → Delft, Sat 13 Mar – Fri 19 Mar",
    "Being cleaned in Delft",
    "Ready in Delft",
  ]
}

test "a ride lies under just its own days, whichever weeks are shown" {
  set_time_limit(120s)

  tab = open_with(spring(), "/timeline")
  for _ in 0..2 {
    ride = tab.bounding_box(anns_ride)
    last_day = tab.bounding_box(css(".date", text: "Tu9"))
    expect (ride.x + ride.width - last_day.x - last_day.width).abs() < 1.0
    expect (ride.x - tab.bounding_box(css(".date", text: "We3")).x).abs() < 1.0
    tab.click("A week earlier")
  }
}

test "pointing at a party picks out the riders who get its bikes later" {
  tab = open_with(spring(), "/timeline")
  tab.hover(anns_ride)
  expect tab.texts(css(".is-downstream")) == ["Bob's party", "Cy's party"]
  tab.click(anns_ride)
  tab.click("Timeline")
  expect tab.count(css(".is-tracing")) == 0
}

test "a bike that's retired leaves the timeline after its last day" {
  tab = open_with(spring().after(:retire(3), march(2)), "/timeline")
  expect tab.texts(css(".plate")) == ["#1", "#2", "#3"]
  tab.click("A week later")
  expect tab.texts(css(".plate")) == ["#1", "#2"]
  expect open_with(Register(), "/timeline").is_visible("Add bikes")
}
