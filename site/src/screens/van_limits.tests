// The van's limits, through the whole page. The days are in March.
import test_tabs { css }
import ../fixtures { march, open_with }
import ../rules/examples { delft, gouda, party }
import ../rules/trips { RiderId }
import ../rules/van { ann_has_the_van }

with test_tabs

test "a flag says when it's the van, and canceling shows who then gets a bike" {
  var tall = party(["Dee"], gouda, delft, march(4), march(6))
  tall.riders[RiderId(1)].height = 190
  tab = open_with(ann_has_the_van().after(:save_booking(none, tall), march(1)), "/")
  why = "The van's limits keep an idle City 53 cm from being in Assen on Wed 3 Mar."
  expect tab.texts(css(".shortages p")) == [
    "Bob (Bob's party). {why}",
    "Cy (Bob's party). {why}",
    "Dee (Dee's party). The fleet has no City 61 cm.",
  ]

  tab.visit("/bookings/6")
  expect tab.texts(css(".before .danger")) == [why, why]
  tab.visit("/bookings/5")
  tab.click("Cancel booking…")
  expect tab.texts(css(".effects .badge")) == ["Now gets #3", "Now gets #2"]
  expect tab.texts(css(".effects .supply")) == ["By van from Delft, Tue 2 Mar"; 2]
}
