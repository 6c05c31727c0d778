// The van's limits, through the whole page. The days are in March.
import test_tabs { BrowserTab, css, role }
import ../rules/trips { RiderId }
import ../testing/examples { delft, gouda, party }
import ../testing/march {
  ann_has_the_van, ann_then_bob, booked_in_march, march, party_of_five, ride, scattered,
}
import ../testing/page { open_with }
import ../testing/readings { flags, listed, question }

with test_tabs

fn set_limit(tab: BrowserTab, field: Str, most: Str) {
  tab.click("Limits…")
  tab.type(field, most)
  tab.click("Save limits")
}

test "a load is split, the page asks before that strands a rider, and one Undo takes it back" {
  tab = open_with(party_of_five(), "/vans")
  expect tab.is_visible("The van has no limits.")
  expect listed(tab) == "Fri 5 Mar, Delft → Gouda, 5 bikes · 20 km"

  set_limit(tab, "Most bikes on a run", "2")
  by_twos = [("Wed 3", 1), ("Thu 4", 2), ("Fri 5", 2)]
    .map(((day, load)) => "{day} Mar, Delft → Gouda, {load} of 2 bikes · 20 km")
    .join(", ")
  expect question(tab) == "" and listed(tab) == by_twos

  stored = tab.stored(:local, "register")
  set_limit(tab, "Most bikes on a run", "1")
  expect question(tab).starts_with("Leave 1 rider without a bike?")
  named = question(tab).cut_text("spared for ").1 else panic("nobody is named")
  tab.click("Go back")
  expect tab.stored(:local, "register") == stored

  tab.click("Save limits")
  tab.click("Go ahead")
  expect tab.texts(css(".when strong")) == ["Tue 2 Mar", "Wed 3 Mar", "Thu 4 Mar", "Fri 5 Mar"]
  expect flags(tab) is [flag] and flag.starts_with("{named} The van's limits keep")

  tab.click("Undo")
  expect tab.is_visible("At most 2 bikes on a run.") and listed(tab) == by_twos
  set_limit(tab, "Most bikes on a run", " ")
  expect tab.is_visible("The van has no limits.")
}

test "a wrong limit is told its range" {
  (field, most) = each(("Most bikes on a run", 60), ("Most runs in a day", 10))
  tab = open_with(party_of_five(), "/vans")
  tab.click("Limits…")
  for wrong in ["0", "{most + 1}", "-1", "1.5", "many"] {
    tab.type(field, wrong)
    tab.click("Save limits")
    expect tab.has_text(role(:alert), "from 1 to {most} ") and tab.is_disabled("Undo")
  }

  tab.type(field, "{most}")
  tab.click("Save limits")
  expect tab.has_text(css(".limits"), "At most {most} ")
}

test "a limit may have spaces round it" {
  tab = open_with(booked_in_march(1, []), "/vans")
  set_limit(tab, "Most bikes on a run", " 12 ")
  expect tab.texts(css(".limits")) == ["At most 12 bikes on a run."]
}

test "days off are set as weekdays and as dates after today" {
  tab = open_with(ann_then_bob(8), "/vans")
  tab.click("Limits…")
  tab.click("Sunday")
  tab.click("Save limits")
  expect listed(tab) == "Sat 6 Mar, Gouda → Assen, 1 bike · 170 km"

  tab.click("Limits…")
  tab.click("Add a day off")
  tab.click("Save limits")
  expect tab.texts(role(:alert)) == ["Choose a date for each day off, or remove it."]
  tab.type("Day off 1", "2027-03-01")
  tab.click("Save limits")
  expect tab.texts(role(:alert)) == ["Choose a day after today."]

  tab.type("Day off 1", "2027-03-06")
  tab.click("Save limits")
  expect question(tab).ends_with("spared for Bob (Bob's party).")
  tab.click("Go ahead")
  expect tab.is_visible("Days off: Sundays, Sat 6 Mar.") and listed(tab) == ""
  expect flags(tab) is [flag] and flag.starts_with("Bob (Bob's party). The van's limits keep")

  tab.click("Limits…")
  tab.click("Remove day off 1")
  tab.click("Save limits")
  expect listed(tab) == "Sat 6 Mar, Gouda → Assen, 1 bike · 170 km" and flags(tab).is_empty()
}

test "a day's runs are listed together, against the limits" {
  tab = open_with(scattered(3, 1, [ride(["Ann", "Bob", "Cy"], delft, gouda, 3, 6)]), "/vans")
  tab.click("Limits…")
  tab.type("Most bikes on a run", "2")
  tab.type("Most runs in a day", "2")
  tab.click("Save limits")
  expect tab.is_visible("At most 2 bikes on a run and 2 runs in a day.")
  expect tab.texts(css(".when > *")) == ["Tue 2 Mar", "tomorrow", "2 of 2 runs"]
  from_gouda = "Tue 2 Mar, Gouda → Delft, 2 of 2 bikes · 20 km"
  expect listed(tab) == "{from_gouda}, Assen → Delft, 1 of 2 bikes · 186 km"

  set_limit(tab, "Most runs in a day", "1")
  expect question(tab).starts_with("Leave 1 rider without a bike?")
  tab.click("Go ahead")
  expect listed(tab) == from_gouda
}

test "a flag says when it's the van, and canceling shows who then gets a bike" {
  var tall = party(["Dee"], gouda, delft, march(4), march(6))
  tall.riders[RiderId(1)].height = 190
  tab = open_with(ann_has_the_van().after(:save_booking(none, tall), march(1)), "/")
  why = "The van's limits keep an idle City 53 cm from being in Assen on Wed 3 Mar."
  expect tab.texts(css(".shortages p")) == [
    "Bob (Bob's party). {why}",
    "Cy (Bob's party). {why}",
    "Dee (Dee's party). The fleet has no City 61 cm.",
  ]

  tab.visit("/bookings/6")
  expect tab.texts(css(".before .danger")) == [why, why]
  tab.visit("/bookings/5")
  tab.click("Cancel booking…")
  expect tab.texts(css(".effects .badge")) == ["Now gets #3", "Now gets #2"]
  expect tab.texts(css(".effects .supply")) == ["By van from Delft, Tue 2 Mar"; 2]
}
