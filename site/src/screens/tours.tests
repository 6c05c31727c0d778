import test_tabs { BrowserTab, css, role }
import ../rules/register { Register }
import ../testing/march { spring }
import ../testing/page { add_depot, open_with }

with test_tabs

test "an office sets up from nothing, as far as its first van run" {
  set_time_limit(120s)

  tab = open_with(Register(), "/tours")
  expect tab.is_disabled("Add a tour")
  add_depot(tab, "Leiden")
  add_depot(tab, "Utrecht")
  tab.click("Add a tour")
  tab.type("Name", "Old Rhine")
  tab.type("From", "Utrecht")
  tab.type("To", "Leiden")
  tab.type("Days, with the first and the last", "3")
  tab.click("Save tour")
  expect tab.texts(css(".tours small")) == ["Utrecht → Leiden · 3 days · 0 bookings"]

  tab.click("Bikes")
  tab.click("Add bikes")
  tab.click("Add to the fleet")
  tab.visit("/bookings/new")
  tab.type("Party", "Visser")
  tab.type("Height of rider 1", "170")
  tab.click("Save booking")
  tab.click("Van")
  expect tab.texts(css(".road > *")) == ["Leiden → Utrecht", "1 bike · 44 km"]
}

test "each depot says how many bikes end up there" {
  tab = open_with(spring(), "/tours")
  expect tab.texts(css(".depots small")) == [
    "3 bikes end up here · 1 day of cleaning",
    "0 bikes end up here · 1 day of cleaning",
    "0 bikes end up here · 1 day of cleaning",
  ]
}

test "a longer cleaning time turns a handover into a van run" {
  set_time_limit(120s)

  tab = open_with(spring(), "/tours")
  tab.click("Edit Gouda")
  tab.type("Cleaning time", "2 days")
  tab.click("Save depot")
  tab.visit("/bookings/6")
  expect tab.texts(css(".supply")) == ["By van from Delft, Wed 10 Mar"]
}

test "a town that isn't listed is put on the map by a click and the arrow keys" {
  set_time_limit(120s)

  tab = open_with(spring(), "/tours")
  add_depot(tab, "Ootmarsum")
  expect tab.texts(role(:alert)) == ["Choose a town from the list, or click its place on the map."]
  tab.click(css(".picker"))
  tab.press_in(css(".picker"), "right")
  tab.click("Save depot")
  tab.click("Map")
  expect tab.attribute(css("[aria-label='Ootmarsum: 0 bikes'] circle"), "cx") == "155"
}

test "a depot in Assendelft isn't put in Assen" {
  set_time_limit(120s)

  tab = open_with(spring(), "/tours")
  add_depot(tab, "Assendelft")
  expect tab.texts(role(:alert)) == ["Choose a town from the list, or click its place on the map."]
}

test "a depot's pin is on the town that it's named for, or else where the office put it" {
  set_time_limit(120s)

  tab = open_with(spring(), "/tours")
  start = each("new", "placed by hand", "renamed")
  tab.click(if start == "renamed" { "Edit Gouda" } else { "Add a depot" })
  if start == "placed by hand" { tab.press_in(css(".picker"), "right") }

  own = pin_east(tab)
  for (town, listed) in [("Hoorn", some("137")), ("Hoornaar", none), ("Ootmarsum", none)] {
    tab.type("Town", town)
    expect pin_east(tab) == if listed is some(east) { some("{east}") } else { own }
  }
}

fn pin_east(tab: BrowserTab) -> Text? {
  if tab.count(css(".pin")) == 1 { tab.attribute(css(".pin"), "cx") } else { none }
}

test "what's in use can't be removed, and a name can't be used twice" {
  set_time_limit(120s)

  tab = open_with(spring(), "/tours")
  tab.click("Remove Cheese Trail")
  expect tab.is_visible("That tour has bookings, so it has to stay.")
  tab.click("Remove Assen")
  expect tab.texts(css(".depots .depot-name")) == ["Delft", "Gouda", "Assen"]

  add_depot(tab, "Zwolle")
  tab.click("Remove Zwolle")
  expect tab.is_visible("Removed Zwolle.") and tab.count(css(".depots li")) == 3
  add_depot(tab, "gouda")
  expect tab.is_visible("There's already a depot with that name.")
}

test "editing a tour leaves its bookings as they were" {
  tab = open_with(spring(), "/tours")
  tab.click("Edit Cheese Trail")
  tab.type("To", "Assen")
  tab.click("Save tour")
  expect tab.texts(css(".tours small")) == ["Delft → Assen · 7 days · 3 bookings"]
  tab.visit("/bookings/5")
  expect tab.texts(css(".route")) == ["Delft → Gouda"]
}
