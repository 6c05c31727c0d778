import test_tabs { css, wait }
import ../testing/examples { book, company, delft, gouda, third_party }
import ../testing/march { march, spring }
import ../testing/page { open_with }

with test_tabs

test "a run says what to load and for whom" {
  tab = open_with(spring(), "/vans")
  expect tab.texts(css(".when > *")) == ["Fri 12 Mar", "in 11 days"]
  expect tab.texts(css(".road > *")) == ["Gouda → Assen", "1 bike · 170 km"]
  expect tab.texts(css(".loads li")) == ["#2 City 53 cm for Cy (Cy's party), Sat 13 Mar"]
  expect tab.texts(css(".stats dd:first-of-type")) == ["1", "170 km", "1"]

  tab.click("Past")
  expect tab.is_visible("The van hasn't been out yet.")
}

test "bikes that share a run are counted each, and its distance once" {
  register = company(3).after(book(["Ann", "Al"], gouda, delft, march(2), march(5)), march(1) - 1)
  tab = open_with(register, "/vans")
  expect tab.texts(css(".stats dd:first-of-type")) == ["2", "20 km", "0"]
  expect tab.is_visible("in 1 run") and tab.count(css(".is-today")) == 1

  wait(24h)
  expect tab.is_visible("The van can stay at home. No bike needs moving.")
  tab.click("Past")
  expect tab.texts(css(".loads .plate")) == ["#1", "#2"]
}

test "a run stays on its day, even if the rider cancels that morning" {
  tab = open_with(spring().after(:cancel(third_party), march(12)), "/vans")
  expect tab.texts(css(".loads li")) == ["#2 City 53 cm for a rider who no longer needs it"]
}
