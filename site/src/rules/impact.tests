import ../testing/examples {
  assen, book, changed, company, delft, first_party, gouda, leader_of, second_party, third_party,
}
import ./depot

fn summary(found: [Effect]) -> List<(Seat, Outcome)> { found.map(it => (it.seat, it.outcome(0))) }

test "canceling reveals the next rider, and those further down the chain" {
  before = changed(
    company(1),
    [
      book(["Ann"], delft, gouda, 10, 16),
      book(["Bob"], gouda, assen, 18, 24),
      book(["Cy"], assen, delft, 26, 32),
    ],
    0,
  )

  found = fallout(before.schedule, before.after(:cancel(first_party), 0).schedule, first_party, 0)
  expect summary(found.next) == [(leader_of(second_party), :needs_van)]
  expect summary(found.later) == [(leader_of(third_party), :same_bike)]
  expect found.others.is_empty()
  expect counting_on(before.schedule, third_party).is_empty()
}

test "a rider loses their bike if it's too late for the van, and one who was waiting gains it" {
  var before = company(1)
  before =
    before.after(:save_depot(gouda, depot.Depot { ..before.depots[gouda], cleaning_days: 0 }), 0)
  before = changed(
    before,
    [
      book(["Ann"], delft, gouda, 10, 10),
      book(["Bob"], gouda, assen, 11, 17),
      book(["Cy"], delft, assen, 12, 18),
    ],
    0,
  )

  found = fallout(before.schedule, before.after(:cancel(first_party), 10).schedule, first_party, 10)
  expect summary(found.next) == [(leader_of(second_party), :loses_bike)]
  expect summary(found.others) == [(leader_of(third_party), :gains_bike)]
}

test "a rider gets another bike if one is standing at their depot" {
  parties = [book(["Ann"], delft, gouda, 10, 16), book(["Bob"], gouda, assen, 18, 24)]
  before = changed(company(1), parties + [:add_bikes(2, 1, examples.city_53, gouda)], 0)
  found = fallout(before.schedule, before.after(:cancel(first_party), 0).schedule, first_party, 0)
  expect summary(found.next) == [(leader_of(second_party), :other_bike)]
}
