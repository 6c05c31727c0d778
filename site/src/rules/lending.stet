// Lends the bikes that stand idle to the riders who have none. Trading can miss such a loan, when a
// road has been barred.
import ./exchanges { Exchange, Step, return_of }
import ./newcomers { Withdrawn }
import ./pool { Fate, Pool, Turn }
import ./timetable { Timetable }
import ./trips { Journey }

// Gives each rider who has no bike one that stands idle, if the van can bring it and then take it
// on to its next rider. Returns whether anyone got one.
pub fn use_idle_bikes(
  edit pool: Pool,
  edit timetable: Timetable,
  withdrawn: Withdrawn,
  turn: Turn,
) -> Bool {
  var is_better = false, hopeless = Set<Journey>(), fates = pool.fates()
  for rider, need in copy pool.needs {
    if not pool.has_no_bike(rider) or hopeless.has(need.journey) { continue }
    if not turn.includes(need) { continue }
    if lend_to(rider, edit pool, edit timetable, fates, withdrawn) {
      (is_better, fates) = (true, pool.fates())
    } else {
      hopeless.add(need.journey)
    }
  }

  is_better
}

// Makes the first loan that the van has room for. Returns false if there's none.
fn lend_to(
  rider: Size,
  edit pool: Pool,
  edit timetable: Timetable,
  fates: [Fate],
  withdrawn: Withdrawn,
) -> Bool {
  for source in 0..pool.sources.size {
    steps = steps_to_lend(Step { rider, source }, pool, fates, withdrawn) else continue
    if pool.send_vans(steps, edit timetable) is not none { continue }
    for step in steps { pool.choose(step) }
    return true
  }

  false
}

// The loan, with what else it takes. A bike that has a next rider goes on to them afterwards, and
// one that a withdrawn newcomer was to leave is given back to them first.
fn steps_to_lend(loan: Step, pool: Pool, fates: [Fate], withdrawn: Withdrawn) -> Exchange? {
  if not pool.is_in_time(loan) { return none }
  match fates[loan.source] {
    :spare => [loan]
    :goes_to(next) => {
      onward = Step { rider: next, source: return_of(loan.rider) }
      if pool.is_in_time(onward) { [loan, onward] } else { none }
    }
    :never_left(earlier) => [loan] + try withdrawn.steps_to_restore(earlier, pool, fates)
  }
}
