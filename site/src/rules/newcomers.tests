import ../testing/examples { assen, city_53, company, delft, gouda, leader_of }
import ./chains { Need, Promise, Source }
import ./lending
import ./trips { BookingId, Day, DepotId, Journey }
import ./van { Limits, Van }

fn need(booking: Int, from: DepotId, to: DepotId, first: Day, had_a_bike: Bool = false) -> Need {
  journey = Journey { from, to, first, last: first, cleaning_days: 0 }
  promise = Promise { bike: 9, after: none, journey, model: city_53 }
  Need {
    seat: leader_of(BookingId(booking)),
    journey,
    promise: if had_a_bike { promise } else { none },
  }
}

test "a withdrawn newcomer gets their bike back if that takes it to a rider who had one" {
  // The van has no day to bring the bike from Delft, so it takes both newcomers to get it to Assen.
  needs = [
    need(1, delft, gouda, 1),
    need(2, gouda, assen, 2),
    need(3, assen, assen, 3, had_a_bike: true),
  ]
  bike = Source { origin: :standing(1), depot: delft, ready_on: 0 }
  var pool = Pool(needs, [bike], 0, company(1).depots, 0)
  var timetable = Timetable(Van { limits: Limits { dates_off: [1, 2] } }, 3, 0, 3)
  pool.choose(Step { rider: 0, source: 3 })
  pool.choose(Step { rider: 1, source: return_of(0) })

  var withdrawn = Withdrawn()
  withdrawn.take_from(edit pool, edit timetable)
  expect withdrawn.count() == 2 and pool.links(timetable).is_empty()
  expect lending.use_idle_bikes(edit pool, edit timetable, withdrawn, :those_who_had_one)
  expect pool.links(timetable).map(link => link.seat) == needs.map(it => it.seat)

  // Now somebody counts on them.
  withdrawn = Withdrawn()
  withdrawn.take_from(edit pool, edit timetable)
  expect withdrawn.count() == 0
}
