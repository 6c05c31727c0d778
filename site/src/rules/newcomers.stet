// Takes back the bikes of newcomers, who are the riders that had none in the last plan, so that
// those who had one can use their room in the van.
import ./exchanges { Exchange, Step, return_of }
import ./pool { Fate, Pool }
import ./timetable { Timetable }

// The source that each newcomer was made to give up, by the number of their load.
pub type Withdrawn { sources: Map<Size, Size> }

pub fn Withdrawn.new() -> Withdrawn { Withdrawn { sources: Map() } }

pub fn Withdrawn.count(self) -> Size { @sources.size }

// Takes the bike and the ticket of each newcomer, unless a rider who had a bike rides it later.
pub fn Withdrawn.take_from(edit self, edit pool: Pool, edit timetable: Timetable) {
  fates = pool.fates()
  for rider in reverse 0..pool.needs.size {
    choice = pool.choice_of(rider) else panic("every rider has been settled")
    if not choice.gives_a_bike() or pool.needs[rider].promise is not none { continue }
    if fates[return_of(rider)] is :goes_to(next) and not @sources.has(pool.load_of(next)) {
      continue
    }

    @sources[pool.load_of(rider)] = choice.source
    pool.choose(Step.without_bike(rider))
    timetable.remove(pool.load_of(rider))
  }
}

// Gives a rider back their bike, along with those who were to ride it before them, so that it ends
// up where they leave it. It's none if they weren't withdrawn, or that bike has gone to somebody
// else.
pub fn Withdrawn.steps_to_restore(self, newcomer: Size, pool: Pool, fates: [Fate]) -> Exchange? {
  var steps = List<Step>(), source = return_of(newcomer)
  while fates[source] is :never_left(rider) {
    source = try @sources.get(pool.load_of(rider))
    steps.push(Step { rider, source })
  }

  if fates[source] is :spare { steps } else { none }
}
