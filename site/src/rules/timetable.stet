// Finds each bike that needs the van a day to go on, within the van's limits. It only proposes.
import ./trips { Day }
import ./van { Road, Run, Van }

// A bike has to go along this road, on one of the days from `first` to `last`.
pub data Move { road: Road, first: Int, last: Int }

// Loads are numbered, and each one that's in the timetable has a ticket for one day.
pub data Ticket { move: Move, day: Int }

// A run on one day's sheet. One that isn't booked lasts only as long as it has a load.
data Outing { road: Road, is_booked: Bool, loads: List<Size> }

// One day's runs, and how many it may have.
data Sheet { most_runs: Int, runs: List<Outing> }

// Of two timetables for the same moves, the one with the higher score is better. So a bike goes by
// a booked run if it can, then shares a run, and then goes on the last day allowed. `runs_saved` is
// minus the number of runs that aren't booked, and the rest add up their days and their loads'
// days.
data Score { booked_loads: Int = 0, runs_saved: Int = 0, run_days: Int = 0, load_days: Int = 0 }
Score is Ordered

// `sheets` start on the day `tomorrow`. The last of the `tickets` is a spare, for trying things
// out. `journal` has what each ticket was before it was changed. `stuck` are the days, and the full
// runs, that were found not to be able to make way.
pub type Timetable {
  tomorrow: Int,
  most_bikes: Int,
  sheets: List<Sheet>,
  tickets: List<Ticket?>,
  score: Score = Score {},
  journal: List<(Size, Ticket?)> = [],
  stuck: Set<(Int, Road?)> = Set(),
}

// How many loads or runs in a row may make way for one another.
const longest_shuffle = 30

// It has the booked runs and no loads, from tomorrow to the day before `until`.
pub fn Timetable.new(van: Van, load_count: Size, today: Day, until: Day) -> Timetable {
  limits = van.limits
  var sheets = List<Sheet>()
  for day in today + 1..until {
    most_runs = if limits.is_day_off(day) { 0 } else { limits.most_runs else Int.max_value() }
    sheets.push(Sheet { most_runs, runs: [] })
  }

  for run in van.booked.filter(it => today < it.day < until) {
    sheets[run.day - today - 1].runs.push(Outing { road: run.road(), is_booked: true, loads: [] })
  }

  most_bikes = limits.most_bikes else Int.max_value()
  Timetable { tomorrow: today + 1, most_bikes, sheets, tickets: List.filled(load_count + 1, none) }
}

pub fn Timetable.ticket(self, load: Size) -> Ticket? { @tickets[load] }

pub fn Timetable.is_on_booked_run(self, load: Size) -> Bool {
  @tickets[load] is some(it) and @run_on(it.day, it.move.road)?.is_booked == true
}

pub fn Timetable.booked_loads(self) -> Int { @score.booked_loads }

fn Timetable.sheet(self, day: Int) -> edit Sheet { @sheets[day - @tomorrow] }

fn Timetable.run_on(self, day: Int, road: Road) -> read Outing? {
  runs = @sheet(day).runs
  runs[try runs.find_where(run => run.road == road)]
}

fn Sheet.has_free_run(self) -> Bool { @runs.size < @most_runs }

// Whether one more bike can go on that day, with everything else left alone.
fn Timetable.has_room(self, day: Int, road: Road) -> Bool {
  run = @run_on(day, road) else return @sheet(day).has_free_run()
  run.loads.size < @most_bikes
}

// Everything that's changed after this can be taken back with `go_back_to`.
pub fn Timetable.mark(self) -> Size { @journal.size }

pub fn Timetable.go_back_to(edit self, mark: Size) {
  while @journal.size > mark and @journal.pop() is some((load, ticket)) { @write(load, ticket) }
}

pub fn Timetable.remove(edit self, load: Size) { @set(load, none) }

fn Timetable.set(edit self, load: Size, ticket: Ticket?) {
  @journal.push((load, @tickets[load]))
  @write(load, ticket)
}

fn Timetable.write(edit self, load: Size, ticket: Ticket?) {
  if replace(edit @tickets[load], ticket) is some(was) { @unload(load, was.day, was.move.road) }
  if ticket is some(it) { @load(load, it.day, it.move.road) }
}

fn Timetable.load(edit self, load: Size, day: Int, road: Road) {
  edit runs = @sheets[day - @tomorrow].runs
  at = runs.find_where(run => run.road == road) else runs.size
  if at == runs.size { runs.push(Outing { road, is_booked: false, loads: [] }) }
  @score.count(1, runs[at], day)
  runs[at].loads.push(load)
}

fn Timetable.unload(edit self, load: Size, day: Int, road: Road) {
  edit runs = @sheets[day - @tomorrow].runs
  at = runs.find_where(run => run.road == road) else panic("each ticket is for a run")
  runs[at].loads.retain(other => other != load)
  @score.count(-1, runs[at], day)
  if runs[at].loads.is_empty() and not runs[at].is_booked { runs.remove(at) }
}

// Counts a load that joins the others on this run, or with a `sign` of -1, one that has left them.
fn Score.count(edit self, sign: Int, run: Outing, day: Int) {
  if run.is_booked {
    @booked_loads += sign
    return
  }

  @load_days += sign * day
  if run.loads.is_empty() {
    @runs_saved -= sign
    @run_days += sign * day
  }
}

// Puts a load on just that day. Returns false if that doesn't suit it, or there's no room.
pub fn Timetable.add_on(edit self, load: Size, move: Move, day: Int) -> Bool {
  if not (move.first <= day <= move.last and @has_room(day, move.road)) { return false }
  @set(load, Ticket { move, day })
  true
}

// The last day on which a booked run has room, or else another run, or else a new one can be made.
fn Timetable.best_day(self, move: Move) -> Int? {
  var shared: Int? = none, fresh: Int? = none
  for day in reverse move.first..=move.last {
    if @run_on(day, move.road) is some(run) {
      if run.loads.size >= @most_bikes { continue }
      if run.is_booked { return day }
      shared = shared else day
    } else if fresh is none and @sheet(day).has_free_run() {
      fresh = day
    }
  }

  if shared is none { fresh } else { shared }
}

// Whether a load got a day. If it didn't, the search may have found a day or a run to be stuck,
// which `openings` leaves out from then on. With `no_room`, it found nothing that `openings`
// doesn't know.
pub type Placing = placed | newly_stuck | no_room

// Finds a load a day, for which others may have to go on other days. If it finds none, every ticket
// is as it was.
pub fn Timetable.add(edit self, load: Size, move: Move) -> Placing {
  known = @stuck.size
  if not @squeeze_in(load, move, longest_shuffle) {
    return if @stuck.size > known { :newly_stuck } else { :no_room }
  }

  // Only a search that fails shows that what it tried is stuck.
  while @stuck.size > known { @stuck.swap_remove(copy @stuck.key_at(@stuck.size - 1)) }
  :placed
}

// Puts each of these loads on that day, if it suits them and others can make way.
pub fn Timetable.shift(edit self, loads: [Size], day: Int) {
  var shifted = List<(Size, Move)>()
  for load in loads {
    move = @tickets[load]?.move else continue
    if not (move.first <= day <= move.last) { continue }

    // For now it can go on no other day, so that it doesn't make way for the next.
    mark = @mark()
    @remove(load)
    if @add(load, Move { ..move, first: day, last: day }) is :placed {
      shifted.push((load, move))
    } else {
      @go_back_to(mark)
    }
  }

  for (load, move) in shifted { @set(load, Ticket { move, day }) }
  @stuck.clear()
}

// What was stuck may not be once other loads have gone. So this tries one more bike on each run,
// and on a road of its own on each day. That's far quicker than finding out by one exchange at a
// time.
pub fn Timetable.find_what_is_stuck(edit self) {
  @stuck.clear()
  for at, sheet in copy @sheets {
    roads = sheet.runs.map(run => run.road)
    depot = roads.first()?.from else continue
    for road in roads + [Road { from: depot, to: depot }] {
      mark = @mark()
      _ = @add(@tickets.size - 1, Move { road, first: @tomorrow + at, last: @tomorrow + at })
      @go_back_to(mark)
    }
  }
}

fn Timetable.squeeze_in(edit self, load: Size, move: Move, depth: Int) -> Bool {
  if @best_day(move) is some(day) { return @add_on(load, move, day) }
  if depth == 0 { return false }

  for day in reverse move.first..=move.last {
    // It counts as stuck until it has made way, so that the search doesn't come back to it.
    place: (Int, Road?) = (day, @run_on(day, move.road)?.road)
    if not @stuck.add(place) { continue }
    for others in @ways_to_make_room(day, move) {
      mark = @mark()
      moves = @take_off(others)
      @set(load, Ticket { move, day })
      if moves.all(((other, its_move)) => @squeeze_in(other, its_move, depth - 1)) {
        @stuck.swap_remove(place)
        return true
      }

      @go_back_to(mark)
    }
  }

  false
}

// Each way is the loads that would have to go on other days: one from the road's run if that's
// full, or else all of another run that isn't booked.
fn Timetable.ways_to_make_room(self, day: Int, move: Move) -> List<List<Size>> {
  if @run_on(day, move.road) is not some(full) {
    others = @sheet(day).runs.filter(run => not run.is_booked).map(run => run.loads)
    return others.sorted_by(loads => loads.size)
  }

  // A load that can go on no other days than the new one can would be no better off.
  loads = full.loads.filter(other => {
    @tickets[other] is some(it) and (it.move.first < move.first or it.move.last > move.last)
  })

  loads.map(other => [other])
}

// Removes these loads, and returns their moves with the most pressing first.
fn Timetable.take_off(edit self, loads: [Size]) -> List<(Size, Move)> {
  moves = loads.map(load => (load, @tickets[load]?.move else panic("each load has a ticket")))
  for load in loads { @remove(load) }
  moves.sorted_by(((load, move)) => (move.last, -move.first, load))
}

// Has the loads share runs, on the last days allowed.
pub fn Timetable.tidy(edit self) {
  loop {
    score = @score
    var by_road = Map<Road, List<Size>>()
    for run in @unbooked_runs() { by_road.get_or_insert(run.road, []).extend(run.loads) }
    for _, loads in by_road { @load_afresh(loads) }
    for run in reverse @unbooked_runs() { @load_afresh(run.loads) }
    if @score == score { return }
  }
}

fn Timetable.unbooked_runs(self) -> List<Outing> {
  @sheets.flat_map(sheet => sheet.runs.filter(run => not run.is_booked))
}

// Gives each of these loads its best day in turn, if that makes the timetable better.
fn Timetable.load_afresh(edit self, loads: [Size]) {
  (mark, score) = (@mark(), @score)
  is_done = @take_off(loads).all(((load, move)) => @squeeze_in(load, move, 0))
  if not (is_done and @score > score) { @go_back_to(mark) }
}

// The days on which the van may be able to take one more bike, if others make way. `open_days` may
// get a new run, but not on a road whose run is `full`, and `run_days` have a run that isn't.
// `booked_days` have a booked run with room as it is.
pub type Openings {
  open_days: List<Int> = [],
  full: Set<Run> = Set(),
  run_days: Map<Road, List<Int>> = Map(),
  booked_days: Map<Road, List<Int>> = Map(),
}

pub fn Timetable.openings(self) -> Openings {
  var found = Openings {}
  for at, sheet in @sheets {
    day = @tomorrow + at
    may_make_way = sheet.runs.any(run => not run.is_booked) and not @stuck.has((day, none))
    if sheet.has_free_run() or may_make_way { found.open_days.push(day) }
    for run in sheet.runs {
      is_full = run.loads.size >= @most_bikes
      if run.is_booked and not is_full { found.booked_days.get_or_insert(run.road, []).push(day) }
      if is_full and @stuck.has((day, run.road)) {
        found.full.add(run.road.on(day))
      } else {
        found.run_days.get_or_insert(run.road, []).push(day)
      }
    }
  }

  found
}

pub fn Openings.last_day_before(self, until: Int, road: Road) -> Int? {
  shared = days_before(@run_days.get(road) else [], until).last()
  fresh = days_before(@open_days, until).last_where(day => not @full.has(road.on(day)))
  later_of(shared, fresh)
}

pub fn Openings.last_booked_day_before(self, until: Int, road: Road) -> Int? {
  days_before(try @booked_days.get(road), until).last()
}

fn days_before(days: [Int], until: Int) -> [Int] {
  days[..days.partition_point(day => day < until)]
}

pub fn later_of(one: Int?, other: Int?) -> Int? {
  max(one else return other, other else return one)
}

// The day on which there would be room on this road if the load gave up its ticket.
pub fn Timetable.day_freed_by(self, load: Size, road: Road) -> Int? {
  Ticket { move, day } = try @tickets[load]
  run = try @run_on(day, move.road)
  if move.road == road or (run.loads.size == 1 and not run.is_booked) { day } else { none }
}
