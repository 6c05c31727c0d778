// Makes a change for the person. It asks first if that would take back a bike that may have left,
// take one off a run that's being moved, or leave a rider without one.
import locale
import widgets/dialog
import widgets/toasts
import ../office
import ../rules/bike { BikeNumber }
import ../rules/change { Change, Refusal }
import ../rules/impact
import ../rules/outlook
import ../rules/schedule { Schedule }
import ../rules/trips { Day, Seat }
import ../words

pub type Verdict = made | called_off | refused(Refusal)

pub fn Verdict.problem(self) -> Text? {
  if self is :refused(refusal) { words.refusal(refusal) } else { none }
}

// `news` is shown once the change is made.
pub fn commit(change: Change, news: Str) -> Verdict {
  office.catch_up()
  after = match office.preview(change) {
    :made(register) => register
    :refused(refusal) => return :refused(refusal)
  }

  if not await may_go_ahead(change, after.schedule) { return :called_off }
  if office.make(change, after) is some(refusal) { return :refused(refusal) }
  toasts.show(news, kind: :success)
  :made
}

// The same, for a button that has no form to show a refusal in.
pub action apply(change: Change, news: Text) {
  skip if running

  verdict = await commit(change, news)
  if verdict.problem() is some(problem) { toasts.show(problem, kind: :error) }
}

fn may_go_ahead(change: Change, after: Schedule) -> Bool {
  taken = impact.taken_back(office.schedule, after, office.today)
  losers = impact.left_short(office.schedule, after, office.today)

  // To choose a swap is already to say which bike the rider has.
  if change is :swap_bike(_, _) { return await may_leave_short(losers) }
  if change is :move_run(run, day) {
    left = impact.left_behind(office.schedule, after, run, day)
    if not await may_leave_behind(left, day) { return false }
  }

  riders = taken.filter_map(number => impact.rider_of(office.schedule, number, office.today))
  if not change.is_correction() {
    return await may_take_back(taken, riders) and await may_leave_short(losers)
  }

  // The first question says which of these would have no bike, so the second leaves them out.
  await may_give_up(riders, after)
    and await may_leave_short(losers.filter(it => not riders.has(it)))
}

fn may_give_up(riders: [Seat], after: Schedule) -> Bool {
  if riders.is_empty() { return true }
  rides = outlook.rides(after)
  outcomes = riders.map(seat => {
    instead = if rides.get(seat) is some(ride) {
      "gets {words.bike(ride.bike)}"
    } else {
      "has no bike"
    }

    "{words.rider(seat)} gives up {words.bike(office.rides[seat].bike)}, and {instead}."
  })

  await dialog.confirm(
    "Take back {words.bikes(riders.size)} from a tour that starts today?",
    detail: "A bike has to be at the pick-up, and clean. {outcomes.join(" ")}",
    accept: "Go ahead",
    decline: "Go back",
    is_destructive: true,
  )
}

fn may_take_back(taken: [BikeNumber], riders: [Seat]) -> Bool {
  bikes = taken.map(words.bike)
  if bikes.is_empty() { return true }
  (question, leaving) = if bikes.size == 1 {
    ("Is", "is to leave on it")
  } else {
    ("Are", "are to leave on them")
  }

  await dialog.confirm(
    "{question} {locale.list(bikes)} still at the depot?",
    detail: "{locale.list(riders.map(words.rider))} {leaving} today. The change takes back {words.bikes(bikes.size)}, which other riders may then get.",
    accept: "Yes, go ahead",
    decline: "Go back",
    is_destructive: true,
  )
}

fn may_leave_behind(left: [BikeNumber], day: Day) -> Bool {
  if left.is_empty() { return true }
  await dialog.confirm(
    "Move the run without {words.bikes(left.size)}?",
    detail: "{locale.list(left.map(words.bike))} won't follow it to {words.day(day)}, and will be planned afresh.",
    accept: "Go ahead",
    decline: "Go back",
  )
}

fn may_leave_short(seats: [Seat]) -> Bool {
  losers = seats.map(words.rider)
  if losers.is_empty() { return true }
  await dialog.confirm(
    "Leave {words.riders(losers.size)} without a bike?",
    detail: "No other bike that fits can be spared for {locale.list(losers)}.",
    accept: "Go ahead",
    decline: "Go back",
    is_destructive: true,
  )
}
