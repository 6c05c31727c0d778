// Makes a change for the person. It first puts the questions that rules/questions.stet has for it.
import locale
import widgets/dialog
import widgets/toasts
import ../office
import ../rules/bike { BikeNumber }
import ../rules/change { Change, Refusal }
import ../rules/impact { Handout }
import ../rules/outlook
import ../rules/questions { Question }
import ../rules/schedule { Schedule }
import ../rules/trips { Day, Seat }
import ../words

pub type Verdict = made | called_off | refused(Refusal)

pub fn Verdict.problem(self) -> Text? {
  if self is :refused(refusal) { words.refusal(refusal) } else { none }
}

// `news` is shown once the change is made.
pub fn commit(change: Change, news: Str) -> Verdict {
  office.catch_up()
  after = match office.preview(change) {
    :made(register) => register
    :refused(refusal) => return :refused(refusal)
  }

  for question in questions.about(change, office.schedule, after.schedule, office.today) {
    if not await ask(question, after.schedule) { return :called_off }
  }

  if office.make(change, after) is some(refusal) { return :refused(refusal) }
  toasts.show(news, kind: :success)
  :made
}

// The same, for a button that has no form to show a refusal in.
pub action apply(change: Change, news: Text) {
  skip if running

  verdict = await commit(change, news)
  if verdict.problem() is some(problem) { toasts.show(problem, kind: :error) }
}

// Returns whether the person goes ahead. `after` is the plan that the change would make.
fn ask(question: Question, after: Schedule) -> Bool {
  match question {
    :leave_behind(bikes, day) => await may_leave_behind(bikes, day)
    :give_up(taken) => await may_give_up(taken, after)
    :still_at_depot(taken) => await is_still_at_depot(taken)
    :leave_short(losers) => await may_leave_short(losers)
  }
}

fn may_leave_behind(left: [BikeNumber], day: Day) -> Bool {
  await dialog.confirm(
    "Move the run without {words.bikes(left.size)}?",
    detail: "{locale.list(left.map(words.bike))} won't follow it to {words.day(day)}, and will be planned afresh.",
    accept: "Go ahead",
    decline: "Go back",
  )
}

fn may_give_up(taken: [Handout], after: Schedule) -> Bool {
  rides = outlook.rides(after)
  outcomes = taken.map(it => {
    instead = if rides.get(it.seat) is some(ride) {
      "gets {words.bike(ride.bike)}"
    } else {
      "has no bike"
    }

    "{words.rider(it.seat)} gives up {words.bike(it.bike)}, and {instead}."
  })

  await dialog.confirm(
    "Take back {words.bikes(taken.size)} from a tour that starts today?",
    detail: "A bike has to be at the pick-up, and clean. {outcomes.join(" ")}",
    accept: "Go ahead",
    decline: "Go back",
    is_destructive: true,
  )
}

fn is_still_at_depot(taken: [Handout]) -> Bool {
  bikes = locale.list(taken.map(it => words.bike(it.bike)))
  riders = locale.list(taken.map(it => words.rider(it.seat)))
  (question, leaving) = if taken.size == 1 {
    ("Is", "is to leave on it")
  } else {
    ("Are", "are to leave on them")
  }

  await dialog.confirm(
    "{question} {bikes} still at the depot?",
    detail: "{riders} {leaving} today. The change takes back {words.bikes(taken.size)}, which other riders may then get.",
    accept: "Yes, go ahead",
    decline: "Go back",
    is_destructive: true,
  )
}

fn may_leave_short(losers: [Seat]) -> Bool {
  await dialog.confirm(
    "Leave {words.riders(losers.size)} without a bike?",
    detail: "No other bike that fits can be spared for {locale.list(losers.map(words.rider))}.",
    accept: "Go ahead",
    decline: "Go back",
    is_destructive: true,
  )
}
