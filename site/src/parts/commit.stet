// Makes a change for the person. It asks first if that would take back a bike that may have left,
// or leave a rider without one.
import locale
import widgets/dialog
import widgets/toasts
import ../office
import ../rules/change { Change, Refusal }
import ../rules/impact
import ../rules/schedule { Schedule }
import ../words

pub type Verdict = made | called_off | refused(Refusal)

pub fn Verdict.problem(self) -> Text? {
  if self is :refused(refusal) { words.refusal(refusal) } else { none }
}

// `news` is shown once the change is made.
pub fn commit(change: Change, news: Str) -> Verdict {
  office.catch_up()
  after = match office.preview(change) {
    :made(register) => register
    :refused(refusal) => return :refused(refusal)
  }

  // To choose a swap is already to say which bike the rider has.
  if change is not :swap_bike(_, _) and not await may_take_back(after.schedule) {
    return :called_off
  }

  if not await may_leave_short(after.schedule) { return :called_off }
  if office.make(change, after) is some(refusal) { return :refused(refusal) }
  toasts.show(news, kind: :success)
  :made
}

// The same, for a button that has no form to show a refusal in.
pub action apply(change: Change, news: Text) {
  skip if running

  verdict = await commit(change, news)
  if verdict.problem() is some(problem) { toasts.show(problem, kind: :error) }
}

fn may_take_back(after: Schedule) -> Bool {
  bikes = impact.taken_back(office.schedule, after, office.today).map(words.bike)
  if bikes.is_empty() { return true }
  await dialog.confirm(
    "{if bikes.size == 1 { "Is" } else { "Are" }} {locale.list(bikes)} still at the depot?",
    detail: "This tour starts today. The change takes back {words.bikes(bikes.size)}, which other riders may then get.",
    accept: "Yes, go ahead",
    decline: "Go back",
    is_destructive: true,
  )
}

fn may_leave_short(after: Schedule) -> Bool {
  losers = impact.left_short(office.schedule, after, office.today).map(words.rider)
  if losers.is_empty() { return true }
  await dialog.confirm(
    "Leave {words.riders(losers.size)} without a bike?",
    detail: "No other bike that fits can be spared for {locale.list(losers)}.",
    accept: "Go ahead",
    decline: "Go back",
    is_destructive: true,
  )
}
