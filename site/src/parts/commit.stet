// Makes a change for the person, and asks first if that would leave a rider without a bike.
import locale
import widgets/dialog
import widgets/toasts
import ../office
import ../rules/change { Change, Refusal }
import ../rules/impact
import ../rules/schedule { Schedule }
import ../words

pub type Verdict = made | called_off | refused(Refusal)

pub fn Verdict.problem(self) -> Text? {
  if self is :refused(refusal) { refusal.message } else { none }
}

// `news` is shown once the change is made.
pub fn commit(change: Change, news: Str) -> Verdict {
  office.catch_up()
  after = match office.preview(change) {
    :made(register) => register
    :refused(refusal) => return :refused(refusal)
  }

  if not await is_wanted(after.schedule) { return :called_off }
  if office.make(change, after) is some(refusal) { return :refused(refusal) }
  toasts.show(news, kind: :success)
  :made
}

// The same, for a button that has no form to show a refusal in.
pub action apply(change: Change, news: Text) {
  skip if running

  verdict = await commit(change, news)
  if verdict.problem() is some(problem) { toasts.show(problem, kind: :error) }
}

fn is_wanted(after: Schedule) -> Bool {
  losers = impact.effects(office.schedule, after, office.today)
    .filter(effect => effect.outcome() is :loses_bike)
    .map(effect => words.rider(effect.seat))

  if losers.is_empty() { return true }
  await dialog.confirm(
    "Leave {words.riders(losers.size)} without a bike?",
    detail: "No other bike that fits can be spared for {locale.list(losers)}.",
    accept: "Go ahead",
    decline: "Go back",
    is_destructive: true,
  )
}
