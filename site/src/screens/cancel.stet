// Before a booking is canceled, this shows who was counting on its bikes.
import router
import widgets/dialog
import widgets/toasts
import ../office
import ../parts/effects { Effects }
import ../rules/booking { Booking }
import ../rules/change { Refusal }
import ../rules/impact
import ../rules/register { Register }
import ../rules/trips { BookingId }
import ../words

pub view CancelDialog(id: BookingId, booking: Booking, on.close) {
  live preview = office.preview(:cancel(id))

  fn cancel() {
    party = copy booking.party
    problem: Refusal? = match copy @preview {
      :made(after) => office.make(:cancel(id), after)
      :refused(refusal) => refusal
    }

    if problem is some(refusal) {
      toasts.show(words.refusal(refusal), kind: :error)

      // The dialog stays open if it has new consequences to show.
      if refusal is not :outdated { on.close() }
      return
    }

    toasts.show("Canceled the booking for {party}.")
    router.replace("/bookings")
  }

  <dialog.Dialog class="wide" aria-label="Cancel booking" on.close={on.close()}>
    <div class="stack">
      <h2 tabindex="-1" autofocus>"Cancel the booking for {booking.party}?"</h2>
      if booking.journey.has_started(office.today) {
        <p class="alert warning">
          "They're due today. Only cancel if the bikes are still at the depot."
        </p>
      }
      match @preview {
        :made(after) => <Consequences id={id} booking={booking} after={after}/>
        :refused(refusal) => <p class="alert danger">{words.refusal(refusal)}</p>
      }
      <footer class="row">
        <button class="end" on.click={on.close()}>"Keep booking"</button>
        <button class="danger" on.click={cancel()}>"Cancel booking"</button>
      </footer>
    </div>
  </dialog.Dialog>
}

view Consequences(id: BookingId, booking: Booking, after: Register) {
  live fallout = impact.fallout(office.schedule, after.schedule, id, office.today)
  live waiting = @fallout.next.size.with_noun("rider is", "riders are")

  if @fallout.next.is_empty() {
    <p>"No later rider is counting on these bikes."</p>
  } else {
    <p>
      <strong>"{@waiting} counting on these bikes"</strong>
      " reaching {words.depot(booking.journey.to)} on {words.day(booking.journey.last)}. This is what they'd get instead."
    </p>
    <Effects effects={@fallout.next} plan={after.schedule} aria-label="Next riders"/>
  }
  if not @fallout.later.is_empty() {
    <h3>"Further down the chain"</h3>
    <Effects effects={@fallout.later} plan={after.schedule} aria-label="Later riders"/>
  }
  if not @fallout.others.is_empty() {
    <h3>"Others who are affected"</h3>
    <Effects effects={@fallout.others} plan={after.schedule} aria-label="Other riders"/>
  }
}
