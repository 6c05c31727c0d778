// Records that a party whose tour is over came back later, or to another depot.
import time
import ../parts/form_dialog { FormDialog, Request }
import ../parts/labels { DepotOptions }
import ../rules/booking { Booking }
import ../rules/trips { BookingId, DepotId }
import ../words

pub view LateReturn(id: BookingId, booking: Booking, on.close) {
  var last: time.Date? = words.date_of(booking.journey.last)
  var to = Int(booking.journey.to)

  live request: Request = match @last {
    some(date) => :change(
      :correct_return(id, date.day_number(), DepotId(@to)),
      "Corrected the return of {booking.party}.",
    )
    none => :missing("Choose the day that the bikes were handed in, or will be.")
  }

  <FormDialog
    title="Correct the return of {booking.party}"
    accept="Correct the record"
    request={@request}
    on.close={on.close()}
  >
    <p>"Its riders keep their bikes. Van trips that those couldn't have made are struck out."</p>
    <div class="pair">
      <label>"Last day" <input type="date" value={edit @last}/></label>
      <label>"Drop-off" <select value={edit @to}><DepotOptions/></select></label>
    </div>
  </FormDialog>
}
