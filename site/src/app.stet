// A register of rental bikes for one-way cycling tours. The rules are in rules/, the saved state is
// in office.stet, and each screen has a file in screens/.
import calls { CallError }
import ./office
import ./parts/layout { Layout }
import ./screens/backups
import ./screens/bikes
import ./screens/booking
import ./screens/booking_form
import ./screens/bookings
import ./screens/overview
import ./screens/timeline
import ./screens/tours
import ./screens/vans

// Every handler that makes a change asks the clock for the day, and doesn't trust what's on screen.
claim before office.save_change(_, day, _) {
  any office.dutch_today returned now { now == day }
}

// No handler saves the register in any other way, and only the Backups screen replaces all of it.
claim never uses office.replace_all except [backups.replace_with]

claim never uses Storage.set except [
  office.save_change,
  office.replace_all,
  office.undo,
  office.redo,
]

view NotFound(error: CallError) at else in Layout {
  <title>"Not found · One-Way Fleet"</title>
  <div class="empty"><h1>{error.message}</h1><a href="/">"Back to the map"</a></div>
}
