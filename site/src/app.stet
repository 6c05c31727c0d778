// A register of rental bikes for one-way cycling tours. The rules are in rules/, the saved state is
// in office.stet, and each screen has a file in screens/.
import calls { CallError }
import ./parts/layout { Layout }
import ./screens/backups
import ./screens/bikes
import ./screens/booking
import ./screens/booking_form
import ./screens/bookings
import ./screens/overview
import ./screens/timeline
import ./screens/tours
import ./screens/vans

view NotFound(error: CallError) at else in Layout {
  <title>"Not found · One-Way Fleet"</title>
  <div class="empty"><h1>{error.message}</h1><a href="/">"Back to the map"</a></div>
}
