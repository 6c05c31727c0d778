// Tries a booking on the days round the one that was asked for, for a party that can be flexible.
import icons { Icon }
import ../office
import ../rules/booking { Booking }
import ../rules/impact
import ../rules/outlook
import ../rules/trips { BookingId, Day, Journey }
import ../words

const days_either_side = 3

// `without_bike` counts the party's riders who would have none, and the others who would lose
// theirs. `van_moves` is how many more there would be in the whole plan.
data Trial { key first: Day, without_bike: Int, van_moves: Int }

fn try_on(first: Day, known: BookingId?, booking: Booking) -> Trial? {
  last = try Day.of(first + booking.journey.last - booking.journey.first)
  moved = Booking { ..booking, journey: Journey { ..booking.journey, first, last } }
  :made(after) = office.preview(:save_booking(known, moved)) else return none

  today = office.today
  id = known else BookingId(office.register.next_id)
  own = outlook.without_bike(after.schedule, today).count(seat => seat.booking == id)
  others =
    impact.left_short(office.schedule, after.schedule, today).count(seat => seat.booking != id)
  Trial {
    first,
    without_bike: own + others,
    van_moves: outlook.van_moves(after.schedule, today) - outlook.van_moves(office.schedule, today),
  }
}

fn describe(trial: Trial) -> (Text, Literal) {
  if trial.without_bike > 0 { return ("{words.bikes(trial.without_bike)} short", "danger") }
  if trial.van_moves > 0 { return ("{trial.van_moves} more by van", "warning") }
  (if trial.van_moves == 0 { "No extra van" } else { "{-trial.van_moves} fewer by van" }, "success")
}

pub view NearbyDays(known: BookingId?, booking: Booking, on.choose: Day) {
  var is_open = false
  var trials: List<Trial> = []

  // Each day takes a whole plan, so they're drawn one at a time.
  task compare {
    run while @is_open
    restart on booking, office.register

    @trials.clear()
    asked = booking.journey.first
    for day in asked - days_either_side..=asked + days_either_side {
      await sleep(10ms)
      @trials.push(try_on(Day.of(day) else continue, known, booking) else continue)
    }
  }

  <div class="stack">
    <div>
      <button type="button" aria-expanded={@is_open} on.click={@is_open = not @is_open}>
        <Icon name={icons.calendar_search}/>"Compare nearby days"
      </button>
    </div>
    if @is_open {
      <div class="trials">
        for trial in @trials {
          (outcome, tone) = describe(trial)
          <button
            type="button"
            class="plain"
            aria-pressed={trial.first == booking.journey.first}
            on.click={on.choose(trial.first)}
          >
            <strong>{words.day(trial.first)}</strong>" "<small class={tone}>{outcome}</small>
          </button>
        }
      </div>
    }
  </div>
}
