// Plays a season of changes, and keeps a record of them for a test to check.
import json
import ../rules/change { Change }
import ../rules/register { Register }
import ../rules/trips { Day }

// A change that was made, with the register on either side of it.
pub data Turn { before: Register, after: Register, change: Change, today: Day }

pub data Refused { register: Register, change: Change, today: Day }

// `register` and `today` are as the season ends.
pub data Season {
  register: Register,
  today: Day = 0,
  turns: List<Turn> = [],
  refusals: List<Refused> = [],
}

// Starts on day 0, and calls `draw` that many times. Each call may change the date, and may return
// a change to try.
pub fn play(start: Register, draws: Int, draw: fn(Register, edit Day) -> Change?) -> Season {
  var season = Season { register: start }
  for _ in 0..draws {
    change = draw(season.register, edit season.today) else continue
    (before, today) = (copy season.register, season.today)
    after = before.after(change, today) catch _ {
      season.refusals.push(Refused { register: before, change, today })
      continue
    }

    season.turns.push(Turn { before, after, change, today })
    season.register = after
  }

  expect json.try_decode<Register>(json.encode(season.register)) == season.register
  expect season.register.is_complete()
  season
}
