// Ann rides bike 1 from day 2, and its days in the workshop follow her return.
import json
import ../testing/examples { book, company, delft, diary, first_party, gouda, party }
import ./register { Register }

type Few = Int where 0 <= it <= 9

// A day may pass first. Then Ann's tour is made to end that many days after today.
data Edit { is_next_day: Bool, days_left: Few }

// After each edit, the bike goes in on the day after her tour. It's ready on the day that was
// `chosen`, or after the `days` that were ordered, whichever is later.
fn expect_edits_leave_no_trace(start: Register, from: Day, edits: [Edit], chosen: Day, days: Int) {
  var register = start, today = from
  for it in edits {
    if it.is_next_day and today < register.schedule.bookings[first_party].journey.last {
      today += 1
    }

    last = today + it.days_left
    edited =
      register.after(:save_booking(first_party, party(["Ann"], delft, gouda, 2, last)), today)
    register = json.decode<Register>(json.encode(edited))

    ready = max(chosen, last + 1 + days)
    expect diary(register, 1, last, ready) == "R" + "W".repeat(ready - last - 1) + "."
  }
}

test "a stay that was ordered during a tour doesn't depend on how that was edited earlier" (
  days_left: Few,
  more_days: Few,
  edits: [Edit; 6],
) {
  (last, days) = (3 + days_left, 1 + more_days)
  chosen = last + 1 + days
  register = company(1).after(book(["Ann"], delft, gouda, 2, last), 0)
  expect_edits_leave_no_trace(
    register.after(:send_to_workshop(1, chosen), 3),
    3,
    edits,
    chosen,
    days,
  )
}

test "nor does one that a late return has put after the tour" (
  days_left: Few,
  more_days: Few,
  edits: [Edit; 6],
) {
  // It's in from day 5, and the stay is extended on day 6.
  chosen = 7 + more_days
  register = company(1)
    .after(book(["Ann"], delft, gouda, 2, 4), 0)
    .after(:send_to_workshop(1, 7), 5)
    .after(:send_to_workshop(1, chosen), 6)
    .after(:correct_return(first_party, 6 + days_left, gouda), 6)
  expect_edits_leave_no_trace(register, 6, edits, chosen, chosen - 5)
}

test "nor does one that an earlier version saved, which is taken to be as it was ordered" (
  edits: [Edit; 6],
) {
  register =
    company(1).after(book(["Ann"], delft, gouda, 2, 8), 0).after(:send_to_workshop(1, 12), 4)
  older = json.encode(register).replace(`,"order":{"since":9,"back_on":12}`, "")
  expect not older.contains("order")
  expect_edits_leave_no_trace(json.decode<Register>(older), 4, edits, 12, 3)
}

test "a stay that grew by an early return keeps all its days if the party turns out to be late" {
  early = company(1)
    .after(book(["Ann"], delft, gouda, 2, 8), 0)
    .after(:send_to_workshop(1, 12), 4)
    .after(:save_booking(first_party, party(["Ann"], delft, gouda, 2, 5)), 4)
  expect diary(early, 1, 5, 15) == "RWWWWWW...."
  expect diary(early.after(:correct_return(first_party, 8, gouda), 7), 1, 5, 15) == "RRRRWWWWWW."
}

test "an order is saved as it always has been, also one that a late return has made" {
  sent = company(1).after(book(["Ann"], delft, gouda, 2, 4), 0).after(:send_to_workshop(1, 8), 5)
  expect json.encode(sent).contains(`"since":5,"back_on":8,"order":{"since":5,"back_on":8}`)

  late = sent.after(:correct_return(first_party, 9, gouda), 6)
  expect json.encode(late).contains(`"since":10,"back_on":13,"order":{"since":5,"back_on":8}`)
  expect json.decode<Register>(json.encode(late)) == late
}
