# Reviews

## 9 January 2027, of commit 75d1481

I read the rules and the screens, and tried the page through page tests that aren't committed: an
edit that's made and taken back, a wrong clock, two tabs, full storage, Undo, Back with a dialog
open, a round trip, odd names, and the gaps that README.md names. On the rules alone, I played some
4,000 random seasons with up to 8 depots and 55 bikes, searched a million small plans, and set
tight limits on 360 bikes and some 2,700 riders. Nothing panicked or was slow, and no proved rule
broke.

There are three bugs, each seen on the page. Dates are in March 2027, and every depot cleans for a
day. Unless it says otherwise, bikes are City 53 cm, and riders are 170 cm and on city bikes.

### Bugs

**1. A rider who had a bike loses it, because his place in the van goes to one who had none.**

It's the 1st, and the depots are Delft, Gouda, Breda and Zwolle. Add #1 and #2 in Delft, #3 and #4
in Gouda, #5 and #6 in Breda, and #7, a City 57 cm, in Breda. Limit the van to 2 bikes on a run and
1 run a day. Book these parties in order, and then change #3 to an E-bike.

| Party | Tour | Before the change |
|-|-|-|
| Ann and Al | Zwolle to Breda, 3 to 4 | #4 and #3 |
| Bob, 180 cm | Zwolle to Gouda, 3 to 8 | flagged |
| Cy and Cas | Gouda to Gouda, 4 to 7 | #2 and #1 |
| Dee | Delft to Breda, 2 to 2 | flagged |

- *Right:* the run from Breda to Zwolle on the 2nd brings #5 and #6 for Ann and Al, and Bob stays
  flagged. README.md says that "those who had a bike come first". If Bob isn't booked, the page
  makes just that plan.
- *Seen:* it asks "Leave 1 rider without a bike? No other bike that fits can be spared for Al".
  After a yes, that run carries #6 for Ann and #7 for Bob. Al is flagged, and #5 stands idle in
  Breda.

This is rare. One of the random seasons met it too, on canceling a booking.

**2. Changing a party's last day, and changing it back, makes its bike's workshop stay longer.**

There's one bike, in Delft. Ann rides it to Gouda on 2 to 8, and Bob is to ride it back on 13 to 16.
On the 4th, send it to the workshop, ready again on the 12th. Edit Ann's booking from 7 days to 14,
agree to the question about Bob, and save. Then edit it back to 7.

- *Right:* the bike is ready on the 12th, and Bob has it again. README.md says that a bike that's
  back sooner "is still ready on the day that the office chose".
- *Seen:* it's in the workshop for ten days instead of three, and is ready on the 19th. Bob stays
  flagged, and the second edit says nothing about it.

The other order goes wrong too. From 7 days to 4 and back to 7, it's ready on the 15th.

**3. A bike that was added under a wrong date is called retired, and serves nobody.**

There's one bike, in Delft. Ann and Bob each ride from Delft to Gouda on 5 to 8, and Bob is flagged.
On the 1st, with the device's clock on 1 April, add #2 in Delft. Put the clock right, and choose
"The clock is right…" and "Yes, go by this date".

- *Right:* #2 is ready in Delft, and Bob has it. It's in the fleet, and nobody retired it.
- *Seen:* the Bikes screen says "Retired", and Bob's flag says "No City 53 cm can be spared". "It's
  somewhere else…" answers "Bike #2 is retired. Put it back in service first.", but the bike's menu
  has no such item.

Likewise, a bike that was retired and put back under the wrong date is retired again, and reads
"Retired" above "Out of the workshop on Fri 2 Apr".

### For the owner to decide

These look deliberate, or README.md allows them. I tried each, and each could hurt a rider.

- **A bike that's out can't be changed, and is still promised under its wrong size.** The ticket
  makes no such exception. Say Ann has #1 until the 4th, the depot cleans overnight, and Bob takes
  it on the 5th. The change is refused on the 3rd and the 4th. On the 5th it's too late for the van
  to bring the spare, so Bob has no bike.
- **Correcting a wrong date can undo a change of frame, with no notice.** #1 is changed to 57 cm
  while the clock says the 20th. It's really the 3rd, and Ann has it. Once the date is corrected,
  it's a 53 cm again, and is promised to the next rider of 170 cm.
- **Some true swaps can't be recorded.** With no spare bike, two riders who left yesterday on each
  other's bikes can't be put right, though they end in different towns. Nor can a rider who left on
  a bike whose frame was only corrected the day after.
- **"Didn't go" blocks a late return.** If the office marks the run before it hears that the party
  is still out, the return is refused. After a reload, Undo can't help.
- **The plan can flag riders whom the van could serve.** With one run a day, a party of three gets
  one bike from nearby Gouda, while three stand idle in Assen.
- **A form overwrites another tab's change.** "Change type or frame…" is open on #1, and another tab
  makes it an E-bike. Choosing only a new frame then makes it a City bike again, with no warning.

## 9 January 2027, second review, of commit 555611d

The code is the same as in the review above, so I looked where that didn't. I drove the released
page in Chromium, and tried double clicks, dates typed a key at a time, odd heights and addresses,
the searches, the depot form, the print styles, a long Undo, and backups that were cut short,
doubled, empty or restored over other work. I also took back 40 bikes on a tour's first day.

With 360 bikes and 3,000 riders, a change took under two seconds, also with tight limits, a booking
nearly five years ahead or six earlier seasons. With every bike of one model it took up to 12. On
four registers of 3,000 riders and no limits, a separate solver served no more riders than the
page's first plan did, and moved no fewer bikes where everyone was served. Nothing panicked, and no
proved rule broke.

There are four bugs, each seen on the page, and the last two are small. Dates, depots, bikes and
riders are as in the review above, and bookings are made on the 1st unless it says otherwise.

### Bugs

**1. A late return cuts a workshop stay short if it had been extended, and the bike is promised too
soon.**

There's one bike, in Delft. Ann rides it to Gouda on 2 to 4, and Bob is to ride it back on 14 to 16.
On the 5th, send it to the workshop, ready again on the 8th. On the 8th, send it again, ready on the
11th. On the 9th, correct Ann's return to the 9th.

- *Right:* the six days from 5 to 10 move to 10 to 15. The bike is ready on the 16th, and the page
  asks before Bob is flagged. README.md says that "a stay that moves keeps its number of days". If
  the 11th is chosen at once, the page does just that.
- *Seen:* the stay has three days, and the Bikes screen says "Out of the workshop on Sat 13 Mar".
  Nothing is asked, and Bob is still promised the bike for the 14th.

**2. The cancel dialog says that a rider needs a van, when the bike is at their depot already.**

There's one bike, in Delft. Ann is to ride from Gouda to Delft on 3 to 4, so the van takes it to
Gouda on the 2nd. Cancel her on the 2nd. On the 8th, book Cy on 10 to 16 and Dee on 20 to 26, both
from Gouda to Gouda. Then choose "Cancel booking…" for Cy.

- *Right:* Dee keeps #1 and needs no van, since it has been in Gouda since the 2nd.
- *Seen:* Dee has the warning "Needs a van for #1", with "By van from Delft, Tue 2 Mar". After the
  cancellation, Bookings warns "1 by van" for her, while the Van screen says "No bike needs moving".

**3. Undo stops after 50 changes.**

On the Bikes screen, add one bike 53 times, on one day and with no reload. Press Ctrl+Z 60 times.

- *Right:* no bike is left. README.md says that Undo goes "back to the start of the day or the last
  reload".
- *Seen:* three bikes are left, and Undo is disabled. It's also disabled by any change in another
  tab. Neither README.md nor the page gives these limits.

**4. The Bikes screen's search doesn't find a number as the page writes it.**

In the sample, search the bikes for `#101`.

- *Right:* it finds the row that reads "#101", which is how every screen names that bike.
- *Seen:* it finds nothing. `101` does find it.

### For the owner to decide

I tried each of these. README.md allows the first five.

- **A bike that breaks on its first morning can't be sent in.** Ann is to leave today on #1, until
  the 8th, and there's no spare to swap her to. The workshop form says "It finishes its trip first",
  and refuses any day before the 10th. So #1 stays "On tour with Ann", and the next rider in Gouda
  counts on it.
- **A mix-up that the van's driver finds can't be recorded.** Ann left Delft on the 2nd with #2, but
  the record says #1. On the 5th the driver comes for #2, and finds #1. The swap doesn't offer #2,
  before or after "Didn't go", and #1 can't be put in Delft. The page then calls #2 ready in Delft
  while Ann is riding it. This is one more of the swaps in the review above.
- **Shortening a tour can cost a party its bike.** With no limits, Ann has the only bike on 5 to 11.
  Bob books later, for 4 to 10, and is flagged. Cutting Ann's tour to six days would leave her with
  no bike. The page asks first, but has no way to save the shorter tour and let her keep it.
- **A clock that's a few days slow can change a started tour's bike, with no warning.** The last
  change was on the 1st, and Ann left on #1 on the 5th. On the 6th, with the clock on the 2nd, add
  #2 and send #1 to the workshop until the 20th. Once the clock is right, the record has Ann on #2.
- **A full register has no way out.** At README.md's size, the eighth season couldn't be saved. The
  page says so, but finished tours can't be removed, so all that's left is to start empty.
- **A double click on a run's "Book" books it and releases it again.** On "Release", it leaves the
  run booked. Both messages show. The other buttons that I tried acted once.
