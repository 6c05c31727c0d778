# Reviews

## 9 January 2027, of commit 75d1481

I read the rules and the screens, and tried the page through page tests that aren't committed: an
edit that's made and taken back, a wrong clock, two tabs, full storage, Undo, Back with a dialog
open, a round trip, odd names, and the gaps that README.md names. On the rules alone, I played some
4,000 random seasons with up to 8 depots and 55 bikes, searched a million small plans, and set
tight limits on 360 bikes and some 2,700 riders. Nothing panicked or was slow, and no proved rule
broke.

There are three bugs, each seen on the page. Dates are in March 2027, and every depot cleans for a
day. Unless it says otherwise, bikes are City 53 cm, and riders are 170 cm and on city bikes.

### Bugs

**1. A rider who had a bike loses it, because his place in the van goes to one who had none.**

It's the 1st, and the depots are Delft, Gouda, Breda and Zwolle. Add #1 and #2 in Delft, #3 and #4
in Gouda, #5 and #6 in Breda, and #7, a City 57 cm, in Breda. Limit the van to 2 bikes on a run and
1 run a day. Book these parties in order, and then change #3 to an E-bike.

| Party | Tour | Before the change |
|-|-|-|
| Ann and Al | Zwolle to Breda, 3 to 4 | #4 and #3 |
| Bob, 180 cm | Zwolle to Gouda, 3 to 8 | flagged |
| Cy and Cas | Gouda to Gouda, 4 to 7 | #2 and #1 |
| Dee | Delft to Breda, 2 to 2 | flagged |

- *Right:* the run from Breda to Zwolle on the 2nd brings #5 and #6 for Ann and Al, and Bob stays
  flagged. README.md says that "those who had a bike come first". If Bob isn't booked, the page
  makes just that plan.
- *Seen:* it asks "Leave 1 rider without a bike? No other bike that fits can be spared for Al".
  After a yes, that run carries #6 for Ann and #7 for Bob. Al is flagged, and #5 stands idle in
  Breda.

This is rare. One of the random seasons met it too, on canceling a booking.

**2. Changing a party's last day, and changing it back, makes its bike's workshop stay longer.**

There's one bike, in Delft. Ann rides it to Gouda on 2 to 8, and Bob is to ride it back on 13 to 16.
On the 4th, send it to the workshop, ready again on the 12th. Edit Ann's booking from 7 days to 14,
agree to the question about Bob, and save. Then edit it back to 7.

- *Right:* the bike is ready on the 12th, and Bob has it again. README.md says that a bike that's
  back sooner "is still ready on the day that the office chose".
- *Seen:* it's in the workshop for ten days instead of three, and is ready on the 19th. Bob stays
  flagged, and the second edit says nothing about it.

The other order goes wrong too. From 7 days to 4 and back to 7, it's ready on the 15th.

**3. A bike that was added under a wrong date is called retired, and serves nobody.**

There's one bike, in Delft. Ann and Bob each ride from Delft to Gouda on 5 to 8, and Bob is flagged.
On the 1st, with the device's clock on 1 April, add #2 in Delft. Put the clock right, and choose
"The clock is right…" and "Yes, go by this date".

- *Right:* #2 is ready in Delft, and Bob has it. It's in the fleet, and nobody retired it.
- *Seen:* the Bikes screen says "Retired", and Bob's flag says "No City 53 cm can be spared". "It's
  somewhere else…" answers "Bike #2 is retired. Put it back in service first.", but the bike's menu
  has no such item.

Likewise, a bike that was retired and put back under the wrong date is retired again, and reads
"Retired" above "Out of the workshop on Fri 2 Apr".

### For the owner to decide

These look deliberate, or README.md allows them. I tried each, and each could hurt a rider.

- **A bike that's out can't be changed, and is still promised under its wrong size.** The ticket
  makes no such exception. Say Ann has #1 until the 4th, the depot cleans overnight, and Bob takes
  it on the 5th. The change is refused on the 3rd and the 4th. On the 5th it's too late for the van
  to bring the spare, so Bob has no bike.
- **Correcting a wrong date can undo a change of frame, with no notice.** #1 is changed to 57 cm
  while the clock says the 20th. It's really the 3rd, and Ann has it. Once the date is corrected,
  it's a 53 cm again, and is promised to the next rider of 170 cm.
- **Some true swaps can't be recorded.** With no spare bike, two riders who left yesterday on each
  other's bikes can't be put right, though they end in different towns. Nor can a rider who left on
  a bike whose frame was only corrected the day after.
- **"Didn't go" blocks a late return.** If the office marks the run before it hears that the party
  is still out, the return is refused. After a reload, Undo can't help.
- **The plan can flag riders whom the van could serve.** With one run a day, a party of three gets
  one bike from nearby Gouda, while three stand idle in Assen.
- **A form overwrites another tab's change.** "Change type or frame…" is open on #1, and another tab
  makes it an E-bike. Choosing only a new frame then makes it a City bike again, with no warning.
