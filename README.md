# One-Way Tour Bike Fleet

This page is a register for a Dutch cycling company whose guests pick up bikes in one town and leave
them in another. The office records depots, tours, bikes and parties of riders. The page chains the
bookings, so that the bikes one party leaves serve the next, and lists van runs for the rest. It has
no server, and keeps everything in the browser.

It's written in Stet, whose pages are experimental, and it has been tried only in Chromium. To start
it, run the first of these commands in this folder, and open the address.

    stet run --watch    # serves it at http://127.0.0.1:8080
    stet test           # runs the tests
    stet prove          # proves the claims
    stet release        # writes the site to site/dist, for a host that answers any path with index.html

## An example

A first visit opens on a sample company. This example starts a new one, and works on any day. Leave
each field as it is unless a step names it.

1. Open **Backups**, with the icon beside Undo and Redo, and choose **Start empty**.
2. On **Tours**, add a depot in Delft, and then one in Gouda. Add a tour named "Cheese Trail". It
   goes from Delft to Gouda in 7 days.
3. On **Bikes**, choose **Add bikes** and **Add to the fleet**. Bike #1, a Trekking 53 cm, is now
   ready in Delft.
4. On **Bookings**, make a new booking for the party "Ann", whose rider is 170 cm tall. It starts a
   week from today, and the form shows that it gets #1, "In stock at the depot". Save it.
5. Make another for "Bob", whose rider is also 170 cm tall. Set its first day to three weeks from
   today, its pick-up to Gouda and its drop-off to Delft. It gets #1 too, "Left by Ann". Save it.
   The two bookings are now chained, and **Van** says that no bike needs moving.
6. Open Ann's booking, and choose **Cancel booking…**. The page says that 1 rider is counting on
   these bikes, and marks Bob's rider "Needs a van for #1". Choose **Cancel booking**.
7. **Van** now lists a run from Delft to Gouda with #1, in 20 days, which is the day before Bob
   leaves.

## The screens

- **Map** shows where every bike is on any day, and flags the riders who have none. Press Play to
  watch the days go by.
- **Timeline** has a row for each bike. Point at a party to see who gets its bikes later.
- **Bookings** shows, as you type, which bike each rider would get and how it would reach them, and
  it can compare nearby days. A booking's own screen is where you edit or cancel it, swap a bike or
  correct its return.
- **Van** lists the runs by day, with what to load and for whom, and can be printed. It's where you
  set the van's limits, book, move or release a run, and say that one didn't go.
- **Bikes** says where each bike is today and where it ends up. It's where you add, repair and
  retire bikes, change one's type or frame, and say that one is somewhere else.
- **Tours** has the tours and the depots, with each depot's cleaning time.
- **Backups** downloads the register, restores a copy, or starts afresh.

## What's proved, checked and tested

Each rule below is marked with how sure it is.

- **Proved** means that the prover has shown it for every input to the code in site/src/rules,
  through which every change goes. That covers the heart of the page: every bike fits its rider, is
  clean and at their depot, is in one place each day, and stays with a tour that has started.
- **Checked** means that the page tests it as it runs, and refuses a change or a file that breaks
  it. That covers the van's limits, and whatever is read from the browser or a backup.
- A rule with no mark is **only tested**. That includes how good the plan is, which changes are
  accepted, the days of van runs, saving, two tabs at once, and everything that the page draws. The
  proofs would also hold for a planner that gave nobody a bike, or a page that refused every change.

The proofs have three gaps.

- They take the record at its word. It's only tested that a depot's cleaning time, a new bike's
  type, frame, depot and first day, and the corrections of its place are what the office entered.
- They don't cover what changes when the office says that a date was wrong, except that every bike
  is then in the fleet.
- Undo, Redo and the Backups screen put back a whole register, so what's proved to be kept through a
  change needn't be kept through those. The compiler checks that nothing else saves the register
  without going through the rules.

Besides their examples, the tests play random seasons of changes, with and without van limits. They
compare each result with slow models, which follow every bike a day at a time and try every idle
bike on every day. The plan with no limits is also compared with trying every plan, for three bikes
and six riders.

## The rules

### Bikes and riders

- There are seven frame sizes, for riders of 120 to 215 cm. Each height has just one size, so a
  rider is never put on the next size or on another type.
- **Proved:** Every assigned bike is of the type that its rider asked for, and their height is in
  its frame's range. That goes by the type and frame that it has on their first day. No rider has
  two bikes.
- **Checked:** A rider whose tour isn't over also fits their bike as it is now. It's proved that no
  plan that breaks this passes the check.
- **Proved:** A bike's ride has just the dates and depots of its booking. Every trip, by rider or by
  van, leaves from where the one before it ended, or from where a correction has since put the bike.
- **Proved:** A bike is in one place each day, from when it joins the fleet, unless it's retired.
  Its trips never share a day, and between them it's at the depot where it was left or has since
  been put. It's never called ready while it's being cleaned or is out of service.
- A depot cleans a bike for 0 to 3 whole days after the day that it's left.
- **Proved:** A bike leaves only once it has been cleaned. One that's handed in today or later gets
  its drop-off depot's present cleaning time, and one that was handed in earlier gets the time that
  was recorded with the ride. Correcting a return records the depot's present time.
- **Proved:** A change alters no booking but the one that it names, apart from cleaning times.

### Who gets which bike

- Every change plans the whole future again, so bike numbers can change until a tour starts, when
  that makes a better plan. **Checked:** The planner only proposes, and a change isn't made if its
  proposal would break the rules above.
- With no limits and no booked runs, the plan serves as many riders as it can and, if that's
  everyone, moves the fewest bikes by van. It counts bikes moved and then distance, and not runs.
  Limits that are never reached serve the same riders with as few moves.
- When bikes are short, the booking is still taken, and its rider is flagged. Nobody is flagged
  while a bike that fits stands idle and could reach them with everything else left alone. The flag
  says so when only the van's limits keep such a bike away.
- Those who had a bike come first, even if two newcomers could have shared it, so a new booking
  never costs an earlier rider their bike. A rider who gives up a bike on their first day, because
  its record is corrected or its type or frame is changed, is first in line for another.
- A party that changes its dates or depots before it leaves gives up its place, and counts as having
  had no bike. The exception is when the van has limits or booked runs, and the whole old plan still
  holds.

### A tour that has started

- A tour has started from midnight on its first day, Dutch time, by the device's clock. **Proved:**
  One that had started by the last change stays started if the clock is set back.
- **Proved:** Each of its riders then keeps their bike. The exceptions are by hand, and touch no
  other rider whose tour has started, though later riders are planned again.
  - A swap puts the one rider that it names on the bike that was chosen, while their tour isn't
    over.
  - On the first day, a rider gives up their bike if they're canceled or removed, if they now leave
    on another day or from another depot, or if a change to their booking or to the bike means that
    it no longer fits. They can also give up a bike whose record is being corrected.
  - No correction, and no change of type or frame, takes a bike from a rider who left before today.
- **Proved:** Where and when a started ride ends changes only when the office edits or corrects that
  booking's return. An edit can't move it to a day that has passed, and a correction can't make it
  earlier.
- On its first day a party can change anything. After that it can change only its names, its last
  day and its drop-off.
- A swap records which bike a rider left with, and takes only one that fitted them on their first
  day and still does. Only a swap gives a bike to a rider who left without one.

### The van

- A run is one road, driven one way, once that day. It takes the day, and carries only clean bikes.
  A bike takes one run between two riders, and is never relayed over a third depot.
- The planner leaves today's runs alone, so a new one is tomorrow at the soonest. No bike is planned
  to go by van for nobody, or while a spare stands at the pick-up.
- Where nothing else decides, bikes share a run, on the last day that suits its first bike. No run
  that isn't booked could go later, or be joined to another.
- The office can set the most bikes on a run (1 to 60), the most runs in a day (1 to 10), and days
  off, as weekdays and as single dates after today. New limits leave today's and earlier runs alone.
  **Proved:** The limits change only when the office sets them.
- **Checked:** From tomorrow on, no run is overloaded or on a day off, and no day has too many runs,
  counting the booked ones that are empty. It's proved that no plan that breaks this passes the
  check. Which weekday a date falls on is only tested.

The following apply when the van has limits or booked runs.

- Before a rider is flagged, a bike goes earlier, a load is split over days, other runs make way, or
  a bike comes from another depot.
- Nobody loses a bike by a change after which the old plan could still be carried out.
- Those who had a bike also come first for places in the van and for the day's runs. So none of them
  goes without because the room that an idle bike needed went to a rider who had none, and whom
  nobody counts on.
- When a day has too many runs, the fullest keep it, and on a full run the soonest riders do.

### Booked runs

- **Proved:** Only the office books a run, and a booked run to come keeps its day and road until the
  office moves or releases it.
- Booking or moving a run is refused for a day that isn't after today, a day off, a day whose runs
  are all booked, or a road that's already booked that day. Today's run can't be moved or released.
  If it was booked it stays marked, also among past runs.
- A limit that a booked run to come would break is refused, and so is removing its depot.
- A rider who needs the van gets a bike by a booked run if one can bring it, but no bike is moved
  just to fill one. So it doesn't take another rider's bike if that rider would then have none, or
  would need a run that isn't booked. It does take it if a booked run can bring the replacement.
- An empty booked run is listed on the Van screen, but isn't on the map or in the screen's totals.
  It's dropped if it's still empty on its day.

### The workshop and retirement

- A bike that's out finishes its trip before it's repaired or retired, and then goes at once. If it
  loses today's trip, it goes today. No bike is on the road while it's out of service.
- A bike is ready on the day that the office chose, or after as many days as were ordered from its
  present hand-in, whichever is later. Until it's handed in, earlier edits to its tour don't matter.
- A bike that has never been out can be removed, and its workshop days go with it.
- **Proved:** A bike's past days in the workshop or retired are never forgotten, unless it's removed
  or a late party turns out to have had it then. On which days a stay begins and ends is only
  tested.
- **Proved:** After each change, every bike is in the fleet that day, unless it has a retirement
  that hasn't been ended. That only the office begins and ends a retirement, and what the Bikes
  screen calls each bike, are only tested.

### Changing a bike's type or frame

- **Proved:** A bike's type and frame change only when the office changes them, and then to just
  what was chosen, from today. That leaves what it was on earlier days alone, and doesn't move it,
  today or on any earlier day. That the new plan which follows doesn't either is only tested.
- The bike keeps its number, and its cleaning, workshop days or retirement run on. One in today's
  van stays in it, and a retired bike can be changed too.
- Each rider who was to have the bike gives it up, and gets another if there is one. A rider who was
  flagged can get it.
- The change is refused if it makes no difference, or while the bike is out with a party that left
  before today, up to and including their last day. That rider keeps the bike, and it has to fit
  them. Change it once the tour is over, or swap their bike first if they really left with another.
- Tours that are over still show what was ridden, and so does pointing at such a ride on the
  timeline. Everywhere else the page shows what the bike is now, also on past van runs and in the
  timeline's headings.

### Putting the record right

The office can make three corrections by hand. The rules for bikes and riders hold for the record as
corrected. A rider whose tour starts today gives up a bike that then can't be there and clean.

- **A bike that's somewhere else** is at the depot that the office names, from today, and comes off
  today's van. Earlier days stay as recorded, and any cleaning or workshop days run on. That's
  refused for a retired bike, and for one that's out with a party that left before today.
- **A run of today or yesterday that didn't go** is that correction for each of its bikes, to the
  depot that they were to leave. It's refused as a whole if one of them has since been retired.
  Yesterday's run still shows on yesterday, and the list of past runs says where its bikes turned
  out to be.
- **A tour that's over** can be given a later last day, another drop-off, or both, and still takes
  90 days at most. Its riders keep their bikes, and just the van trips that couldn't have been made
  are struck out. That's refused if one of the bikes has since left with another party before today,
  or has since had its place corrected. It's also refused if the tour would reach today on a bike
  that has since been changed and no longer fits.

These rules say what a correction may alter.

- **Proved:** A trip that's over, or is in today's van, changes only by a correction. A bike that's
  put at another depot can lose today's trip, and no earlier one. A late party's bikes can lose the
  van trips that came after its ride.
- No later change forgets a correction, except when the office says that a date was wrong.
- A workshop stay or a retirement that would overlap a late ride moves to the hand-in. No workshop
  day is lost: where the days that move would fall on other workshop days, those follow on after
  them. All the days that the stay had then count as ordered.
- A retirement that the office has ended still ends on that day, and workshop days that would fall
  in it come after it. One that hasn't been ended doesn't wait for them. They stay in the record,
  but the bike shows as retired.

### A wrong date

While the device's date is before the last change, the page warns and refuses changes. The office
can then say that it was the last change's date that was wrong. What was dated after today counts as
not having happened yet, so those tours can get other bikes, and days out of service can change.

- Corrections of a bike's place that are dated after today are dropped.
- Changes of type or frame that are dated after today count from today. But a bike that turns out to
  be with a rider is again what they left with.
- A bike that was added or put back in service under the wrong date is in the fleet from today.
  Until the date is corrected, one that joins later reads "Not in the fleet yet". One that was
  retired and not put back stays retired.
- Booked runs that are to come again are back, but for those that the limits now rule out.

### What the page asks and shows

- The page asks before a move that some of a run's bikes wouldn't follow, and names even a bike
  that's simply no longer needed there. Before it takes back a bike from a rider who leaves today,
  other than by a swap, it names them and asks whether it's still at the depot. For a correction it
  says what they'd get instead. Last, it asks before a change takes away someone's bike and has no
  other for them.
- **Proved:** The lists of bikes and riders that these questions are made from are exact. That the
  page asks them is only tested.
- Canceling first lists the later riders who were counting on the party's bikes, and what each would
  get instead. **Proved:** They're exactly those who ride its bikes later, and each whose tour isn't
  over is in one of the lists. Which list, and what they'd get, are only tested.
- **Proved:** In what the screens are drawn from, each rider has the bike that's assigned to them,
  and those who are flagged are exactly those with no bike whose tour isn't over. Every van trip is
  in a run for its day and road, and the map's counts add up to the fleet. That a run lists no other
  bike, whom each is for, and each depot's own count are only tested.
- **Proved:** In a preview, a rider who keeps a bike or gets another is marked "Needs a van" just
  when it has a run ahead of it, today or later, and theirs didn't before. Which run brings a bike
  is only tested.
- Up to and including a party's first day, the screens warn of a van only for a run of today or
  later, though they still tell how each bike came. After that, Bookings shows how many came by van.
- A form keeps a number or a date that's out of range, and marks it.

### Undo and saving

- Undo, or Ctrl+Z, takes back one whole change. It goes back to the start of the day or the last
  reload, and it stops after 50 changes, and at a change in another tab. In the booking form, only
  the Undo button does that.
- **Proved:** The page reads the clock afresh for each change. That relies on Stet's experimental
  model of pages. The screens can take a minute to notice midnight, but the day is read again after
  any question, and Undo and Redo stop at midnight even before then.
- **Checked:** A change is saved only if it comes to just what its preview did. If midnight or
  another tab has come in between, the page says so and saves nothing.
- If the browser can't save a change, the page says so, and the browser asks before the tab is
  closed.

### Reading a register

- **Checked:** The register has every depot and tour that it names, on reading and on each change.
- **Checked:** A saved register or a backup is refused if a bike doesn't fit, a rider has two, a
  ride differs from its booking, or a bike's trips and corrections don't follow on from each other.
  It's also refused if a rider didn't fit their bike as it was at the last change, while their tour
  wasn't over, or if a change of type or frame is dated after the last change.
- A saved register that can't be read is set aside, and Backups offers it as a file.
- **Checked:** A backup is refused if a tour that wasn't over at its last change has another
  cleaning time than its depot, or if its plan breaks the van's limits after that day. The register
  in the browser may be the only copy, so it's planned again instead, as of that day and with no
  notice, and a booked run that its limits rule out is released.
- A tour that was already over is taken at its word, since its depot's cleaning time may have
  changed. A register from before the page saved the day of its last change is judged by today's
  date.
- Registers from older versions of the page open with the same plan, and no van limits if they had
  none. A stay to come counts as ordered just as it stands. If an older version corrected a wrong
  date, the bikes that it left out of the fleet join at the next change.

## Limits

**Some things can't be recorded.**

- A party that's already on the road is entered as leaving today, and there's no record of a change
  of bike in mid-tour.
- Some true swaps can't be recorded. With no spare, two riders who left on each other's bikes can't
  be put right. Nor can a rider who left on a bike whose frame was only corrected a day later, or a
  mix-up that the van's driver finds on coming for the bike that really left.
- A bike that breaks on its first morning can't be sent to the workshop until its tour is over,
  unless there's a spare to swap its rider to. Its next rider goes on counting on it.
- A bike that's out goes on being promised under its old type and frame until it can be changed. It
  may then be too late for the van to bring another.
- "Didn't go" corrects the place of each bike, which rules out a late return. So if a late party is
  why the van didn't go, correct the party first.

**The plan isn't always the best.**

- With limits or booked runs, it starts from the last plan and makes only changes that pay. So it
  may give a day's only run to a near depot with one spare bike, and not to a far one with three.
  Booking the run from the far depot settles that.
- Even shortening a tour gives up the party's place, so a flagged rider may get its bike. The page
  asks first, but can't save the shorter tour and let the party keep it.

**The page trusts the clock.**

- It can't tell a date that's too late, or one that's too early but not before the last change. So a
  clock that's a few days slow can change a started tour's bike, with no warning.
- Correcting a wrong date can undo a change of type or frame, with no notice.

**The forms have rough edges.**

- The Bikes screen's search finds "101", but not "#101".
- A double click on a run's "Book" books it and releases it again, and one on "Release" leaves it
  booked.
- A form that's open overwrites another tab's change to the same thing. Only the booking form warns
  of that.
- A date that's only half typed is emptied by a button such as "Add rider".

**Time and room are finite.**

- With about 360 bikes and 3,000 riders still to come, a change took about a second in Chromium.
  With limits, most took under half a second, and the largest change of the limits about two. If
  every bike is of one model, it's up to three seconds or so with no limits, and has been seen to
  take 12.
- A season of that size takes 0.7 of the browser's 5 MB, which fills in some seven seasons. Finished
  tours can't be removed, so all that's left for a full register is to start empty.
- Stet's guide says that a browser that's killed can lose its last minute of saves.
- Workshop stays that an older version of the page had forgotten can't be brought back. An older
  version may not read what this one saves, and if it does, it may drop the limits, the booked runs,
  what each bike used to be and how each stay was ordered.

## The code

The code is in site/src. office.stet has the saved state, words.stet has the shared wording, and
screens/, parts/ and map/ have the views. The rules are in rules/, which has no vars or views.

| Files in rules/ | What they have |
|-|-|
| trips, sizing, depot, booking, van | The plain data, with the van's limits and booked runs |
| bike, service, wrong_date | One bike's trips, its days out of service, and its mending after a wrong date |
| schedule | The bikes and the bookings together, with the rules that tie them in its type |
| change, register | Every change and refusal, and `Register.after`, which makes a change and has the main claims |
| register/, fleet, corrections | How each change is recorded or refused, and the checks on a register that's read |
| planner | The step that carries out a proposed plan |
| chains, matching | The proposal when the van has no limits or booked runs, as a cheapest matching of riders with bikes |
| dispatch, timetable | The proposal when it has, and the van's days |
| pool, trading, exchanges, lending, newcomers | The riders of one model, and the ways in which dispatch improves their plan |
| outlook, impact, questions | What the screens show, whom a change touches, and what the page asks first |
| started, workload | What the claims allow a change to do, and the judge of the van's limits |

Most tests are beside the file that they test, and example.tests follows the example above. The
helpers that they share are in testing/. The random seasons are in seasons/, where steps draws the
changes, play makes them, and the files of checks judge them. Those checks, started and workload say
the rules a second time on purpose, so never merge them with the code that they judge.

The page uses Stet's look, data_table, dialog, toasts, menus, tooltips, shortcuts, combobox,
uploads, undo and icons. It leaves out these parts.

- It doesn't use data_table for the timeline, which is a chart whose bars span days, or for the
  van's runs and a party's riders, which are cards with more inside them than a row holds.
- It doesn't use zoomable, since the whole country fits on the screen, or tabs, since each screen
  has its own address.
- It doesn't use sortable or panes, since the planner sets every order and nothing needs resizing.
