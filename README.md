# One-Way Tour Bike Fleet

A register for a Dutch cycling company whose guests pick up bikes in one town and leave them in
another. The office records depots, tours, bikes and parties. The page chains the bookings, so that
the bikes one party leaves serve the next, and lists van runs for the rest. It has no server, and
keeps everything in the browser.

It's written in Stet, whose pages are experimental. It has been tried only in Chromium.

    stet run --watch    # serves it at http://127.0.0.1:8080
    stet test           # runs the tests
    stet prove          # proves the claims
    stet release        # writes the site to site/dist, for a host that answers any path with index.html

## Using it

A first visit opens on a sample company. To begin your own, go to Backups and start empty.

- **Map** shows where every bike is on any day, and names the riders who have none. Press Play.
- **Timeline** has a row for each bike. Point at a party to see who gets its bikes later.
- **Bookings** shows, as you type, which bike each rider would get and how it would reach them. It
  can compare nearby days. **Canceling** first lists the later riders who were counting on those
  bikes, and what each would get instead. A tour that's over has **Correct the return**.
- **Van** lists the runs by day, with what to load and for whom, and can be printed. Set the van's
  **Limits** there, and **Book**, **Move** or **Release** a run after today. Today's run, and
  yesterday's under Past, have **Didn't go**.
- **Bikes** says where each is today and where it ends up. Add, repair and retire them there,
  **change** one's type or frame, or say that it's **somewhere else**.
- **Tours** has the tours and depots, and each depot's cleaning time.

Ctrl+Z undoes a change, back to the start of the day or the last reload. In the booking form, only
the Undo button does.

## The rules

These are **proved** for the code in site/src/rules, through which every change goes:

1. Every assigned bike is of the type that its rider asked for, and their height is in its frame's
   range. That goes by the type and frame that it has on their first day. No rider has two bikes.
2. A bike's ride has just the dates and depots of its booking. Every trip, by rider or by van,
   leaves from where the one before it ended, or from where a correction has since put the bike. It
   leaves only once the bike has been cleaned. A bike that's handed in today or later gets its
   drop-off depot's cleaning time, and one that was handed in earlier gets the time that was
   recorded with the ride. Correcting a return records the depot's present time.
3. A bike is in one place each day, from when it joins the fleet, unless it's retired. Its trips
   never share a day. Between two trips it's at the depot where it was left, or where a correction
   has since put it. It's never called ready while it's being cleaned or is out of service. Its past
   days in the workshop or retired are never forgotten, unless the bike is removed or a late party
   turns out to have had it then. On which days a stay begins and ends is only tested.
4. Once a tour has started, each of its riders keeps their bike. The exceptions are by hand, and
   touch no other rider whose tour has started, though later riders are planned again:
   - A swap changes the bike of the one rider that it names, while their tour isn't over.
   - On the first day, a rider gives up their bike if they're canceled or removed, if they now leave
     on another day or from another depot, or if a change to their booking or to the bike means that
     it no longer fits.
   - On the first day, a rider can give up a bike whose record is being corrected. A correction
     never takes a bike from a rider who left before today.

   A tour that had started by the last change stays started if the clock is set back.
5. Where and when a started ride ends changes only when the office edits or corrects that booking's
   return. An edit can't move it to a day that has passed, and a correction can't make it earlier. A
   trip that's over, or is in today's van, changes only by a correction:
   - A bike that's put at another depot can lose today's trip, and no earlier one.
   - A late party's bikes can lose the van trips that came after its ride.
6. A change alters no booking but the one that it names, apart from cleaning times. A swap that's
   accepted puts the rider on the bike that was chosen.
7. The riders who count on a booking are exactly those who ride its bikes later. Each of them whose
   tour isn't over is in one of the cancel dialog's lists. Which list, and what they'd get instead,
   are only tested.
8. In what the screens are drawn from, each rider has the bike that's assigned to them, and the
   riders who are flagged are exactly those with no bike whose tour isn't over. Every van trip is in
   a run for its day and road, and the map's counts add up to the fleet. That a run lists no other
   bike, whom each is for, and each depot's own count are only tested.
9. The lists for the page's questions are exact: the riders who would lose their bike and get no
   other, the bikes that would be taken back from a rider who has them today, and the bikes that
   wouldn't be on a run once it's moved. That the page asks is only tested.
10. The van's limits change only when the office sets them. A booked run to come keeps its day and
    road until the office moves or releases it, and only the office books one.
11. A bike's type and frame change only when the office changes them, and then to just what was
    chosen. That leaves what the bike was on earlier days alone, and takes no bike from a rider who
    left before today. The change doesn't move the bike, today or on any earlier day. That the new
    plan which follows doesn't either is only tested.
12. After each change, every bike is in the fleet that day, unless it has a retirement that hasn't
    been ended. That holds after a wrong date too. That only the office begins and ends a
    retirement, and what the Bikes screen calls each bike, are only tested.
13. In a preview, a rider who keeps a bike or gets another is marked "Needs a van" just when it has
    a run ahead of it, today or later, and theirs didn't before. Which run brings a bike, and the
    warnings on the other screens, are only tested.

The proofs have three gaps that several rules share:

- **They take the record at its word.** It's only tested that a depot's cleaning time, a new bike's
  type, frame, depot and first day, and the corrections of its place are what the office entered.
- **They don't cover a wrong date,** but for rule 12. If the office says that the last change's date
  was wrong, what was dated after today counts as not having happened yet. So those tours can get
  other bikes, and days out of service, booked runs and a bike's type and frame can change.
- **Undo, Redo and the Backups screen put back a whole register.** So what rules 3 to 6, 10 and 11
  say is kept through a change needn't be kept through those. The compiler checks that nothing else
  saves the register without going through the rules.

It's also proved that the page reads the clock afresh for each change. That relies on Stet's
experimental model of pages.

These are **checked as the page runs**:

- A saved register or a backup is refused as it's read if a bike doesn't fit, a rider has two, a
  ride differs from its booking, or a bike's trips and corrections don't follow on from each other.
- A rider whose tour isn't over also fits their bike as it is now. That's checked on each change,
  and it's proved that no plan that breaks it passes the check. A saved register or a backup is
  refused if it broke that at its last change, or has a change of type or frame that's dated later.
- A backup is also refused if a tour that wasn't over at its last change has another cleaning time
  than its depot. The register that's saved in the browser may be the only copy, so it's planned
  again instead, as of that day and with no notice. A tour that was already over is taken at its
  word, because the depot's time may have changed since. A register from before the page saved the
  day of its last change is judged by today's date.
- From tomorrow on, no run is overloaded or on a day off, and no day has too many runs, counting
  the booked ones that are empty. That's checked on each change, and it's proved that no plan that
  breaks it passes the check. Which weekday a date falls on is only tested.
- A backup is refused if its plan breaks its limits after the day of its last change. The register
  that's saved in the browser is planned again instead, as of that day, and a booked run that its
  limits rule out is released.
- A change is saved only if it comes to just what its preview did. If midnight or another tab has
  come in between, the page says so and saves nothing.
- The register has every depot and tour that it names. That's checked on reading and on each change.
- The planner only proposes. If a proposal would break rules 1 to 3, the change isn't made.

The proofs would also hold for a planner that gave nobody a bike, or a page that refused every
change. So these are **only tested**:

- With no limits and no booked runs, the plan serves as many riders as it can and, if that's
  everyone, moves the fewest bikes by van. That's compared with trying every plan, for three bikes
  and six riders. Limits that are never reached serve the same riders with as few moves.
- On random seasons with limits and booked runs, by trying every idle bike on every day: nobody is
  flagged whom one could reach, and the flag blames the van just when it should. Nobody loses a bike
  while the old plan would do, or to a newcomer whom nobody counts on, even when the van is full. A
  spare bike comes by a booked run where it can, none goes by van while a spare stands at the
  pick-up, and no unbooked run could go later or be joined to another.
- On random seasons: a new booking never leaves an earlier one's rider without a bike, a party that
  moves its first day doesn't jump the queue, nobody is short while a bike that would do stands
  idle, no van is planned for nobody or for a day that has begun, no bike is on the road while it's
  out of service, and only a swap gives a bike to a rider who left without one.
- On those seasons too, a correction puts the bike where the office said, leaves earlier days alone
  unless it's a late return, and strikes out just the trips that couldn't have been made. That's
  compared with a slow model. No other change forgets a correction, but for one of the date.
- On those seasons too, a change of type or frame moves no bike today or earlier, and is refused
  only for the reasons below. After a wrong date, only a bike that's with a rider loses its change.
- On those seasons too, a late return leaves no bike with fewer workshop days, and a slow model says
  where each goes. Under random edits to its tour, a stay goes by its order and its present hand-in.
- The day turns at Dutch midnight. It's read again after any question that the page asks, and Undo
  and Redo stop at it, even in a tab that hasn't noticed midnight yet.
- Which changes are accepted, the days of van runs, saving, two tabs at once, and everything that
  the page draws.

## Putting the record right

The office can correct the record by hand, as exceptions to rules 4 and 5. A correction never takes
a bike from a rider who left before today, and rules 1 to 3 hold for the record as corrected.

- **A bike that's somewhere else** is at the depot that the office names, from today. Earlier days
  stay as recorded, and any cleaning or workshop days run on. It comes off today's van. That's
  refused for a retired bike, and for one that's out with a party that left before today.
- **A van run of today or yesterday that didn't go** is that correction for each of its bikes, to
  the depot that they were to leave.
- **A tour that's over** can be given a later last day, another drop-off, or both. Its riders keep
  their bikes, which need the drop-off's present cleaning time. A workshop stay or retirement that
  would overlap the ride moves to the hand-in, and van trips that couldn't have been made are struck
  out. That's refused if one of the bikes has since left with another party before today, or has
  since been corrected. The next section has one more refusal.
- **A late return loses no workshop day.** Where the days that it moves would fall on other workshop
  days, those follow on after them.

A rider whose tour starts today gives up a bike that can't be there and clean, and gets another if
there is one. The page names them and asks first. One Undo takes a correction back.

These were left to the page:

- Yesterday's run that didn't go still shows on yesterday, since earlier days stay as recorded. The
  list of past runs says where its bikes turned out to be.
- "Didn't go" counts as a correction of each bike, so **correct a late party first** if that's why
  the van didn't go. It's refused as a whole if one of its bikes has since been retired.
- The rider who gives up a bike today is first in line for another, ahead of later riders.
- A retirement that the office has ended still ends on that day, and workshop days that would fall
  in it come after it. One that hasn't been ended doesn't wait for them: they stay in the record,
  but the bike shows as retired.
- A bike that was to go out of service after today's trip goes at once if it loses that.
- A late tour still takes 90 days at most.
- If the office says that the last change's date was wrong, corrections of a bike's place that are
  dated after today are dropped.

## Changing a bike's type or frame

The office can give a bike another type, another frame or both. Saving with no difference is
refused.

- The bike has its new type and frame from today. Tours that are over still show what was ridden,
  and everywhere else the page shows what the bike is now.
- It keeps its number, and its cleaning, workshop days or retirement run on. It's where it was,
  today and on every earlier day. No booking changes, and no other bike's type or frame.
- The plan is made again. Each rider who was to have the bike gives it up, and gets another if there
  is one. A rider who was flagged can get it. The page asks before anyone is left without a bike,
  and one Undo takes the change back.

**It's refused while the bike is out with a party that left before today,** up to and including
their last day. The ticket has every rider give up a bike that no longer suits them, but rule 4 says
that this one keeps it, and rule 1 that it fits them. Change it once the tour is over, or swap the
rider's bike first if they really left with another.

These were left to the page:

- A rider whose tour starts today gives the bike up, as rule 4 allows for one that no longer fits.
  The page first names them and asks whether it's still at the depot, and they're first in line for
  another. If the bike was to go out of service after that tour, it goes at once.
- The timeline lists a bike under what it is now. Pointing at a ride from before the change says
  what was ridden. Past van runs show what the bike is now.
- A bike in today's van stays in it, and a retired bike can be changed too.
- A swap takes only a bike that fitted the rider on their first day, and still does.
- A late return that reaches today is refused if one of the party's bikes has since been changed and
  no longer fits. One that ended earlier is taken, and still shows what was ridden.
- If the office says that the last change's date was wrong, changes that are dated after today count
  from today. But a bike that then turns out to be with a rider is again what they left with.

## The van's limits and booked runs

The office can set the most bikes on a run (1 to 60), the most runs in a day (1 to 10), and days
off, as weekdays and as single dates after today. A run is one road, one way, once that day. New
limits leave today's and earlier runs alone. With no limits and no booked runs, nothing below
applies.

- From tomorrow on, no run is overloaded or on a day off, and no day has too many runs.
- Before a rider is flagged, a bike goes earlier, a load is split over days, other runs make way, or
  a bike comes from another depot. Nobody is flagged while a bike that fits stands idle and could
  reach them with everything else left alone. If only the limits keep it away, the flag says so.
- Nobody loses a bike by a change after which the old plan could still be carried out. Those who had
  a bike come first, also for places in the van and for the day's runs. So none of them goes without
  because the room that an idle bike needed went to a rider who had none, and whom nobody counts on.
  A party that has given up its place, by changing its dates or depots, counts as having had none.
- Where nothing else decides, bikes share a run, on the last day allowed.
- **A booked run** keeps its day and road until the office moves or releases it. It counts among its
  day's runs even when it's empty, and is dropped if it's still empty on its day. A rider who needs
  the van gets a bike by a booked run if one can bring it, unless that costs somebody a bike. No
  bike is moved just to fill it.
- Booking or moving a run is refused for a day that isn't after today, a day off, a day whose runs
  are all booked, or a road that's already booked that day. The page asks before a move that some of
  the run's bikes can't follow. A limit that a booked run to come would break is refused, and so is
  removing its depot.
- A plan that breaks its limits after the day of its last change is refused in a backup, and planned
  again in the browser.

These were left to the page, or are how it reads the ticket:

- **A booked run doesn't take another rider's bike** if that rider would then have none, or would
  need a run that isn't booked. That would move one more bike and save no unbooked run, which counts
  as moving it just to fill the run. It does take it if a booked run can bring the replacement.
- A bike takes one run between two riders, and is never relayed over a third depot.
- The plan starts from the last one and makes only changes that pay, so it can miss a better one.
  For instance, it may give a day's only run to a near depot with one spare bike, and not to a far
  one with three. Booking the run from the far depot settles that.
- When a day has too many runs, the fullest keep it, and on a full run the soonest riders do.
- The question about a moved run names every bike that wouldn't be on it, even one that's simply no
  longer needed there.
- Today's run can't be moved or released. If it was booked, it stays marked, also among past runs.
- An empty booked run is listed on the Van screen, but isn't on the map or in the screen's totals.
- If the office says that the last change's date was wrong, booked runs that are to come again are
  back, but for those that the limits now rule out.

## Limits

- The register stays in the browser's storage, with its finished tours. At the size given below,
  that fills in some seven seasons. Stet's guide says that a browser that's killed can lose its last
  minute of saves. A register that can't be read is set aside, and Backups offers it as a file.
- The device's clock decides the day. The page catches a date that's before the last change. It
  can't tell one that's too early but not before that, or one that's too late.
- Once a wrong date is corrected, a bike that was added or put back in service under it is in the
  fleet from today, and one that was retired and not put back stays retired. Until then, a bike that
  joins later is "Not in the fleet yet". If an older version of the page corrected the date, such a
  bike joins at the next change, such as putting it back in service.
- A party that's already on the road is entered as leaving today.
- Each height has one frame size, and a booking is taken even when bikes are short.
- A form keeps a number or a date that's out of range, and marks it. A date that's only half typed
  is still emptied by a button such as "Add rider".
- Wrong cleaning times are refused in a backup, but mended in the browser.
- Older registers and backups open with the same plan, but the workshop stays that they had already
  forgotten can't be brought back, and a stay to come counts as ordered just as it stands. They have
  no limits. An older version of the page may not read what this one saves, and if it does, it may
  drop the limits, the booked runs, what each bike used to be and how each stay was ordered.

## What the brief left open

- **Fit.** There are seven frame sizes, for riders of 120 to 215 cm. Each height has one size, and
  a rider is never put on the next size or another type.
- **Days.** A tour has started from midnight on its first day, Dutch time, by the device's clock.
  While that's before the last change, the page warns and refuses changes. The screens can take a
  minute to notice midnight. A depot cleans a bike for 0 to 3 whole days after the day it's left. A
  new cleaning time applies to the bikes that are handed in from that day on.
- **The workshop.** A bike that's out finishes its trip before it's repaired or retired, and then
  goes in at once. It's ready on the day that the office chose, or after as many days as were
  ordered from its present hand-in, whichever is later. Until it's handed in, earlier edits to its
  tour don't matter. After a late return, all the days that it had count as ordered. A bike that has
  never been out can be removed, and its workshop days go with it.
- **The van** takes a day, and carries only clean bikes. A run is on the last day that suits its
  first bike. The planner leaves today's runs alone, so a new one is tomorrow at the soonest. It
  counts bikes moved and then distance, and not runs. Up to and including a party's first day, the
  page warns of a van only for a run of today or later, though it still tells how each bike came.
  After that, Bookings shows how many came by van.
- **When bikes are short,** the booking is still taken, and its rider is flagged. Those who had a
  bike come first, even if two newcomers could have shared it. A party that changes its dates or
  depots before it leaves gives up that place, unless the van has limits or booked runs and the
  whole old plan still holds. The page asks before a change takes away someone's bike and has no
  other for them.
- **Bike numbers can change** until the tour starts, when that makes a better plan.
- **A party on the road** can change its names, its last day and its drop-off, and keeps its bikes.
  On its first day it can change anything, and the page asks before that takes back a bike.
  A swap records which bike a rider left with. There's no record of a change of bike in mid-tour.
- **Size.** Every change plans the whole future again. With about 360 bikes and 3,000 riders still
  to come, that took about a second in Chromium, and the register took 0.7 of the browser's 5 MB.
  With limits, most changes took under half a second, and the largest change of the limits about
  two. It's up to three seconds or so with no limits if every bike is of one model. If a change
  can't be saved, the page says so, and the browser asks before the tab is closed.

## The code

- site/src/rules has no vars or views. bike and schedule keep the rules in their types. chains
  proposes a plan, as a cheapest matching of riders with bikes, planner carries it out, and
  register is the one way to change anything. service has a bike's days out of service, corrections
  decides which corrections are refused, and started has what rules 3 to 5 allow.
- van has the limits and the booked runs. When there are any, dispatch proposes the plan in place of
  chains: each pool of riders makes the exchanges that pay, and timetable finds the van's days.
  workload checks the result.
- site/src/office.stet has the saved state. screens, parts and map have the views.

It uses Stet's look, data_table, dialog, toasts, menus, tooltips, shortcuts, combobox, uploads, undo
and icons. It leaves out these:

- data_table for the timeline, which is a chart whose bars span days, and for the van's runs and a
  party's riders, which are cards with more inside them than a row holds.
- zoomable, since the whole country fits on the screen.
- tabs, since each screen has its own address.
- sortable and panes, since the planner sets every order and nothing needs resizing.
