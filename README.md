# One-Way Tour Bike Fleet

A register for a Dutch cycling company whose guests pick up bikes in one town and leave them in
another. The office records depots, tours, bikes and parties. The page chains the bookings, so that
the bikes one party leaves serve the next, and lists van runs for the rest. It has no server, and
keeps everything in the browser.

It's written in Stet, whose pages are experimental. It has been tried only in Chromium.

    stet run --watch    # serves it at http://127.0.0.1:8080
    stet test           # runs the tests
    stet prove          # proves the claims
    stet release        # writes the site to site/dist, for a host that answers any path with index.html

## Using it

A first visit opens on a sample company. To begin your own, go to Backups and start empty.

- **Map** shows where every bike is on any day, and names the riders who have none. Press Play.
- **Timeline** has a row for each bike. Point at a party to see who gets its bikes later.
- **Bookings** shows, as you type, which bike each rider would get and how it would reach them. It
  can compare nearby days. **Canceling** first lists the later riders who were counting on those
  bikes, and what each would get instead.
- **Van** lists the runs, with what to load and for whom, and can be printed.
- **Bikes** says where each is today and where it ends up. Add, repair and retire them there.
- **Tours** has the tours and depots, and each depot's cleaning time.

Ctrl+Z undoes a change, back to the start of the day or the last reload.

## The rules

These are **proved** for the code in site/src/rules, through which every change goes:

1. Every assigned bike is of the type that its rider asked for, and their height is in its frame's
   range. No rider has two bikes.
2. A bike's ride has just the dates and depots of its booking. Every trip, by rider or by van,
   leaves from where the one before it ended, and only after the cleaning time that's recorded
   with that one. Copying that time from the depot is only tested.
3. A bike is in one place each day. Its trips never share a day, and between two trips its place is
   never any depot but the one where it was left.
4. Once a tour has started, no change moves its riders to other bikes or takes theirs away. The
   exceptions are by hand, and are only for the booking that they name: swapping a bike, and, on
   the first day, canceling or changing who leaves, when, from where or on which model of bike.
   That the page gives the rules the right day is only tested.
5. The riders who count on a booking are exactly those who ride its bikes later. Sorting them into
   the cancel dialog's lists, and what each would get instead, are only tested.

A saved register or a backup is checked against rules 1 to 3 as it's read, and refused if it breaks
one. Undo and restoring a backup put back a whole earlier register, so rule 4 doesn't cover them.
That Undo stops at midnight is tested.

The proofs would also hold for a planner that gave nobody a bike. So these are **only tested**:

- The plan serves as many riders as it can and, if that's everyone, moves the fewest bikes by van.
  That's compared with trying every plan, for three bikes and six riders.
- A new booking never leaves an earlier one's rider without a bike, and no change rewrites a trip
  that's over. That's tried on random seasons.
- The days of van runs, saving, two tabs at once, and everything that the page draws.

## What the brief left open

- **Fit.** There are seven frame sizes, for riders of 120 to 215 cm. Each height has one size, and
  a rider is never put on the next size or another type.
- **Days.** A tour has started from midnight on its first day, Dutch time, by the device's clock. A
  depot cleans a bike for 0 to 3 whole days after the day it's left. A new cleaning time applies to
  the bikes that haven't been handed in yet.
- **The van** takes a day, carries only clean bikes, and has no limit on its load or its runs. A
  run is on the last day that suits its first bike. Today's runs are fixed, so a new one is
  tomorrow at the soonest. The planner counts bikes moved and then distance, and not runs.
- **When bikes are short,** the booking is still taken, and its rider is flagged. Those who had a
  bike come first, even if two newcomers could have shared it. A party that changes its dates or
  depots before it leaves gives up that place. The page asks before a change takes away someone's
  bike and has no other for them.
- **Bike numbers can change** until the tour starts, when that makes a better plan.
- **A party on the road** can change its names, its last day and its drop-off, and keeps its bikes.
  A swap records which bike a rider left with. There's no record of a change of bike in mid-tour.
- **Size.** Every change plans the whole future again. With about 360 bikes and 3,000 riders still
  to come, that took 0.8 seconds in Chromium, and the register took 0.7 of the browser's 5 MB.
  Finished tours are never cleared out.

## The code

- site/src/rules has no vars or views. bike and schedule keep the rules in their types. chains
  proposes a plan, as a cheapest matching of riders with bikes, planner carries it out, and
  register is the one way to change anything.
- site/src/office.stet has the saved state. screens, parts and map have the views.

It uses Stet's look, data_table, dialog, toasts, menus, tooltips, shortcuts, combobox, uploads, undo
and icons. It leaves out these:

- data_table for the timeline, which is a chart whose bars span days, and for the van's runs and a
  party's riders, which are cards with more inside them than a row holds.
- zoomable, since the whole country fits on the screen.
- tabs, since each screen has its own address.
- sortable and panes, since the planner sets every order and nothing needs resizing.
