// Books and moves the van's runs. van.stet has the refusals that need nothing but the van.
part of register

fn Register.book_run(edit self, run: Run, today: Day) {
  if not @depots.has(run.from) or not @depots.has(run.to) { fail Refusal.gone }
  @van.book(run, today)
}

fn Register.move_run(edit self, run: Run, day: Day, today: Day) {
  if not @van.booked.has(run) and outlook.bikes_on(@schedule, run).is_empty() { fail Refusal.gone }
  @van.move(run, day, today)
}
