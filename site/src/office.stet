// The register as it's saved in this browser, and today's date. Only this file changes them.
import json { Json }
import locale
import storage
import extra/undo { History }
import ./rules/change { Change, Refusal }
import ./rules/outlook
import ./rules/register { Register }
import ./rules/trips { Day }
import ./sample

pub data Saved { register: Register, is_sample: Bool = false }
  where register.is_complete() and register.has_sound_models()

pub Saved is Json

pub var today = dutch_today()

var first_visit = sample_for(@today)

var history = History<Saved>.new(max_steps: 50)

// Undo would erase what another tab has done, so that clears the history.
live store =
  storage.slot("register", @first_visit, shows_notice: false, on.outside_change: @history.clear())

pub live saved = mended(@store.value, @today)

pub live is_unreadable = @store.is_unreadable
pub live has_save_failed = @store.has_failed
pub live has_own_work = @store.found is some(found) and not found.register.depots.is_empty()
pub live register = @saved.register
pub live schedule = @register.schedule
pub live rides = outlook.rides(@schedule)
pub live manifests = outlook.manifests(@schedule)
pub live without_bike = outlook.without_bike(@schedule, @today)
pub live can_undo = @history.can_undo()
pub live can_redo = @history.can_redo()

pub fn sample_for(day: Day) -> Saved { Saved { register: sample.company(day), is_sample: true } }

// Each register that this browser holds and can't read, exactly as it's stored. The slot leaves one
// where it is until the next save, and then sets it aside under a key of its own.
pub fn unreadable_registers() -> List<Text> {
  keys = Storage.keys(:local).filter(key => key.starts_with("register.unread"))
  in_use: List<Text> = if @is_unreadable { ["register"] } else { [] }
  (keys + in_use).filter_map(key => Storage.get(:local, key))
}

// Wrong cleaning times, and runs that break the van's limits, are mended and not refused, since
// this may be the person's only copy.
fn mended(stored: Saved, day: Day) -> Saved {
  found = stored.register
  Saved { ..stored, register: found.mended(found.planned_on(day)) }
}

// Tours start by the Dutch calendar, wherever the person is who looks at them.
fn dutch_today() -> Day {
  date = locale.local_date(Clock.now(), "Europe/Amsterdam") else panic("the clock is out of range")
  date.day_number()
}

task follow_the_calendar {
  loop {
    await sleep(1m)
    check_the_date()
  }
}

// A tour may have started overnight, and an earlier plan could have it on other bikes. So Undo
// reaches back only to this morning.
fn check_the_date() {
  now = dutch_today()
  if now == @today { return }
  @today = now
  @history.clear()
}

// Takes in a new day, or another tab's change, that this tab hasn't heard of yet.
pub fn catch_up() {
  @store.read_again()
  check_the_date()
}

pub type Preview = made(Register) | refused(Refusal)

// What a change would do, without making it.
pub fn preview(change: Change) -> Preview {
  :made(@register.after(change, @today) catch refusal { return :refused(refusal) })
}

// Makes a change, if it still comes to what its preview `promised`. Midnight or another tab may
// have come in between. Returns why it was refused, or none if it was made.
pub fn make(change: Change, promised: Register) -> Refusal? {
  catch_up()
  save_change(change, @today, promised)
}

fn save_change(change: Change, day: Day, promised: Register) -> Refusal? {
  before = @store.change(it => {
    next = Saved { ..it, register: mended(it, day).register.after(change, day) }
    if next.register != promised { fail Refusal.outdated }
    replace(edit it, next)
  }) catch refusal {
    return refusal
  }

  @history.record(before)
  none
}

pub fn replace_all(replacement: Saved) {
  before = newest()
  @store.set(replacement)
  @history.record(before)
}

// These two return false if there was no step to take.
pub fn undo() -> Bool {
  var current = newest()
  if not @history.undo(edit current) { return false }
  @store.set(current)
  true
}

pub fn redo() -> Bool {
  var current = newest()
  if not @history.redo(edit current) { return false }
  @store.set(current)
  true
}

fn newest() -> Saved {
  catch_up()
  @store.value
}
