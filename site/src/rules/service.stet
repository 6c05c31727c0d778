// The days on which a bike has been out of service, or is going to be.
import json { Json }
import ./trips { Day, Journey }

pub type Reason = workshop | retired

// A bike is held from the day `since`, and is in service again on `back_on`. A retirement has no
// such day until the bike is put back.
pub data Hold { reason: Reason, since: Day, back_on: Day? }

pub fn Hold.covers(self, day: Int) -> Bool {
  claim result == not (day < @since or (@back_on is some(back_on) and day >= back_on))

  @since <= day and (@back_on is not some(back_on) or day < back_on)
}

// The same hold, for a bike that's handed in on another day. If that's later than was thought, the
// workshop still gets as many days.
fn Hold.moved_to(self, since: Day) -> Hold {
  delay = if @reason is :workshop { max(0, since - @since) } else { 0 }
  Hold { ..self, since, back_on: @back_on.map(day => Day(day + delay)) }
}

pub type Service { pub readonly holds: List<Hold> }

pub fn Service.new() -> Service { Service { holds: [] } }

pub fn Service.is_held(self, reason: Reason, day: Int) -> Bool {
  @holds.any(hold => hold.reason == reason and hold.covers(day))
}

pub fn Service.allows(self, day: Int) -> Bool {
  claim result == not (@is_held(:workshop, day) or @is_held(:retired, day))

  not @holds.any(hold => hold.covers(day))
}

pub fn Service.allows_all_of(self, journey: Journey) -> Bool {
  every day in journey.first..=journey.last { @allows(day) }
}

pub spec fn Service.has_past_of(self, before: Service, today: Day) -> Bool {
  every reason: Reason {
    every day: Int {
      day >= today or @is_held(reason, day) == before.is_held(reason, day)
    }
  }
}

// Whether it has each of the past days that `before` has, but for those from `first` to `last`.
pub spec fn Service.keeps_all_but(
  self,
  before: Service,
  first: Day,
  last: Day,
  today: Day,
) -> Bool {
  every reason: Reason {
    every day: Int {
      if day < today and not (first <= day <= last) and before.is_held(reason, day) {
        @is_held(reason, day)
      }
    }
  }
}

// The day on which it leaves the fleet for good, if it's to.
pub fn Service.retires_on(self) -> Day? { @holds.first_where(hold => hold.back_on is none)?.since }

// The first day, from `day` on, after which it's never held. It's none for a bike that's retired.
pub fn Service.free_from(self, day: Int) -> Int? {
  var free = day
  for hold in @holds { free = max(free, try hold.back_on) }
  free
}

// Whatever was ordered earlier ends today, and `next` takes its place. With none, the bike is back
// in service.
pub fn Service.ordered(self, next: Hold?, today: Day) -> Service {
  claim if next is not some(hold) or hold.since >= today { result.has_past_of(self, today) }

  var holds = @holds
    .filter(hold => hold.since < today)
    .map(hold => Hold { ..hold, back_on: min(hold.back_on else today, today) })

  if next is some(hold) { holds.push(hold) }
  Service { holds }
}

// The holds that haven't begun start on the day `since`.
pub fn Service.handed_in_on(self, since: Day, today: Day) -> Service {
  claim if since >= today { result.has_past_of(self, today) }

  Service {
    holds: @holds.map(hold => if hold.since > today { hold.moved_to(since) } else { hold }),
  }
}

// The holds that would begin during this ride start on the day after it. A retirement that had been
// ended by then is dropped.
pub fn Service.after_ride(self, ride: Journey) -> Service {
  claim every today: Day { result.keeps_all_but(self, ride.first, ride.last, today) }

  holds = @holds
    .map(hold => if ride.first < hold.since <= ride.last {
      hold.moved_to(ride.last + 1)
    } else {
      hold
    })
    .filter(hold => hold.covers(hold.since))

  Service { holds }
}

// Earlier versions of the page saved only a bike's latest hold, as one of the first three cases.
pub type Saved =
  | in_service
  | workshop(since: Day, back_on: Day)
  | retired(since: Day)
  | holds(List<Hold>)

pub Saved is Json

pub Service is StandIn {
  fn stand_in(self) -> Saved {
    if @holds.is_empty() { :in_service } else { :holds(@holds) }
  }

  fn from_stand_in(take saved: Saved) -> Service? {
    holds: List<Hold> = match take saved {
      :in_service => []
      :workshop(since, back_on) => [Hold { reason: :workshop, since, back_on }]
      :retired(since) => [Hold { reason: :retired, since, back_on: none }]
      :holds(all) => all
    }

    Service { holds }
  }
}
