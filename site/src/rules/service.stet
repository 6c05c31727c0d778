// The days on which a bike has been out of service, or is going to be.
import json { Json }
import ./trips { Day, Journey }

pub type Reason = workshop | retired

// What a stay in the workshop has to give the bike, on whichever day it's handed in: that many
// `days` there, and no leaving before the day that the office chose.
pub data Order { days: Int, chosen_day: Day }

fn Order.of_stay(since: Day, back_on: Day) -> Order {
  Order { days: back_on - since, chosen_day: back_on }
}

fn Order.ready_after(self, hand_in: Day) -> Day { max(@chosen_day, hand_in + @days) }

// A bike is held from the day `since`, and is in service again on `back_on`. A retirement has no
// such day until the bike is put back. Earlier versions of the page didn't save a stay's `order`.
pub data Hold { reason: Reason, since: Day, back_on: Day?, order: Order? = none }

pub fn Hold.stay(since: Day, back_on: Day) -> Hold {
  Hold { reason: :workshop, since, back_on, order: Order.of_stay(since, back_on) }
}

pub fn Hold.retirement(since: Day) -> Hold { Hold { reason: :retired, since, back_on: none } }

pub fn Hold.covers(self, day: Int) -> Bool {
  claim result == not (day < @since or (@back_on is some(back_on) and day >= back_on))

  @since <= day and (@back_on is not some(back_on) or day < back_on)
}

// The same hold, for a bike that's handed in on another day.
fn Hold.moved_to(self, since: Day) -> Hold {
  (:workshop, some(back_on)) = (@reason, @back_on) else return Hold { ..self, since }
  order = @order else Order.of_stay(@since, back_on)
  Hold { ..self, since, back_on: order.ready_after(since), order }
}

// The day for which the office asked to have the bike back, or on which it ended the stay sooner.
fn Hold.chosen_day(self) -> Day? { @back_on.map(day => min(day, @order?.chosen_day else day)) }

// The same hold, but over by that day at the latest.
fn Hold.cut_short(self, day: Day) -> Hold { Hold { ..self, back_on: min(@back_on else day, day) } }

// Whether it's a retirement that the office has ended, or a stay that it has cut short.
fn Hold.was_ended(self) -> Bool {
  back_on = @back_on else return false
  @reason is :retired or (@order is some(order) and back_on < order.ready_after(@since))
}

pub type Service { pub readonly holds: List<Hold> }

pub fn Service.new() -> Service { Service { holds: [] } }

pub fn Service.is_held(self, reason: Reason, day: Int) -> Bool {
  @holds.any(hold => hold.reason == reason and hold.covers(day))
}

pub fn Service.allows(self, day: Int) -> Bool {
  claim result == not (@is_held(:workshop, day) or @is_held(:retired, day))

  not @holds.any(hold => hold.covers(day))
}

pub fn Service.allows_all_of(self, journey: Journey) -> Bool {
  every day in journey.first..=journey.last { @allows(day) }
}

pub spec fn Service.has_past_of(self, before: Service, today: Day) -> Bool {
  every reason: Reason {
    every day: Int {
      day >= today or @is_held(reason, day) == before.is_held(reason, day)
    }
  }
}

// Whether it has each of the past days that `before` has, but for those from `first` to `last`.
pub spec fn Service.keeps_all_but(
  self,
  before: Service,
  first: Day,
  last: Day,
  today: Day,
) -> Bool {
  every reason: Reason {
    every day: Int {
      if day < today and not (first <= day <= last) and before.is_held(reason, day) {
        @is_held(reason, day)
      }
    }
  }
}

// Whether each retirement that has an end is over by that day.
pub spec fn Service.is_put_back_by(self, day: Day) -> Bool {
  every hold in @holds {
    if hold.reason is :retired and hold.back_on is some(back_on) { back_on <= day }
  }
}

// The day on which it leaves the fleet for good, if it's to.
pub fn Service.retires_on(self) -> Day? { @holds.first_where(hold => hold.back_on is none)?.since }

// The first day, from `day` on, after which it's never held. It's none for a bike that's retired.
pub fn Service.free_from(self, day: Int) -> Int? {
  var free = day
  for hold in @holds { free = max(free, try hold.back_on) }
  free
}

// Every hold ends today, and `next` takes their place. With none, the bike is back in service.
pub fn Service.replaced_by(self, next: Hold?, today: Day) -> Service {
  claim if next is not some(hold) or hold.since >= today { result.has_past_of(self, today) }

  var holds = @holds.filter(hold => hold.since < today).map(hold => hold.cut_short(today))

  if next is some(hold) { holds.push(hold) }
  Service { holds }
}

// The holds that the office has ended are over by today, even if it ended them on a later date.
pub fn Service.put_back_by(self, today: Day) -> Service {
  claim result.has_past_of(self, today) and result.is_put_back_by(today)

  holds = @holds
    .map(hold => if hold.was_ended() { hold.cut_short(today) } else { hold })
    .filter(hold => hold.covers(hold.since))

  Service { holds }
}

// The holds that haven't begun start on the day `since`, but a stay waits for the one before it.
pub fn Service.handed_in_on(self, since: Day, today: Day) -> Service {
  claim if since >= today { result.has_past_of(self, today) }
  claim if @is_put_back_by(today) { result.is_put_back_by(today) }

  var holds = List<Hold>(), next_stay = since
  for at, hold in @holds {
    invariant next_stay >= since and holds.size == at

    start = if hold.reason is :workshop { next_stay } else { since }
    moved = if hold.since > today { hold.moved_to(start) } else { hold }
    if moved.reason is :workshop { next_stay = max(next_stay, moved.back_on else since) }
    holds.push(moved)
  }

  Service { holds }
}

// The workshop days that would fall in this ride are made up after it, in one stay with those that
// they reach. A retirement that would begin during the ride starts on the day after it, or is
// dropped if it had been ended by then.
pub fn Service.after_ride(self, ride: Journey) -> Service {
  claim every today: Day { result.keeps_all_but(self, ride.first, ride.last, today) }

  (since, back_on) = (ride.last + 1, @made_up_by(ride))
  joined = @holds.filter(hold => hold.reason is :workshop and ride.first <= hold.since < back_on)

  // The party may still be out, so all these days count as ordered, for the latest day chosen.
  chosen_day = joined.filter_map(hold => hold.chosen_day()).max() else back_on
  order = Order { days: back_on - since, chosen_day }
  stay = Hold { reason: :workshop, since, back_on, order }
  others = @holds
    .filter(hold => not joined.has(hold))
    .map(hold => if ride.covers(hold.since) { Hold { ..hold, since } } else { hold })

  Service {
    holds: (others + [stay]).filter(hold => hold.covers(hold.since)).sorted_by(hold => hold.since),
  }
}

// The first day out of the workshop, once each of its days during the ride has had a free one
// after.
fn Service.made_up_by(self, ride: Journey) -> Day {
  claim result > ride.last and not @is_held(:workshop, result)

  var owed = 0
  for day in ride.first..=ride.last {
    if @is_held(:workshop, day) and not @is_retired_for_a_while(day) { owed += 1 }
  }

  var day = ride.last + 1
  while owed > 0 or @is_held(:workshop, day) {
    if not @is_held(:workshop, day) and not @is_retired_for_a_while(day) { owed -= 1 }
    day += 1
  }

  day
}

// Whether the day is part of a retirement that the office has ended.
fn Service.is_retired_for_a_while(self, day: Int) -> Bool {
  @holds.any(hold => hold.reason is :retired and hold.was_ended() and hold.covers(day))
}

// An order is saved as the days that it would take if it ended on the chosen day.
pub data SavedOrder { since: Day, back_on: Day }
pub SavedOrder is Json

pub Order is StandIn {
  fn stand_in(self) -> SavedOrder {
    SavedOrder { since: @chosen_day - @days, back_on: @chosen_day }
  }

  fn from_stand_in(take saved: SavedOrder) -> Order? { Order.of_stay(saved.since, saved.back_on) }
}

// Every saved order can be read, and is saved again just as it was.
pub proof fn orders_read_back(saved: SavedOrder) {
  claim Order.from_stand_in(saved) is some(order) and order.stand_in() == saved
}

// Earlier versions of the page saved only a bike's latest hold, as one of the first three cases.
pub type Saved =
  | in_service
  | workshop(since: Day, back_on: Day)
  | retired(since: Day)
  | holds(List<Hold>)

pub Saved is Json

pub Service is StandIn {
  fn stand_in(self) -> Saved {
    if @holds.is_empty() { :in_service } else { :holds(@holds) }
  }

  fn from_stand_in(take saved: Saved) -> Service? {
    holds: List<Hold> = match take saved {
      :in_service => []
      :workshop(since, back_on) => [Hold { reason: :workshop, since, back_on }]
      :retired(since) => [Hold.retirement(since)]
      :holds(all) => all
    }

    Service { holds }
  }
}
