// Adds, edits and removes the depots and the tours.
part of register

fn Register.take_id(edit self) -> Int {
  @next_id += 1
  @next_id - 1
}

fn Register.save_depot(edit self, known: DepotId?, depot: Depot) {
  if known is some(id) and not @depots.has(id) { fail Refusal.gone }
  name = unicode.name_key(depot.name)
  if @depots.any((id, other) => id != known and unicode.name_key(other.name) == name) {
    fail Refusal.name_taken
  }

  id = known else DepotId(@take_id())
  @depots[id] = depot
}

fn Register.remove_depot(edit self, id: DepotId, today: Day) {
  @van.leave_depot(id, today)
  if @used_depots().has(id) { fail Refusal.depot_in_use }
  @depots.retain((other, _) => other != id)
}

fn Register.used_depots(self) -> Set<DepotId> {
  var used = List<DepotId>()
  for _, tour in @tours { used.extend([tour.from, tour.to]) }
  for _, booking in @schedule.bookings { used.extend([booking.journey.from, booking.journey.to]) }
  for _, bike in @schedule.bikes {
    used += bike.trips.map(trip => trip.journey.to) + [bike.home]
    used += bike.corrections.map(correction => correction.depot)
  }

  Set.of(used)
}

fn Register.save_tour(edit self, known: TourId?, tour: Tour) {
  if known is some(id) and not @tours.has(id) { fail Refusal.gone }
  if not @depots.has(tour.from) or not @depots.has(tour.to) { fail Refusal.gone }
  id = known else TourId(@take_id())
  @tours[id] = tour
}

fn Register.remove_tour(edit self, id: TourId) {
  if @schedule.bookings.any((_, booking) => booking.tour == id) { fail Refusal.tour_in_use }
  @tours.retain((other, _) => other != id)
}
