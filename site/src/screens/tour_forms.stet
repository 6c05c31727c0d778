// The forms for a tour and for a depot.
import text_search
import unicode
import widgets/combobox { Combobox }
import ../map/land { Land }
import ../office
import ../parts/form_dialog { FormDialog, Request }
import ../parts/labels { DepotOptions }
import ../rules/booking { Tour, TourDays, TourId }
import ../rules/depot { Depot, Spot, map_height, map_width }
import ../rules/trips { CleaningDays, DepotId, max_cleaning_days }
import ../towns
import ../words

pub view TourForm(known: TourId?, start: Tour, on.close) {
  var name = start.name
  var from = Int(start.from)
  var to = Int(start.to)
  var days: TourDays? = start.days

  live request = tour_request(known, unicode.trim(@name), DepotId(@from), DepotId(@to), @days)

  <FormDialog
    title={if known is none { "Add a tour" } else { "Edit {start.name}" }}
    accept="Save tour"
    request={@request}
    on.close={on.close()}
  >
    <label>"Name" <input value={edit @name} autocomplete="off"/></label>
    <div class="pair">
      <label>"From" <select value={edit @from}><DepotOptions/></select></label>
      <label>"To" <select value={edit @to}><DepotOptions/></select></label>
    </div>
    <label>
      "Days, with the first and the last"
      <input aria-label="Days, with the first and the last" inputmode="numeric" value={edit @days}/>
      <small>{words.days_range}</small>
    </label>
    if known is not none {
      <p class="muted">"Parties that have booked keep their own dates and depots."</p>
    }
  </FormDialog>
}

fn tour_request(
  known: TourId?,
  name: Str,
  from: DepotId,
  to: DepotId,
  typed_days: TourDays?,
) -> Request {
  if name.is_empty() { return :missing("Give the tour a name.") }
  days = typed_days else return :missing("Enter how many days it takes. {words.days_range}")
  :change(:save_tour(known, Tour { name, from, to, days }), "Saved {name}.")
}

pub view DepotForm(known: DepotId?, on.close) {
  var saved: Depot? = known.map(id => office.register.depots[id])
  var name = @saved?.name else ""
  var spot = @saved?.spot
  var chosen_spot = @saved?.spot
  var cleaning_days: CleaningDays = @saved?.cleaning_days else 1

  live suggestions =
    towns.all.map(town => town.name).filter(town => text_search.contains(town, @name))
  live request = depot_request(known, unicode.trim(@name), @spot, @cleaning_days)

  // A listed town's pin lasts only as long as its name, since Assen is also how Assendelft begins.
  fn rename(typed: Str) {
    @name = typed
    @spot = if towns.spot_of(typed) is some(town) { town } else { @chosen_spot }
  }

  <FormDialog
    title={if @saved is some(depot) { "Edit {depot.name}" } else { "Add a depot" }}
    class="wide"
    accept="Save depot"
    request={@request}
    on.close={on.close()}
  >
    <div class="pair">
      <div class="stack">
        <label>
          "Town"
          <Combobox
            text={@name}
            options={@suggestions}
            on.input={rename(value)}
            on.pick={rename(value)}
          >
            view row(town) { {town} }
          </Combobox>
        </label>
        <label>
          "Cleaning time"
          <select value={edit @cleaning_days}>
            for days in 0..=max_cleaning_days {
              <option value="{days}">
                {if days == 0 { "Overnight" } else { days.with_noun("day", "days") }}
              </option>
            }
          </select>
        </label>
        <small class="muted">
          "A bike that's left here is cleaned for this long after the day it arrives."
        </small>
        <small class="muted">"If the town isn't listed, click its place on the map."</small>
      </div>
      <SpotPicker spot={@spot} on.choose={(@spot, @chosen_spot) = (value, value)}/>
    </div>
  </FormDialog>
}

fn depot_request(
  known: DepotId?,
  name: Str,
  chosen: Spot?,
  cleaning_days: CleaningDays,
) -> Request {
  if name.is_empty() { return :missing("Give the depot a name.") }
  spot = chosen else return :missing("Choose a town from the list, or click its place on the map.")
  :change(:save_depot(known, Depot { name, spot, cleaning_days }), "Saved {name}.")
}

const km_per_key = 5

view SpotPicker(spot: Spot?, on.choose: Spot) {
  fn nudge(east: Int, south: Int) {
    from = spot else Spot { x: map_width / 2, y: map_height / 2 }
    on.choose(Spot.nearest(F64(from.x + east), F64(from.y + south)))
  }

  <svg
    class="map picker"
    viewBox="0 0 {map_width} {map_height}"
    role="button"
    tabindex="0"
    aria-label="The depot's place. The arrow keys move it."
    on.keydown.left.prevent={nudge(-km_per_key, 0)}
    on.keydown.right.prevent={nudge(km_per_key, 0)}
    on.keydown.up.prevent={nudge(0, -km_per_key)}
    on.keydown.down.prevent={nudge(0, km_per_key)}
    on.click={on.choose(
      Spot.nearest(event.x * F64(map_width) / event.width, event.y * F64(map_height) / event.height)
    )}
  >
    <Land/>
    for id, other in office.register.depots key Int(id) {
      <circle cx={other.spot.x} cy={other.spot.y} r="4" fill="gray"/>
    }
    if spot is some(chosen) { <circle class="pin" cx={chosen.x} cy={chosen.y} r="9"/> }
  </svg>
}
