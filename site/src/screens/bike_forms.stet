// The forms for adding bikes, for changing one's type or frame, for sending one to the workshop,
// and for saying where one really is.
import time
import ../office
import ../parts/form_dialog { FormDialog, Request }
import ../parts/labels { DepotOptions }
import ../rules/bike { BikeNumber }
import ../rules/change { BikeCount }
import ../rules/fleet
import ../rules/sizing { Frame, Kind, Model }
import ../rules/trips { DepotId }
import ../words

pub view AddBikes(first_depot: DepotId, on.close) {
  var model = Model { kind: :trekking, frame: :m }
  var depot = Int(first_depot)
  var count: BikeCount? = 1
  var first = BikeNumber.of((office.schedule.bikes.keys().max() else 0) + 1)

  live request: Request = match (@first, @count) {
    (some(number), some(many)) =>
      :change(:add_bikes(number, many, @model, DepotId(@depot)), "Added {words.bikes(many)}.")
    (_, none) => :missing("Enter how many bikes there are. {words.bike_count_range}")
    (none, _) => :missing("Enter the number of the first bike. {words.bike_number_range}")
  }

  <FormDialog title="Add bikes" accept="Add to the fleet" request={@request} on.close={on.close()}>
    <ModelFields model={edit @model}/>
    <label>"Depot" <select value={edit @depot}><DepotOptions/></select></label>
    <div class="pair">
      <label>
        "How many" <input aria-label="How many" inputmode="numeric" value={edit @count}/>
        <small>{words.bike_count_range}</small>
      </label>
      <label>
        "Numbered from" <input aria-label="Numbered from" inputmode="numeric" value={edit @first}/>
        <small>{words.bike_number_range}</small>
      </label>
    </div>
  </FormDialog>
}

view ModelFields(edit model: Model) {
  <label>
    "Type"
    <select value={edit @model.kind}>
      for kind in Kind.all { <option value={kind.name}>{kind.label}</option> }
    </select>
  </label>
  <label>
    "Frame"
    <select value={edit @model.frame}>
      for frame in Frame.all {
        <option value={frame.name}>"{frame.cm} cm, for riders of {words.heights(frame)}"</option>
      }
    </select>
  </label>
}

// `current` is what the bike is as the form opens.
pub view ChangeModel(number: BikeNumber, current: Model, on.close) {
  var model = current

  live request: Request =
    :change(:change_model(number, @model), "{words.bike(number)} is now {@model.label()}.")

  <FormDialog
    title="Change the type or frame of {words.bike(number)}"
    accept="Change the bike"
    request={@request}
    on.close={on.close()}
  >
    <p>
      "This counts from today, and the bike keeps its number. "
      "Riders whom it no longer suits get another if there is one."
    </p>
    <ModelFields model={edit @model}/>
  </FormDialog>
}

const usual_workshop_days = 3

pub view SendToWorkshop(number: BikeNumber, on.close) {
  live since = fleet.hands_in_on(office.schedule, number, office.today)
  var back_on: time.Date? = words.date_of(@since + usual_workshop_days)

  live request: Request = match @back_on {
    some(date) => :change(
      :send_to_workshop(number, date.day_number()),
      "{words.bike(number)} is booked into the workshop.",
    )
    none => :missing("Choose the day that it can be ridden again.")
  }

  <FormDialog
    title="Send {words.bike(number)} to the workshop"
    accept="Send"
    request={@request}
    on.close={on.close()}
  >
    <p>
      if @since > office.today {
        "It finishes its trip first, and goes in on {words.day(@since)}. "
      }
      "Its next riders get other bikes where they have to."
    </p>
    <label>"Ready again on" <input type="date" value={edit @back_on}/></label>
  </FormDialog>
}

pub view CorrectPlace(number: BikeNumber, on.close) {
  var chosen: Int? = none

  live recorded = office.schedule.bikes.get(number)?.depot_on(office.today)
  live request: Request = match @chosen.map(id => DepotId(id)) {
    some(depot) =>
      :change(:correct_place(number, depot), "{words.bike(number)} is now in {words.depot(depot)}.")
    none => :missing("Choose the depot where it stands.")
  }

  <FormDialog
    title="Where is {words.bike(number)} really?"
    accept="Correct the record"
    request={@request}
    on.close={on.close()}
  >
    <p>
      if @recorded is some(depot) { "The register has it in {words.depot(depot)}. " }
      "Earlier days stay as they are, and any cleaning or workshop days run on."
    </p>
    <label>
      "Today it stands in"
      <select value={edit @chosen}>
        <option value="">"Choose a depot"</option>
        <DepotOptions except={@recorded}/>
      </select>
    </label>
  </FormDialog>
}
