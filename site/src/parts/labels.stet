// Small pieces that several screens show.
import ../office
import ../rules/trips { DepotId, Journey }
import ../words

const hues = [38, 250, 150, 310, 200, 95, 355, 275, 175, 65]

// Each depot has a color, which is the same on the map, on the timeline and beside its name.
pub fn hue(depot: DepotId) -> Int {
  hues[(office.register.depots.keys().find(depot) else 0) % hues.size]
}

pub view DepotName(id: DepotId) {
  <span class="depot-name" style.--hue={hue(id)}>{words.depot(id)}</span>
}

pub view Route(from: DepotId, to: DepotId) {
  <span class="route"><DepotName id={from}/>" → "<DepotName id={to}/></span>
}

pub view DepotOptions(except: DepotId? = none) {
  for id, depot in office.register.depots key Int(id) {
    if id == except { continue }
    <option value="{Int(id)}">{depot.name}</option>
  }
}

pub table Stage | label: Str    | tone: Literal {
  upcoming      | "Upcoming"    | ""
  on_the_road   | "On the road" | "success"
  finished      | "Finished"    | "muted"
}

pub fn stage_of(journey: Journey) -> Stage {
  if journey.last < office.today { return :finished }
  if journey.has_started(office.today) { :on_the_road } else { :upcoming }
}

pub view StageBadge(stage: Stage) {
  <span class="status {stage.tone}">{stage.label}</span>
}
