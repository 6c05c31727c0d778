// The first screen: a map of the fleet on any day, and what happens on that day.
import icons { Icon }
import ../map/fleet_map { FleetMap }
import ../office
import ../parts/layout { Layout }
import ../rules/outlook { Census }
import ../rules/trips { Day }
import ../words
import ./agenda { Agenda, DepotStock, Shortages }

const days_back = 14
const least_days_ahead = 14
const time_per_day = 900ms

pub view Overview() at "/" in Layout {
  // It's counted from today, so that a page that's left open moves on with the calendar.
  var offset = 0
  var is_playing = false

  live last_day = office.schedule.bookings.values().map(it => it.journey.ready_on()).max()
  live last_offset = max(least_days_ahead, (@last_day else 0) - office.today)
  live day: Day = office.today + @offset
  live census = outlook.census(office.schedule, @day)

  task play {
    run while @is_playing

    if @offset >= @last_offset { @offset = 0 }
    while @offset < @last_offset {
      await sleep(time_per_day)
      @offset += 1
    }

    @is_playing = false
  }

  fn go_to(target: Int) {
    (@offset, @is_playing) = (target.clamp(-days_back, @last_offset), false)
  }

  <title>"One-Way Fleet"</title>
  <header>
    <hgroup>
      <h1>{words.day(@day)} " " <small class="muted">{words.from_today(@day)}</small></h1>
      <p class="whereabouts">{describe(@census)}</p>
    </hgroup>
    <a class="button primary" href="/bookings/new"><Icon name={icons.plus}/>"New booking"</a>
  </header>
  <div class="row days">
    <button on.click={@is_playing = not @is_playing}>
      if @is_playing { <Icon name={icons.pause}/>"Pause" } else { <Icon name={icons.play}/>"Play" }
    </button>
    <button class="ghost icon" aria-label="Day before" on.click={go_to(@offset - 1)}>
      <Icon name={icons.chevron_left}/>
    </button>
    <input
      type="range"
      aria-label="Day"
      aria-valuetext={words.day(@day)}
      min={-days_back}
      max={@last_offset}
      value={@offset}
      on.input={go_to(value)}
    />
    <button class="ghost icon" aria-label="Day after" on.click={go_to(@offset + 1)}>
      <Icon name={icons.chevron_right}/>
    </button>
    <button class="ghost" disabled={@offset == 0} on.click={go_to(0)}>"Today"</button>
  </div>
  <div class="overview">
    <FleetMap day={@day} census={@census}/>
    <div class="stack beside">
      if office.saved.is_sample {
        <p class="alert">
          <span>
            "This is a sample company. Press Play to watch its season, or cancel a booking to see who was counting on it. "
            <a href="/backups">"Start your own register"</a>
          </span>
        </p>
      }
      <Shortages/>
      <Agenda day={@day}/>
      <DepotStock census={@census}/>
    </div>
  </div>
}

fn describe(census: Census) -> Text {
  "{words.bikes(census.riding)} on tour, {census.in_van} in the van and {census.in_depots()} at the depots"
}
