// The forms for booking the driver for any road, and for moving a run.
import time
import ../office
import ../parts/form_dialog { FormDialog, Request }
import ../parts/labels { DepotOptions }
import ../rules/trips { DepotId }
import ../rules/van { Run }
import ../words

pub view BookRun(first_depot: DepotId, second_depot: DepotId, on.close) {
  var date: time.Date? = words.date_of(office.today + 1)
  var from = Int(first_depot)
  var to = Int(second_depot)

  live request: Request = match @date {
    some(chosen) => {
      run = Run { day: chosen.day_number(), from: DepotId(@from), to: DepotId(@to) }
      :change(:book_run(run), "Booked the run {words.run(run)}.")
    }
    none => :missing("Choose the day of the run.")
  }

  <FormDialog title="Book a run" accept="Book the driver" request={@request} on.close={on.close()}>
    <p>"It keeps its day and road until you move or release it. Its load is planned for you."</p>
    <label>"Day" <input type="date" value={edit @date}/></label>
    <div class="pair">
      <label>"From" <select value={edit @from}><DepotOptions/></select></label>
      <label>"To" <select value={edit @to}><DepotOptions/></select></label>
    </div>
  </FormDialog>
}

pub view MoveRun(run: Run, on.close) {
  var date: time.Date? = words.date_of(run.day)

  live request: Request = match @date.map(chosen => chosen.day_number()) {
    some(day) => :change(:move_run(run, day), "Booked the run {words.run(Run { ..run, day })}.")
    none => :missing("Choose the run's new day.")
  }

  <FormDialog
    title="Move the run {words.run(run)}"
    accept="Move the run"
    request={@request}
    on.close={on.close()}
  >
    <p>"The driver is then booked for its new day."</p>
    <label>"New day" <input type="date" value={edit @date}/></label>
  </FormDialog>
}
