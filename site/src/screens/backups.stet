// Keeps a copy of the register, or replaces the whole of it.
import browser
import icons { Icon }
import json
import router
import uploads { FileButton }
import widgets/dialog
import widgets/toasts
import ../office { Saved }
import ../parts/layout { Layout }
import ../rules/register { Register }
import ../words

pub view Backups() at "/backups" in Layout {
  <title>"Backups · One-Way Fleet"</title>
  <header>
    <hgroup>
      <h1>"Backups"</h1>
      <p>
        "The register is kept in this browser and nowhere else. It has {contents(office.register)}."
      </p>
    </hgroup>
  </header>
  <ul class="list">
    <UnreadableRegisters/>
    <li>
      <div>
        "Keep a copy"
        <small>"One file with everything, which also opens on another computer."</small>
      </div>
      <button class="primary" on.click={download()}><Icon name={icons.download}/>"Download"</button>
    </li>
    <li>
      <div>"Restore a copy"<small>"It takes the place of what's here."</small></div>
      <FileButton accept=".json" multiple={false} on.files={for file in value { restore(file) }}>
        <Icon name={icons.upload}/>"Choose a file"
      </FileButton>
    </li>
    <li>
      <div>
        "Start your own register"<small>"Add your depots, then your tours and bikes."</small>
      </div>
      <button on.click={await start_empty()}>"Start empty"</button>
    </li>
    <li>
      <div>"Look around"<small>"A made-up company in the middle of its season."</small></div>
      <button on.click={await load_sample()}>"Load the sample"</button>
    </li>
  </ul>
}

view UnreadableRegisters() {
  var texts = List<Text>()

  task look_for_them {
    restart on office.is_unreadable

    @texts = office.unreadable_registers()
  }

  for at, text in @texts key at {
    number = if @texts.size > 1 { " {at + 1}" } else { "" }
    <li>
      <div>
        "Unreadable register{number}"
        <small>"It was set aside, and the file has it exactly as it was stored."</small>
      </div>
      <button
        aria-label="Download as it is: unreadable register{number}"
        on.click={Files.download(File([text], "bike-fleet-unreadable-{at + 1}.json"))}
      >
        <Icon name={icons.file_exclamation_point}/>"Download as it is"
      </button>
    </li>
  }
}

fn contents(register: Register) -> Text {
  bookings = register.schedule.bookings.size.with_noun("booking", "bookings")
  "{words.bikes(register.schedule.bikes.size)} and {bookings}"
}

fn download() {
  Files.download(File([json.encode(office.saved)], "bike-fleet-{words.date_of(office.today)}.json"))
}

action restore(file: File) {
  skip if running

  text = await Files.read_text(file) else ""
  backup = json.try_decode<Saved>(text) else return toasts.show(
    "That file isn't a backup of this register, or it's damaged.",
    kind: :error,
  )

  planned_on = backup.register.planned_on(office.today)
  if not backup.register.has_depots_cleaning_times(planned_on) {
    return toasts.show(
      "That backup has a tour whose cleaning time isn't its depot's. It's damaged, or this device's date is too early.",
      kind: :error,
    )
  }

  if not backup.register.keeps_limits(planned_on) {
    return toasts.show("That backup is damaged: its plan breaks the van's limits.", kind: :error)
  }

  if await replace_with(backup) {
    toasts.show("Restored {contents(backup.register)}.", kind: :success)
  }
}

fn start_empty() {
  if await replace_with(Saved { register: Register() }) { router.push("/tours") }
}

fn load_sample() {
  if await replace_with(office.sample_for(office.today)) { router.push("/") }
}

// Asks first, unless there's nothing of the person's own to lose.
fn replace_with(saved: Saved) -> Bool {
  is_sure = not office.has_own_work
    or await dialog.confirm(
      "Replace the whole register?",
      detail: "Its {contents(office.register)} will go. Download a copy first if you may want them back.",
      accept: "Replace",
      is_destructive: true,
    )

  if is_sure { office.replace_all(saved) }
  is_sure
}
