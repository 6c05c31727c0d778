// The frame round every screen.
import icons { Icon }
import router
import widgets/dialog
import widgets/shortcuts { Command }
import widgets/toasts
import widgets/tooltips
import ../office
import ../words
import ./commit

type Shortcut = undo | redo

const commands = [
  Command { id: Shortcut.undo, label: "Undo", keys: "mod+z" },
  Command { id: Shortcut.redo, label: "Redo", keys: "mod+shift+z" },
]

// What changes may be on another screen, so a toast says that something has.
fn run(shortcut: Shortcut) {
  match shortcut {
    :undo => if office.undo() { toasts.show("Undid the last change.") }
    :redo => if office.redo() { toasts.show("Made the change again.") }
  }
}

pub view Layout(children: view()) {
  var listener = shortcuts.Listener()

  // In the booking form, Ctrl+Z would be meant for what's being typed, and not for the register.
  live is_in_form = router.segments() is ["bookings", "new"] | ["bookings", _, "edit"]

  <div
    class="shell side"
    on.keydown={
      if not @is_in_form and @listener.press(event, commands) is some(shortcut) { run(shortcut) }
    }
  >
    <header>
      <a class="brand" href="/"><Icon name={icons.bike}/>"One-Way Fleet"</a>
      <nav aria-label="Main">
        <NavLink to="/" icon={icons.map}>"Map"</NavLink>
        <NavLink to="/timeline" icon={icons.chart_gantt}>"Timeline"</NavLink>
        <NavLink to="/bookings" icon={icons.users}>"Bookings"</NavLink>
        <NavLink to="/vans" icon={icons.truck}>"Van"</NavLink>
        <NavLink to="/bikes" icon={icons.bike}>"Bikes"</NavLink>
        <NavLink to="/tours" icon={icons.route}>"Tours"</NavLink>
      </nav>
      <div class="row tools">
        <button
          class="ghost icon"
          aria-label="Undo"
          data-tip="Undo"
          disabled={not office.can_undo}
          on.click={run(:undo)}
        >
          <Icon name={icons.undo_2}/>
        </button>
        <button
          class="ghost icon"
          aria-label="Redo"
          data-tip="Redo"
          disabled={not office.can_redo}
          on.click={run(:redo)}
        >
          <Icon name={icons.redo_2}/>
        </button>
        <a class="button ghost icon end" href="/backups" aria-label="Backups" data-tip="Backups">
          <Icon name={icons.archive}/>
        </a>
      </div>
    </header>
    <main class="flow"><StorageWarning/><ClockWarning/>children()</main>
    <dialog.ConfirmDialog/>
    <toasts.ToastList/>
    <tooltips.Tooltips/>
  </div>
}

view StorageWarning() {
  live leaving = router.hold_before_leaving(office.has_save_failed, "Lose the unsaved changes?")

  // Moving between screens loses nothing, so only the browser asks, before a reload or a close.
  task let_links_pass {
    run while @leaving.is_held

    @leaving.go_on()
  }

  if office.has_save_failed {
    <p class="alert danger" role="alert">
      <span>
        "This browser couldn't save your last change. "
        <a href="/backups">"Download a backup"</a>
        " before you close the page."
      </span>
    </p>
  } else if office.is_unreadable {
    <p class="alert danger" role="alert">
      <span>
        "What was saved in this browser can't be read, so this is the sample. "
        <a href="/backups">"Restore a backup"</a>
      </span>
    </p>
  }
}

view ClockWarning() {
  fn correct_date() {
    is_sure = await dialog.confirm(
      "Is today really {words.full_date(office.today)}?",
      detail: "Tours that start after that day will count as not started, and may get other bikes. Bikes that were put at another depot by hand after that day go back.",
      accept: "Yes, go by this date",
      is_destructive: true,
    )

    if is_sure {
      commit.apply(:correct_date, "The register now goes by this device's date.")
    }
  }

  if office.register.is_ahead_of(office.today) and office.register.changed_on is some(day) {
    <div class="alert danger" role="alert">
      <div class="stack">
        <p>
          "This device says that it's {words.full_date(office.today)}, but the register was last changed on {words.full_date(day)}. Set the device's clock before you change anything."
        </p>
        <div><button on.click={await correct_date()}>"The clock is right…"</button></div>
      </div>
    </div>
  }
}

view NavLink(to: Href, icon: icons.Drawing, children: view()) {
  live is_current = "/{router.segments().first() else ""}" == "{to}"

  <a href={to} aria-current={if @is_current { "page" }}>
    <Icon name={icon}/>children()
  </a>
}
