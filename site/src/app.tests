import test_tabs { css, open_blank_tab }
import ./fixtures { open_with, spring }
import ./rules/register { Register }

with test_tabs

const screens = ["Timeline", "Bookings", "Van", "Bikes", "Tours", "Backups", "Map"]

test "every screen opens from the menu, even with nothing in the register" {
  tab = open_with(Register(), "/nowhere")
  for screen in screens {
    tab.click(screen)
    expect tab.count(css("h1")) == 1 and not tab.is_visible("Back to the map")
    if screen != "Backups" { expect tab.texts(css("nav [aria-current]")) == [screen] }
  }
}

test "every screen fits a phone" {
  set_time_limit(120s)

  tab = open_blank_tab()
  tab.resize(360, 740)
  for address in [
    "/", "/timeline", "/bookings", "/bookings/20", "/bookings/20/edit", "/vans", "/bikes", "/tours",
  ] {
    tab.visit(address)
    expect not tab.overflows_horizontally(css("html"))
  }
}

test "clicking and typing at random never breaks the page" {
  set_time_limit(240s)

  tab = open_with(spring(), each("/bookings/5", "/bookings/new", "/bikes", "/tours"))
  tab.set_allowed(:dialogs, true)
  tab.run_random_steps(60)
}
