import json
import test_tabs { BrowserTab, css, open_blank_tab, role }
import ./office { Saved }
import ./rules/register { Register }
import ./testing/march { spring }
import ./testing/page { open_with }

with test_tabs

const screens = ["Timeline", "Bookings", "Van", "Bikes", "Tours", "Backups", "Map"]

test "every screen opens from the menu, even with nothing in the register" {
  tab = open_with(Register(), "/nowhere")
  for screen in screens {
    tab.click(screen)
    expect tab.count(css("h1")) == 1 and not tab.is_visible("Back to the map")
    if screen != "Backups" { expect tab.texts(css("nav [aria-current]")) == [screen] }
  }
}

test "every screen fits a phone" {
  set_time_limit(120s)

  tab = open_blank_tab()
  tab.resize(360, 740)
  for address in [
    "/", "/timeline", "/bookings", "/bookings/20", "/bookings/20/edit", "/vans", "/bikes", "/tours",
  ] {
    tab.visit(address)
    expect not tab.overflows_horizontally(css("html"))
  }
}

// Opens a form that's ready to be saved, and returns it with the button that does so.
fn filled_form(name: Str) -> (BrowserTab, Text) {
  (address, opener, button) = match name {
    "booking" => ("/bookings/6", "Edit", "Save booking")
    "bikes" => ("/bikes", "Add bikes", "Add to the fleet")
    else => ("/tours", "Edit Cheese Trail", "Save tour")
  }

  tab = open_with(spring(), address)
  tab.click(opener)
  (tab, button)
}

test "every number field answers a wrong entry with just the range that it takes" {
  (form, fields): (Str, List<(Str, Int, Int)>) = each(
    ("booking", [("Days", 1, 90), ("Height of rider 1", 120, 215)]),
    ("bikes", [("How many", 1, 200), ("Numbered from", 1, 99_999)]),
    ("tour", [("Days, with the first and the last", 1, 90)]),
  )

  (tab, button) = filled_form(form)
  expect tab.count(css("input[inputmode], input[type=number]")) == fields.size

  (field, least, most) = fields[each(0..fields.size)]
  range = "from {least} to {most}"
  marked = "input:invalid, input[aria-invalid=true]"
  for wrong in ["{least - 1}", "{most + 1}", "-{least}", "{least}.5", "many", ""] {
    tab.type(field, wrong)
    expect tab.has_text(css("form"), range)
    expect tab.count(css(marked)) == if wrong.is_empty() { 0 } else { 1 }
    tab.click(button)
    expect tab.has_text(role(:alert), range) and tab.value(field) == wrong
    expect tab.stored(:local, "register") == json.encode(Saved { register: spring() })
  }

  for right in [least, most] {
    tab.type(field, "{right}")
    expect tab.count(css(marked)) == 0
  }
}

// These are the forms that have buttons besides those that save and close them.
test "no button of a form wipes a wrong number or date in any of its fields" {
  set_time_limit(120s)

  (address, openers, numbers, dates): (Str, List<Str>, List<Str>, List<Str>) = each(
    ("/bookings/5/edit", [], ["Days", "Height of rider 1"], ["First day"]),
    ("/bookings/5/edit", [], ["Height of rider 1"], []),
    (
      "/vans",
      ["Limits…", "Add a day off"],
      ["Most bikes on a run", "Most runs in a day"],
      ["Day off 1"],
    ),
  )

  tab = open_with(spring(), address)
  for opener in openers { tab.click(opener) }
  slips = numbers.map(field => (field, "999")) + dates.map(field => (field, "20270-03-01"))
  for (field, slip) in slips { tab.type(field, slip) }

  buttons = [
    "Add rider",
    "Compare nearby days",
    "Remove rider 2",
    "Add a day off",
    "Remove day off 2",
  ]
  for button in buttons {
    if not tab.is_visible(button) { continue }
    tab.click(button)
    expect slips.map(it => tab.value(it.0)) == slips.map(it => Text(it.1))
    expect not tab.screen().contains("may not have been saved")
  }
}

test "clicking and typing at random never breaks the page" {
  set_time_limit(240s)

  tab = open_with(spring(), each("/bookings/5", "/bookings/new", "/bikes", "/tours"))
  tab.set_allowed(:dialogs, true)
  tab.run_random_steps(60)
}
