// Opens the page, whose clock starts on Monday 1 March 2027 in a test, and reads what it shows.
import json
import test_tabs { BrowserTab, css, open_blank_tab, open_tab, wait }
import ../office { Saved }
import ../rules/register { Register }

pub fn open_with(register: Register, address: Str) -> BrowserTab { open_on(1, register, address) }

pub fn open_on(day_of_march: Int, register: Register, address: Str) -> BrowserTab {
  tab = open_blank_tab()
  if day_of_march > 1 { wait((day_of_march - 1) * 24h) }
  tab.store(:local, "register", json.encode(Saved { register }))
  tab.visit(address)
  tab
}

// Closes the page and opens it again on a later day. To leave it open that long is slow in
// Chromium.
pub fn reopen(tab: BrowserTab, days_later: Int, address: Str) -> BrowserTab {
  tab.close()
  wait(days_later * 24h)
  open_tab(address)
}

// The text of each cell in one column of a table, which is counted from 1.
pub fn column_texts(tab: BrowserTab, column: Int) -> List<Text> {
  tab.texts(css("tbody td:nth-child({column})"))
}

// Each bar in a bike's row of the timeline, with how many days it spans.
pub fn lane(tab: BrowserTab, bike: Int) -> List<(Text, Int)> {
  var bars = List<(Text, Int)>()
  for position in 1..=tab.count(css("[data-bike='{bike}'] .stretch")) {
    stretch = "[data-bike='{bike}'] .stretch:nth-of-type({position})"
    if tab.count(css("{stretch} .bar")) == 0 { continue }
    label = tab.attribute(css("{stretch} .bar"), "aria-label") else panic("a bar has no label")
    style = tab.attribute(css(stretch), "style") else panic("a stretch has no style")
    length = style.cut_text("--length:").1?.cut(';').0.trim().to_int()
    bars.push((label, length else panic("a stretch has no length")))
  }

  bars
}
