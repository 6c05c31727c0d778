// Reads back what the page shows. Some of these go to another screen to look.
import test_tabs { BrowserTab, css, role }

// The heading and the words of the question that the page is asking. It's empty if there's none.
pub fn question(tab: BrowserTab) -> Text { tab.texts(css("dialog.confirm :is(h2, p)")).join(" ") }

// The text of each cell in one column of a table, which is counted from 1.
pub fn column_texts(tab: BrowserTab, column: Int) -> List<Text> {
  tab.texts(css("tbody td:nth-child({column})"))
}

// Each bar in a bike's row of the timeline, with how many days it spans.
pub fn lane(tab: BrowserTab, bike: Int) -> List<(Text, Int)> {
  var bars = List<(Text, Int)>()
  for position in 1..=tab.count(css("[data-bike='{bike}'] .stretch")) {
    stretch = "[data-bike='{bike}'] .stretch:nth-of-type({position})"
    if tab.count(css("{stretch} .bar")) == 0 { continue }
    label = tab.attribute(css("{stretch} .bar"), "aria-label") else panic("a bar has no label")
    style = tab.attribute(css(stretch), "style") else panic("a stretch has no style")
    length = style.cut_text("--length:").1?.cut(';').0.trim().to_int()
    bars.push((label, length else panic("a stretch has no length")))
  }

  bars
}

// What a party's screen shows for its rider: their bike, or that they have none.
pub fn bike_shown(tab: BrowserTab, party: Str) -> Text {
  tab.click("Bookings")
  tab.click("{party}'s party")
  tab.texts(css(".rider :is(.plate, .badge)")).join(" ")
}

// The first screen's words on each rider who has no bike.
pub fn flags(tab: BrowserTab) -> List<Text> {
  tab.click("Map")
  found = tab.texts(css(".shortages p"))
  tab.click(css("nav a", text: "Van"))
  found
}

// Each day on the Van screen, followed by the road of each of its runs and what that carries.
pub fn runs_to_come(tab: BrowserTab) -> List<Text> {
  tab.click("Van")
  tab.texts(css(".when strong, .road strong, .loads li"))
}

// Each day, followed by each of its runs' road, number of bikes and distance.
pub fn listed(tab: BrowserTab) -> Text { tab.texts(css(".when strong, .road > *")).join(", ") }

// What each run carries, followed by its mark if it's booked.
pub fn cargo(tab: BrowserTab) -> List<Text> { tab.texts(css(".loads li, .run-tools .badge")) }

// Where the Bikes screen says that the first bike is today.
pub fn whereabouts(tab: BrowserTab) -> Text {
  tab.click(role(:link, "Bikes"))
  column_texts(tab, 4)[0]
}
