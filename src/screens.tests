// What the scenes share for reading the screens and finding their way about them.
import test_tabs { BrowserTab, css }

// ## The board

// A silo's range, its estimate if it has one, its book and any finding.
pub fn card(tab: BrowserTab, position: Int = 1) -> List<Text> {
  tab.texts(css(".silo-card:nth-child({position}) :is(.stated, .estimate, .book, .status)"))
}

// The mill's range, its estimate if it has one, and which silos those cover.
pub fn mill_total(tab: BrowserTab) -> List<Text> { tab.texts(css(".stats > .double dd")) }

// How many silos need a look, which they are, and how many sheets aren't accepted yet.
pub fn mill_to_do(tab: BrowserTab) -> List<Text> { tab.texts(css(".stats > :not(.double) dd")) }

// ## A fill's screen

// Its range, its estimate if it has one, and its book.
pub fn fill_figures(tab: BrowserTab) -> List<Text> {
  tab.texts(css(".stats :is(dt + dd, .estimate)"))
}

// The small print below those: how wide any range is, and the sum that gives the book.
pub fn fill_working(tab: BrowserTab) -> List<Text> {
  tab.texts(css(".stats dd + dd:not(.estimate)"))
}

pub fn weight_per_meter(tab: BrowserTab) -> Text {
  tab.texts(css("hgroup p"))[0].split_text(" · ").list()[2]
}

pub fn open_book_form(tab: BrowserTab) { manage(tab, "Correct the book…") }

pub fn open_emptying(tab: BrowserTab, empty_at: Str) {
  manage(tab, "Declare it empty…")
  tab.type("Empty at", empty_at)
}

pub fn open_take_back(tab: BrowserTab) { manage(tab, "Take back the last emptying…") }

pub fn manage(tab: BrowserTab, item: Str) {
  tab.click("Manage")
  tab.click(item)
}

// ## A sheet's form

// What it says of the sheet before, and of any after.
pub fn neighbors(tab: BrowserTab) -> List<Text> { tab.texts(css(".previous, .next")) }

// ## The inbox

// What accepting the sheet would do.
pub fn outlook_of(tab: BrowserTab, number: Int) -> List<Text> {
  tab.texts(css("article:has([href='/sheets/{number}']) .outlook p"))
}

// ## Any screen

// Each step presses its target, or types its value there if it has one.
pub fn follow(tab: BrowserTab, steps: [(Text, Text)]) {
  for (target, typed) in steps {
    if typed.is_empty() { tab.click(target) } else { tab.type(target, typed) }
  }
}
