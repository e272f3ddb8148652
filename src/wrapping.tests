// Where the page's lines break. A test that measures the page runs in Chromium.
import test_tabs { css }
import server/scenarios { TestClient }
import ./account { joined, signed_in }
import ./main { play }
import ./mill {
  accept_sheet, add_silo, ago, correct_depth, discard_sheet, empty_silo, hand_in_sheet,
  largest_gauge, measure, renamed, return_sheet, set_book, set_gauge, set_reading_aside,
  set_tolerances, take_back_emptying, usual_gauge,
}
import ./screens { follow }
import ./silos { Settings }

const tickets = "WB20417,WB20418,WB20419,WB20420,WB20421,WB20422,WB20423,WB20424"

// A figure and its unit, if the screen has them with a space that a line can break at.
fn breakable_figure(screen: Str) -> Text? {
  words = screen.replace("\n", " ").split(' ').list()
  for at in 1..words.size {
    is_unit = ["t", "m"].any(unit => ["", ".", ",", ":"].any(mark => words[at] == "{unit}{mark}"))
    if is_unit and words[at - 1].bytes.last()?.is_digit() == true {
      return "{words[at - 1]} {words[at]}"
    }
  }

  none
}

test "a note of ticket numbers and the longest names can be read on a phone"
    with scenarios, test_tabs {
  set_time_limit(3m)
  play(() => {
    (miller, hand) = (signed_in("admin"), renamed(joined("ann"), "W".repeat(100)))
    silo_id = add_silo(miller, "M".repeat(40))
    _ = hand_in_sheet(hand, silo_id, 10, note: tickets)
    tab = miller.open_tab("/")
    tab.resize(360, 740)
    for address in ["/", "/silos/{silo_id}", "/sheets", "/people", "/sheets/1", "/inbox"] {
      tab.visit(address)
      expect (address, tab.overflows_horizontally(css("html"))) == (address, false)
    }

    expect tab.texts(css("blockquote")) == [tickets]
    expect not tab.overflows_horizontally(css("article, blockquote"))
  })
}

test "a figure in the inbox keeps its unit" with scenarios, test_tabs {
  play(() => {
    miller = signed_in("admin")
    _ = hand_in_sheet(miller, add_silo(miller, "North"), 10)
    tab = miller.open_tab("/inbox")
    expect tab.texts(css(".outlook p"))[0].ends_with("390.00 – 410.00 t.")
    expect breakable_figure(tab.screen()) is none
  })
}

test "the list of accepted sheets fits a tablet, with its allowances" with scenarios, test_tabs {
  play(() => {
    miller = signed_in("admin")
    north = add_silo(miller, "North")
    set_tolerances(miller, north, 0, 0.5, 1)
    _ = measure(miller, north, 10, moved_in: 600, moved_out: 600)
    tab = miller.open_tab("/silos/{north}")
    tab.resize(800, 740)
    expect not tab.overflows_horizontally(css("html, .data-table"))
  })
}

// ## Every screen

const longest_text = "W".repeat(500)

// Every name, note and reason is as long as it may be, with no spaces, and the figures are the
// largest too. The silo has a conflict, and sheets in every status. Returns the head miller and the
// silo's id.
fn open_wordy_mill() -> (TestClient, Text) {
  miller = renamed(signed_in("admin"), "W".repeat(100))
  hand = renamed(joined("m".repeat(60)), "M".repeat(100))
  settings = Settings { name: "W".repeat(40), wheat: "W".repeat(60), gauge: largest_gauge }
  id = miller.send(Server.silos.add(settings, 1_000_000))
  _ = miller.send(
    Server.silos.add(Settings { ..settings, name: "Q".repeat(40), is_in_use: false }, 0)
  )
  for hours in [8, 7, 6, 5, 4, 2, 3] {
    _ = hand_in_sheet(
      hand,
      id,
      0,
      moved_in: 1_000_000,
      moved_out: 100_000,
      at: ago(1h * hours),
      note: longest_text,
    )
  }

  for number in [1, 2, 3, 6] { accept_sheet(miller, number) }
  set_reading_aside(miller, 3, reason: longest_text)
  return_sheet(miller, 4, reason: longest_text)
  discard_sheet(miller, 5)
  set_reading_aside(miller, 6, reason: longest_text)
  return_sheet(miller, 6, reason: longest_text)
  correct_depth(hand, 6, 1)
  set_book(miller, id, 5, reason: longest_text)
  return_sheet(miller, hand_in_sheet(miller, id, 0, note: longest_text), reason: longest_text)
  _ = measure(miller, add_silo(miller, "M".repeat(40), opening_book: 1_000_000), 10)
  (miller, id)
}

// An address, and what's then pressed. A step with a value types that.
fn ways_in(id: Str) -> List<(Text, List<(Text, Text)>)> {
  silo: Text = "/silos/{id}"
  screens: List<Text> = [
    "/", silo, "{silo}/hand-in", "{silo}/settings", "/inbox", "/sheets", "/sheets/3", "/sheets/6",
    "/sheets/8/correct", "/people", "/account",
  ]

  screens.map(address => (copy address, List<(Text, Text)>())) + [
    (silo, [("Manage", ""), ("Declare it empty…", ""), ("Empty at", "2027-03-01T00:00")]),
    (silo, [("Manage", ""), ("Correct the book…", "")]),
    ("{silo}/settings", [("Height (m)", "101"), ("Save", "")]),
    ("/inbox", [("Return sheet 7", "")]),
    ("/sheets", [(css("header button", text: "Silo"), "")]),
    ("/sheets", [(css("header button", text: "Hand"), "")]),
  ]
}

// What holds text, and what could cut it off or scroll it.
const boxes: List<Text> = [
  "html", "main", "header", "dialog", ":popover-open", "h1", "h2", "h3", "p", "blockquote", "small",
  "li", "dd", "td", "label", "button", ".card", ".alert",
]

test "on every screen, all that people type wraps, and every figure keeps its unit"
    with scenarios, test_tabs {
  set_time_limit(5m)
  play(() => {
    (miller, id) = open_wordy_mill()
    tab = miller.open_tab("/")
    var faults = List<Text>()
    for width in [360, 800, 1280] {
      tab.resize(width, 740)
      for at, (address, steps) in ways_in(id) {
        tab.visit(address)
        follow(tab, steps)
        where_it_is = "way {at}, at {width} pixels"
        for box in boxes {
          if not tab.texts(css(box)).is_empty() and tab.overflows_horizontally(css(box)) {
            faults.push("{where_it_is}: {box}")
          }
        }

        // At 800 pixels, the largest figures alone are wider than a table's box, which then
        // scrolls.
        if width != 800
            and tab.count(css("table")) > 0
            and tab.overflows_horizontally(css(".data-table")) {
          faults.push("{where_it_is}: the table")
        }

        if breakable_figure(tab.screen()) is some(figure) { faults.push("{where_it_is}: {figure}") }
      }
    }

    expect faults == []

    // The bar grows to hold the viewer's name.
    expect tab.bounding_box(css(".me")).height <= tab.bounding_box(css(".shell > header")).height
  })
}

test "a note that's quoted after a reload wraps too" with scenarios, test_tabs {
  play(() => {
    miller = signed_in("admin")
    north = add_silo(miller, "North")
    tab = miller.open_tab("/silos/{north}/hand-in")
    tab.resize(360, 740)
    tab.type("Note", tickets)
    _ = hand_in_sheet(miller, north, 10)
    tab.reload()
    expect tab.value("Note") == "" and tab.screen().contains(tickets)
    expect not tab.overflows_horizontally(css("html, main, form"))
  })
}

test "a refusal's figures keep their units" with scenarios {
  play(() => {
    miller = signed_in("admin")
    north = add_silo(miller, "North")
    expect hand_in_sheet(miller, north, 21) fails e and is_kept_whole(e.message)

    empty_silo(miller, north, at: ago(3h))
    set_gauge(miller, north, largest_gauge)
    _ = hand_in_sheet(miller, north, 21, at: ago(2h))
    expect set_gauge(miller, north, usual_gauge) fails e and is_kept_whole(e.message)
    expect empty_silo(miller, north, at: ago(1h), changes_for: :new_wheat) fails e
      and is_kept_whole(e.message)
    expect take_back_emptying(miller, north) fails e and is_kept_whole(e.message)
  })
}

fn is_kept_whole(message: Str) -> Bool {
  message.contains(".00\u{a0}m") and breakable_figure(message) is none
}
