// Where the page's lines break. A test that measures the page runs in Chromium.
import test_tabs { css }
import server/scenarios
import ./account { joined, signed_in }
import ./main { play }
import ./mill { add_silo }

const tickets = "WB20417,WB20418,WB20419,WB20420,WB20421,WB20422,WB20423,WB20424"

// A figure and its unit, if the screen has them with a space that a line can break at.
fn breakable_figure(screen: Str) -> Text? {
  words = screen.replace("\n", " ").split(' ').list()
  for at in 1..words.size {
    is_unit = ["t", "m"].any(unit => ["", ".", ",", ":"].any(mark => words[at] == "{unit}{mark}"))
    if is_unit and words[at - 1].bytes.last()?.is_digit() == true {
      return "{words[at - 1]} {words[at]}"
    }
  }

  none
}

test "a note of ticket numbers and the longest names can be read on a phone"
    with scenarios, test_tabs {
  set_time_limit(3m)
  play(() => {
    (miller, hand) = (signed_in("admin"), mill.renamed(joined("ann"), "W".repeat(100)))
    silo_id = add_silo(miller, "M".repeat(40))
    _ = mill.hand_in_sheet(hand, silo_id, 10, note: tickets)
    tab = miller.open_tab("/")
    tab.resize(360, 740)
    for address in ["/", "/silos/{silo_id}", "/sheets", "/people", "/sheets/1", "/inbox"] {
      tab.visit(address)
      expect (address, tab.overflows_horizontally(css("html"))) == (address, false)
    }

    expect tab.texts(css("blockquote")) == [tickets]
    expect not tab.overflows_horizontally(css("article, blockquote"))
  })
}

test "a figure in the inbox keeps its unit" with scenarios, test_tabs {
  play(() => {
    miller = signed_in("admin")
    _ = mill.hand_in_sheet(miller, add_silo(miller, "North"), 10)
    tab = miller.open_tab("/inbox")
    expect tab.texts(css(".outlook p"))[0].ends_with("390.00 – 410.00 t.")
    expect breakable_figure(tab.screen()) is none
  })
}
