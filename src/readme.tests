// The example in README.md, step by step.
import test_tabs { css, open_tab }
import server/scenarios
import ./account { sign_in_by_form }
import ./main { play }
import ./screens { card, fill_figures, follow, outlook_of }

// Its label also has the number of sheets that are waiting.
const inbox_link = css("nav [href='/inbox']")

test "the example in README.md runs as shown" with scenarios, test_tabs {
  play(() => {
    tab = open_tab("/")
    sign_in_by_form(tab, "admin", "a-password")
    follow(tab, [
      ("Add a silo", ""),
      ("Name", "North"),
      ("Height (m)", "20"),
      ("Weight per meter (t)", "40"),
      ("Measuring error (± m)", "0.25"),
      ("Opening book figure (t)", "400"),
      ("Add silo", ""),
    ])
    expect fill_figures(tab) == ["No reading yet", "400.00 t"]

    follow(tab, [("Hand in a sheet", ""), ("Empty depth (m)", "10.00")])
    expect tab.texts(css("output")) == ["That means 390.00 – 410.00 t"]
    for target in ["Hand in", inbox_link, "Accept sheet 1", "Silos"] { tab.click(target) }
    expect card(tab)
      == ["390.00 – 410.00 t", "About 400.00 t", "Book 400.00 t", "The book can be right"]

    tab.click("Hand in a sheet for North")
    follow(tab, [("Empty depth (m)", "11.40"), ("Moved out (t)", "40")])
    expect tab.texts(css("output")) == ["That means 334.00 – 354.00 t"]
    for target in ["Hand in", inbox_link] { tab.click(target) }
    expect outlook_of(tab, 2) == [
      "It fits. The range would be 350.00 – 354.00 t, 16.00 t narrower.",
      "The book would be too high by at least 6.00 t.",
    ]

    for target in ["Accept sheet 2", "Silos"] { tab.click(target) }
    expect card(tab)
      == ["350.00 – 354.00 t", "About 352.00 t", "Book 360.00 t", "Too high by at least 6.00 t"]
    tab.click("North")
    expect tab.texts(css(".finding"))
      == ["The book can't be right. It's at least 6.00 t more than the silo can be holding."]
  })
}
