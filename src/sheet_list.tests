import test_tabs { BrowserTab, css }
import server/scenarios
import ./account { joined, signed_in }
import ./main { play }
import ./mill { accept_sheet, add_silo, ago, hand_in_sheet }

fn listed(tab: BrowserTab) -> List<Text> { tab.texts(css("tbody .row-link")) }

test "the list has every sheet's figures, and can be sorted and filtered"
    with scenarios, test_tabs {
  play(() => {
    (miller, ann, bo) = (signed_in("admin"), joined("ann"), joined("bo"))
    tab = bo.open_tab("/sheets")
    expect tab.is_visible("No sheet has been handed in yet.")

    (north, south) = (add_silo(miller, "North"), add_silo(miller, "South"))
    accept_sheet(miller, hand_in_sheet(ann, north, 10, at: ago(2h)))
    _ = hand_in_sheet(bo, south, 11, at: ago(1h))
    _ = hand_in_sheet(bo, north, 12.5, moved_out: 30, at: ago(3h))
    tab.reload()
    expect listed(tab) == ["Sheet 3", "Sheet 2", "Sheet 1"]
    expect tab.texts(css("tbody tr:first-child td"))
      == ["Sheet 3", "North", "Mar 1, 2027, 6:00 AM", "bo", "12.50 m", "–", "30.00 t", "Waiting"]

    tab.click("Measured")
    expect listed(tab) == ["Sheet 3", "Sheet 1", "Sheet 2"]
    tab.visit("/sheets?filter=silo:{north},status:waiting")
    expect listed(tab) == ["Sheet 3"]
    tab.visit("/sheets")
    tab.click(css("header button", text: "Hand"))
    tab.click(css("label", text: "ann"))
    expect listed(tab) == ["Sheet 1"]
  })
}

test "the second page starts where the first one ends" with scenarios {
  play(() => {
    miller = signed_in("admin")
    north = add_silo(miller, "North")
    for _ in 0..12 { _ = hand_in_sheet(miller, north, 10) }
    second = miller.send(Server.sheet_list.find(Query { page: 2, page_size: 10 })).page
    expect second.rows.map(sheet => sheet.number) == [2, 1] and second.total == 12
  })
}
