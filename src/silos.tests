import test_tabs { css }
import server/scenarios { anonymous }
import ./account { joined, signed_in }
import ./main { play }
import ./mill { add_silo }
import ./stock

test "the head miller adds a silo, once its settings make sense" with scenarios, test_tabs {
  play(() => {
    tab = signed_in("admin").open_tab("/")
    expect tab.has_text(css("main"), "There are no silos yet.")
    tab.click("Add a silo")
    tab.type("Name", "North")
    tab.type("Height (m)", "20")
    tab.type("Weight per meter (t)", "40")
    tab.type("Measuring error (± m)", "0")
    tab.type("Opening book figure (t)", "1250.5")
    tab.click("Add silo")
    expect tab.is_visible("Enter an error from 0.01 to 5 meters.")

    tab.type("Measuring error (± m)", "0.25")
    tab.click("Add silo")
    expect tab.texts(css("hgroup > *")) == ["North", "20.00 m high · 40.00 t per meter · ± 0.25 m"]
    expect tab.texts(css(".book")) == ["1,250.50 t"]
  })
}

test "two silos can't have names that look alike" with scenarios {
  play(() => {
    miller = signed_in("admin")
    _ = add_silo(miller, "North")
    expect add_silo(miller, " north") fails e and e.message == "Another silo has that name."
  })
}

test "a hand sees the silos but can't add one, and a visitor can't see them"
    with scenarios, test_tabs {
  play(() => {
    (ann, _) = (joined("ann"), add_silo(signed_in("admin"), "North"))
    tab = ann.open_tab("/")
    expect tab.is_visible("North") and not tab.is_visible("Add a silo")
    expect add_silo(ann, "South") fails e and e.message == "Only the head miller can set up a silo."
    expect anonymous().send(Server.stock.board()) fails e and e.kind is :signed_out
  })
}
