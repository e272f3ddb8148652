// No depth is ever below the floor, whether it's the depth or the height that's new.
import test_tabs { css }
import server/scenarios
import ../share/gauge { Gauge }
import ./account { signed_in }
import ./main { play }
import ./mill {
  accepted_in, add_silo, ago, discard_sheet, empty_silo, hand_in_sheet, measure, set_gauge,
  take_back_emptying, today, usual_gauge,
}
import ./screens { follow, open_emptying }

test "a late sheet's depth is checked against the height that its own fill had" with scenarios {
  play(() => {
    miller = signed_in("admin")
    north = add_silo(miller, "North")
    empty_silo(miller, north)
    set_gauge(miller, north, Gauge { ..usual_gauge, height: 15 })
    expect hand_in_sheet(miller, north, 18) fails e and e.message.contains("below the floor")
    expect hand_in_sheet(miller, north, 18, at: ago(1h)) == 1
  })
}

test "an emptying isn't taken back while a later depth would be below the earlier fill's floor"
    with scenarios {
  play(() => {
    miller = signed_in("admin")
    north = add_silo(miller, "North")
    empty_silo(miller, north)
    set_gauge(miller, north, Gauge { ..usual_gauge, height: 30 })
    _ = measure(miller, north, 20)
    too_deep = measure(miller, north, 20.01)
    expect take_back_emptying(miller, north) fails e
      and e.message.starts_with(
        "Sheet 2 has a depth of 20.01\u{a0}m, and the earlier fill's height"
      )

    discard_sheet(miller, too_deep)
    take_back_emptying(miller, north)
    expect accepted_in(miller, north, 1) == [1]
  })
}

type Way = new_height | emptying | take_back

test "each way of raising the floor is refused in its own words, naming the first sheet below it"
    with scenarios, test_tabs {
  play(() => {
    miller = signed_in("admin")
    north = add_silo(miller, "North")
    set_gauge(miller, north, Gauge { ..usual_gauge, height: 24 })
    _ = hand_in_sheet(miller, north, 23, at: today(8h))
    _ = hand_in_sheet(miller, north, 22, at: today(7h))
    discard_sheet(miller, hand_in_sheet(miller, north, 24, at: today(6h)))
    match each(Way.all) {
      :new_height => {
        tab = miller.open_tab("/silos/{north}/settings")
        follow(tab, [("Height (m)", "20"), ("Save", "")])
        expect tab.texts(css(".field:has(.field-error) :is(label, .field-error)"))
          == ["Height (m)", "Sheet 2 has a depth of 22.00 m, which would be below the floor."]
      }
      :emptying => {
        tab = miller.open_tab("/silos/{north}")
        open_emptying(tab, "2027-03-01T07:00")
        follow(tab, [("The new wheat", ""), ("Declare empty", "")])
        expect tab.texts(css("fieldset .field-error, fieldset + .field-error")) == [
          "Sheet 2 has a depth of 22.00 m, and the old wheat's height would be 20.00 m. Have that sheet corrected or withdrawn first.",
        ]
      }
      :take_back => {
        empty_silo(miller, north, at: today(6h + 59m), changes_for: :new_wheat)
        expect take_back_emptying(miller, north) fails e
          and e.field is none
          and e.message
            == "Sheet 2 has a depth of 22.00\u{a0}m, and the earlier fill's height is 20.00\u{a0}m. Have that sheet corrected or withdrawn first."
      }
    }
  })
}
