// No depth is ever below the floor, whether it's the depth or the height that's new.
import server/scenarios
import ../share/gauge { Gauge }
import ./account { signed_in }
import ./main { play }
import ./mill {
  accepted_in, add_silo, ago, discard_sheet, empty_silo, hand_in_sheet, measure, set_gauge,
  take_back_emptying, usual_gauge,
}

test "a late sheet's depth is checked against the height that its own fill had" with scenarios {
  play(() => {
    miller = signed_in("admin")
    north = add_silo(miller, "North")
    empty_silo(miller, north)
    set_gauge(miller, north, Gauge { ..usual_gauge, height: 15 })
    expect hand_in_sheet(miller, north, 18) fails e and e.message.contains("below the floor")
    expect hand_in_sheet(miller, north, 18, at: ago(1h)) == 1
  })
}

test "an emptying isn't taken back while a later depth would be below the earlier fill's floor"
    with scenarios {
  play(() => {
    miller = signed_in("admin")
    north = add_silo(miller, "North")
    empty_silo(miller, north)
    set_gauge(miller, north, Gauge { ..usual_gauge, height: 30 })
    _ = measure(miller, north, 20)
    too_deep = measure(miller, north, 20.01)
    expect take_back_emptying(miller, north) fails e
      and e.message.starts_with(
        "Sheet 2 has a depth of 20.01\u{a0}m, and the earlier fill's height"
      )

    discard_sheet(miller, too_deep)
    take_back_emptying(miller, north)
    expect accepted_in(miller, north, 1) == [1]
  })
}
