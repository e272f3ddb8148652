// What a time means when it's typed or left blank, for a sheet or an emptying.
import test_tabs { css }
import server/scenarios { TestClient, wait }
import ./account { signed_in }
import ./main { play }
import ./mill { accepted_in, add_silo, empty_silo, measure, today }
import ./screens { fill_figures, open_emptying }

test "a silo that's declared empty as of the time on its last sheet keeps that sheet in the old fill"
    with scenarios, test_tabs {
  play(() => {
    miller = signed_in("admin")
    north = add_silo(miller, "North")
    wait(30s)
    _ = measure(miller, north, 20, moved_out: 400)
    wait(1h)
    tab = miller.open_tab("/silos/{north}")
    expect tab.texts(css("tbody td"))[1] == "Mar 1, 2027, 9:00 AM"
    open_emptying(tab, "2027-03-01T08:59")
    expect tab.texts(css(".spanning")) == [
      "Sheet 1 would be the new fill's first, and has 400.00 t out, which may be old wheat. The whole sheet goes in the new fill.",
    ]

    tab.type("Empty at", "2027-03-01T09:00")
    expect tab.count(css(".spanning")) == 0
    tab.click("Declare empty")
    expect fill_figures(tab) == ["No reading yet", "0.00 t"]
    expect accepted_in(miller, north, 1) == [1]
    tab.visit("/silos/{north}?fill=1")
    expect fill_figures(tab) == ["0.00 – 10.00 t", "About 5.00 t", "0.00 t"]
  })
}

test "the minute of the last emptying is refused for another, and gets no warning of its own sheet"
    with scenarios, test_tabs {
  play(() => {
    miller = signed_in("admin")
    north = add_silo(miller, "North")
    empty_silo(miller, north, at: today(8h + 10s))
    _ = measure(miller, north, 10, moved_out: 5, at: today(8h + 20s))
    tab = miller.open_tab("/silos/{north}")
    open_emptying(tab, "2027-03-01T08:00")
    expect tab.count(css(".spanning")) == 0
    tab.click("Declare empty")
    expect tab.is_visible("That isn't after the last time that it was empty.")
  })
}

// Screens show whole minutes, and a field takes no more, but a blank time is saved with its
// seconds.
test "within a minute, it makes no difference whether a time is typed or left blank"
    with scenarios {
  set_time_limit(2m)
  play(() => {
    miller = signed_in("admin")
    for choices in 0..16 {
      silo_id = add_silo(miller, "Silo {choices}")
      minute = Clock.now().round_up(1m)
      wait(minute - Clock.now())
      times: List<Moment?> =
        List.filled_by(4, step => if (choices >> step) % 2 == 1 { some(minute) } else { none })
      var expected = List<Int>()
      for typed in times[..3] { expected.push(measure_soon(miller, silo_id, typed)) }
      wait(5s)
      empty_silo(miller, silo_id, at: times[3])

      // Once it's empty, a blank time means after that, and the typed minute still means up to it.
      refilled = measure_soon(miller, silo_id, none)
      expected.push(measure_soon(miller, silo_id, minute))
      expect (choices, accepted_in(miller, silo_id, 1), accepted_in(miller, silo_id, 2))
        == (choices, expected, [refilled])
    }
  })
}

fn measure_soon(miller: TestClient, silo_id: Str, measured_at: Moment?) -> Int {
  wait(5s)
  measure(miller, silo_id, 10, at: measured_at)
}
