// A fortnight at a mill, for screenshots and for testing the layout.
import test_tabs { browser_only, css }
import server/scenarios { TestClient }
import ../share/gauge { Gauge }
import ../share/units { Depth, Meters, Tonnes, Weight }
import ./account { joined, signed_in }
import ./main { play }
import ./mill { accept_sheet, ago, hand_in_sheet, renamed, return_sheet }
import ./silos { Settings }

// `silo_ids` are those of a sound silo, one with a wrong book, one with a conflict, and a new one.
pub data BusyMill { miller: TestClient, hands: List<TestClient>, silo_ids: List<Text> }

const tall_silo = Gauge { height: 24, weight_per_meter: 38.5, measuring_error: 0.3 }

// How far off each day's depth is, in centimeters.
const slips = [4, -9, 12, -3, 17, -14, 8, 21, -6, -19, 2, 11, -23, 15]

pub fn open_mill() -> BusyMill {
  var busy = BusyMill {
    miller: renamed(signed_in("admin"), "Marta Lind"),
    hands: [renamed(joined("tomasz"), "Tomasz Wrona"), renamed(joined("ines"), "Inês Duarte")],
    silo_ids: [],
  }

  busy.add_silo("North", "Hard red winter, 12.5% protein", holding: 640, book: 640, days: 14)
  busy.add_silo("South", "Soft white", holding: 420, book: 446.4, days: 9)
  busy.add_silo("River", "Durum", holding: 810, book: 810, days: 6)
  busy.add_silo("Old yard", "", holding: 0, book: 95, days: 0)
  accept_sheet(
    busy.miller,
    hand_in_sheet(busy.hands[0], busy.silo_ids[2], 5.9, moved_out: 31, at: ago(5h)),
  )
  return_sheet(
    busy.miller,
    hand_in_sheet(busy.hands[0], busy.silo_ids[1], 14.6, moved_out: 280, at: ago(3h)),
    reason: "The mill log has 28 t, and not 280.",
  )

  _ = hand_in_sheet(busy.hands[1], busy.silo_ids[0], 9.85, moved_out: 27.4, at: ago(2h))
  _ = hand_in_sheet(busy.hands[1], busy.silo_ids[3], 21.4, at: ago(1h))
  busy
}

// `holding` is what the silo really held at the start.
fn BusyMill.add_silo(edit self, name: Str, wheat: Str, holding: Tonnes, book: Weight, days: Int) {
  id = @miller.send(Server.silos.add(Settings { name, wheat, gauge: tall_silo }, book))
  var weight = holding
  for day in 0..days {
    moved_in: Weight = if day % 3 == 2 { 78.6 } else { 0 }
    moved_out = Tonnes.units(2_240 + day * 370 % 1_300)
    weight += moved_in - moved_out
    level = Meters.units(weight.units * 100 / tall_silo.weight_per_meter.units + slips[day])
    depth: Depth = tall_silo.height - level
    hand = @hands[day % 2]
    accept_sheet(
      @miller,
      hand_in_sheet(hand, id, depth, moved_in, moved_out, at: ago(23h * (days - day))),
    )
  }

  @silo_ids.push(id)
}

test "no screen is wider than a phone" with scenarios, test_tabs {
  set_time_limit(3m)
  browser_only()
  play(() => {
    busy = open_mill()
    tab = busy.miller.open_tab("/")
    tab.resize(360, 740)
    silo_screens = busy.silo_ids.flat_map(id => ["/silos/{id}", "/silos/{id}/hand-in"])
    for address in silo_screens
        + ["/", "/inbox", "/sheets", "/sheets/32", "/silos/new", "/people"] {
      tab.visit(address)
      expect not tab.overflows_horizontally(css("main"))
    }
  })
}
