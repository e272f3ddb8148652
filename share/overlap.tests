fn reading(
  sheet: Int,
  moved: Tonnes,
  low: Tonnes,
  high: Tonnes,
  allowance: Allowance = 0,
) -> Reading {
  Reading { sheet, moved, allowance, range: Range { low, high } }
}

fn named_sheets(verdict: Verdict) -> (Int, Int)? {
  :conflict(conflict) = verdict else return none
  (conflict.higher.sheet, conflict.lower.sheet)
}

expect judge([]) is :unmeasured

test "a range is carried through later weights, but not through those on its own sheet" {
  readings = [reading(1, 70, 390, 410), reading(2, -100, 298, 318), reading(3, 50, 334, 354)]
  expect carry_forward(readings).map(it => it.range.low) == [340, 348, 334]
  expect judge(readings) == :agreed(Range { low: 348, high: 354 })
}

test "ranges that only touch agree, and 10 kg apart they conflict" {
  first = reading(1, 0, 390, 410)
  expect judge([first, reading(2, 0, 410, 430)]) == :agreed(Range { low: 410, high: 410 })
  expect named_sheets(judge([first, reading(2, 0, 410.01, 430)])) == some((2, 1))
}

test "readings conflict even if each overlaps the next, and the furthest apart are named" {
  drifting = [0, 1, 2, 3].map(i => reading(i + 1, 0, Tonnes(400 - 12 * i), Tonnes(420 - 12 * i)))
  expect named_sheets(judge(drifting)) == some((1, 4))
}

test "a reading that's set aside is left out, but its weights still move the others" {
  stray = Reading { ..reading(2, -100, 500, 520), is_set_aside: true }
  expect judge([reading(1, 0, 390, 410), stray]) == :agreed(Range { low: 290, high: 310 })
  expect judge([stray]) is :unmeasured
}

test "a range is widened by each later allowance, but not by its own sheet's" {
  readings = [
    reading(1, 70, 390, 410, allowance: 5),
    reading(2, -100, 298, 318, allowance: 1),
    reading(3, 50, 334, 354, allowance: 0.25),
  ]

  expect carry_forward(readings).map(it => it.range.low) == [338.75, 347.75, 334]
  expect carry_forward(readings).map(it => it.range.high) == [361.25, 368.25, 354]
}

test "a later allowance can close a conflict's gap" {
  (first, second) = (reading(1, 0, 381, 419), reading(2, 0, 360.8, 380.8))
  expect named_sheets(judge([first, second])) == some((1, 2))
  expect judge([first, second, reading(3, -100, 270, 290, allowance: 1)])
    == :agreed(Range { low: 280, high: 281.8 })
}

type Small = Int where -6 <= it <= 6
type Slack = Int where 0 <= it <= 2

// The model tries each weight that the silo might hold now, and plays the sheets backward to see
// whether any reading rules it out.
test "the verdict matches trying every weight" (sheets: List<(Small, Slack, Small, Bool)>) {
  var readings = List<Reading>()
  for i, (moved, allowance, low, is_set_aside) in sheets[..min(sheets.size, 6)] {
    readings.push(Reading {
      ..reading(i, Tonnes(moved), Tonnes(low), Tonnes(low + 9), allowance: Tonnes(allowance)),
      is_set_aside,
    })
  }

  var possible = List<Tonnes>()
  for now in -60..=60 {
    var least = Tonnes(now), most = Tonnes(now), fits = true
    for earlier in reverse readings {
      if not earlier.is_set_aside and (most < earlier.range.low or least > earlier.range.high) {
        fits = false
      }

      least -= earlier.moved + earlier.allowance
      most -= earlier.moved - earlier.allowance
    }

    if fits { possible.push(Tonnes(now)) }
  }

  match judge(readings) {
    :unmeasured => expect possible.size == 121
    :agreed(range) => expect possible.first() == range.low and possible.last() == range.high
    :conflict(_) => expect possible.is_empty()
  }
}
