fn reading(sheet: Int, moved: Tonnes, low: Tonnes, high: Tonnes) -> Reading {
  Reading { sheet, moved, range: Range { low, high } }
}

fn named_sheets(verdict: Verdict) -> (Int, Int)? {
  :conflict(conflict) = verdict else return none
  (conflict.higher.sheet, conflict.lower.sheet)
}

expect judge([]) is :unmeasured

test "a range is carried through later weights, but not through those on its own sheet" {
  readings = [reading(1, 70, 390, 410), reading(2, -100, 298, 318), reading(3, 50, 334, 354)]
  expect carry_forward(readings).map(it => it.range.low) == [340, 348, 334]
  expect judge(readings) == :agreed(Range { low: 348, high: 354 })
}

test "ranges that only touch agree, and 10 kg apart they conflict" {
  first = reading(1, 0, 390, 410)
  expect judge([first, reading(2, 0, 410, 430)]) == :agreed(Range { low: 410, high: 410 })
  expect named_sheets(judge([first, reading(2, 0, 410.01, 430)])) == some((2, 1))
}

test "readings conflict even if each overlaps the next, and the furthest apart are named" {
  drifting = [0, 1, 2, 3].map(i => reading(i + 1, 0, Tonnes(400 - 12 * i), Tonnes(420 - 12 * i)))
  expect named_sheets(judge(drifting)) == some((1, 4))
}

test "a reading that's set aside is left out, but its weights still move the others" {
  stray = Reading { ..reading(2, -100, 500, 520), is_set_aside: true }
  expect judge([reading(1, 0, 390, 410), stray]) == :agreed(Range { low: 290, high: 310 })
  expect judge([stray]) is :unmeasured
}

type Small = Int where -6 <= it <= 6

// The model starts the silo at each possible weight, and plays the sheets forward.
test "the verdict matches trying every weight" (sheets: List<(Small, Small, Bool)>) {
  var readings = List<Reading>()
  for i, (moved, low, is_set_aside) in sheets[..min(sheets.size, 6)] {
    readings.push(Reading {
      ..reading(i, Tonnes(moved), Tonnes(low), Tonnes(low + 9)),
      is_set_aside,
    })
  }

  var possible = List<Tonnes>()
  for start in -60..=60 {
    var weight = Tonnes(start), fits = true
    for next in readings {
      weight += next.moved
      if not next.is_set_aside and not next.range.has(weight) { fits = false }
    }

    if fits { possible.push(weight) }
  }

  match judge(readings) {
    :unmeasured => expect possible.size == 121
    :agreed(range) => expect possible.first() == range.low and possible.last() == range.high
    :conflict(_) => expect possible.is_empty()
  }
}
