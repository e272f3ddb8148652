// How figures are written, so that they read the same on every screen.
import locale
import ../../share/figures { Figures, Status }
import ../../share/gauge { Gauge }
import ../../share/overlap { Conflict, Verdict }
import ../../share/range { Range }
import ../../share/units { Meters, Tolerance, Tonnes, with_unit }

pub fn tonnes(weight: Tonnes) -> Text { with_unit(locale.number(weight, decimals: 2), "t") }

pub fn tonnes_or_dash(weight: Tonnes) -> Text {
  if weight == 0 { "–" } else { tonnes(weight) }
}

pub fn meters(length: Meters) -> Text { with_unit(locale.number(length, decimals: 2), "m") }
pub fn when(moment: Moment) -> Text { locale.date_time(moment) }

pub fn range(weights: Range) -> Text {
  "{locale.number(weights.low, decimals: 2)} – {tonnes(weights.high)}"
}

pub fn estimate(weight: Tonnes) -> Text { "About {tonnes(weight)}" }

pub fn gauge(of: Gauge) -> Text {
  "{meters(of.height)} high · {tonnes(of.weight_per_meter)} per meter · ±\u{a0}{meters(of.measuring_error)}"
    + tolerance(of.tolerances.per_meter, "weight per meter")
    + tolerance(of.tolerances.moved_in, "weights in")
    + tolerance(of.tolerances.moved_out, "weights out")
}

fn tolerance(percent: Tolerance, figure: Str) -> Text {
  if percent == 0 {
    ""
  } else {
    " · ±\u{a0}{locale.number(percent, decimals: 2)}% on {figure}"
  }
}

pub fn verdict(of: Verdict) -> Text {
  match of {
    :agreed(weights) => range(weights)
    :conflict(_) => "Readings conflict"
    :unmeasured => "No reading yet"
  }
}

pub fn pair(conflict: Conflict) -> Text {
  (one, other) = (conflict.higher.sheet, conflict.lower.sheet)
  "Sheets {min(one, other)} and {max(one, other)}"
}

pub fn movement(figures: Figures) -> Text {
  match (figures.moved_in > 0, figures.moved_out > 0) {
    (true, true) => "{tonnes(figures.moved_in)} in and {tonnes(figures.moved_out)} out"
    (true, false) => "{tonnes(figures.moved_in)} in"
    (false, true) => "{tonnes(figures.moved_out)} out"
    (false, false) => "nothing moved"
  }
}

pub table status(of: Status) -> Str {
  :waiting   => "Waiting"
  :returned  => "Returned"
  :withdrawn => "Withdrawn"
  :accepted  => "Accepted"
  :set_aside => "Set aside"
}
