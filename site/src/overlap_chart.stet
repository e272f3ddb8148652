// Each reading is a bar, carried forward so that all of them are about the same wheat. Behind them
// is the overlap so far, which narrows from left to right.
import locale
import widgets/tooltips
import ../../share/overlap
import ../../share/range { Range }
import ../../share/standing { Standing }
import ../../share/units { with_unit }
import ../../src/stock { AcceptedSheet }
import ./scale { Scale }
import ./words

const most_bars = 30

pub view OverlapChart(readings: [AcceptedSheet], standing: Standing) {
  carried = readings.map(reading => reading.carried)
  first = max(0, readings.size - most_bars)
  not_set_aside = carried[first..].filter(reading => not reading.is_set_aside)
  axis = Scale(
    (if not_set_aside.is_empty() { carried[first..] } else { not_set_aside[..] }).map(
      it => it.range
    ),
    standing.book,
  )

  <figure class="chart" class.crowded={readings.size > 12}>
    <div class="plot">
      for i, tick in axis.ticks() key i {
        <div class="tick" style.bottom="{axis.percent(tick)}%">
          <span>{with_unit(locale.number(tick), "t")}</span>
        </div>
      }
      if axis.has(standing.book) {
        <div class="book-line" style.bottom="{axis.percent(standing.book)}%"></div>
      }
      for at in first..readings.size {
        <div class="slot">
          if overlap.overlap(carried[..at + 1]) is :agreed(so_far) {
            <Span class="so-far" axis={axis} range={so_far}/>
          }
          <Bar reading={readings[at]} axis={axis} is_named={is_named(standing, readings[at])}/>
        </div>
      }
    </div>
    <figcaption>
      <span class="key reading">"A sheet's range, carried forward"</span>
      <span class="key overlap">"The overlap so far"</span>
      if not_set_aside.size < readings.size - first {
        <span class="key left-out">"Set aside, and at the edge if it's off the chart"</span>
      }
      <span class="key book">
        "The book, {words.tonnes(standing.book)}"
        if not axis.has(standing.book) { ", which is off the chart" }
      </span>
      if first > 0 {
        <span>
          "These are the last {most_bars} sheets. The overlap counts all {readings.size}."
        </span>
      }
    </figcaption>
  </figure>
  <tooltips.Tooltips/>
}

fn is_named(standing: Standing, reading: AcceptedSheet) -> Bool {
  standing.verdict is :conflict(conflict)
    and (reading.carried == conflict.higher or reading.carried == conflict.lower)
}

view Bar(reading: AcceptedSheet, axis: Scale, is_named: Bool) {
  carried = reading.carried
  aside = if carried.is_set_aside { ", set aside" } else { "" }
  label = "Sheet {carried.sheet}: {words.range(carried.range)}{aside}"

  <a href="/sheets/{carried.sheet}" aria-label={label} data-tip={label} class.named={is_named}>
    <Span class="bar" class.aside={carried.is_set_aside} axis={axis} range={carried.range}/>
    <small>{carried.sheet}</small>
  </a>
}

view Span(axis: Scale, range: Range, ...span) {
  <span
    style.bottom="{axis.percent(range.low)}%"
    style.top="{100.0 - axis.percent(range.high)}%"
    ...
  ></span>
}
