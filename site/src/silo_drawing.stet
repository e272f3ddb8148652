// A silo in cross-section. Wheat that's certainly there is solid, and the rest of the range is
// pale.
import ../../share/overlap { Verdict }
import ../../share/range { Range }
import ../../share/units { Tonnes }

// The inside of the silo is 100 high, so a height is a percentage of its capacity.
pub view SiloDrawing(capacity: Tonnes, verdict: Verdict, book: Tonnes? = none) {
  <svg class="silo" viewBox="-3 -19 62 123" aria-hidden="true">
    <path class="wall" d="M0 0 L20 -14 h8 L48 0 V100 H0 Z"/>
    match verdict {
      :agreed(range) => {
        <Layer
          class="certain"
          capacity={capacity}
          range={Range { low: min(range.low, 0), high: range.low }}
        />
        <Layer class="possible" capacity={capacity} range={range}/>
      }
      :conflict(conflict) => {
        <Layer class="disputed" capacity={capacity} range={conflict.higher.range}/>
        <Layer class="disputed" capacity={capacity} range={conflict.lower.range}/>
      }
      :unmeasured => <text x="24" y="57">"?"</text>
    }
    <path class="ribs" d="M0 20 h48 M0 40 h48 M0 60 h48 M0 80 h48"/>
    <path
      class="outline"
      d="M0 0 L20 -14 h8 L48 0 V100 H0 Z M0 0 h48 M20 -14 v-3 h8 v3 M-3 100 h54"
    />
    if book is some(figure) {
      <path class="book-mark" d="M50 {from_top(capacity, figure)} l7 -3.5 v7 Z"/>
    }
  </svg>
}

view Layer(capacity: Tonnes, range: Range, ...rect) {
  top = from_top(capacity, range.high)
  <rect x="0" width="48" y={top} height={from_top(capacity, range.low) - top} .../>
}

// A book figure can be anything, so this stops at the roof and at the floor.
fn from_top(capacity: Tonnes, weight: Tonnes) -> F64 {
  100.0 * F64((capacity - weight.clamp(0, capacity)).units) / F64(capacity.units)
}
