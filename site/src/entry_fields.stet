// A sheet's fields, which are the same for handing one in and for correcting it.
import editing { Draft }
import ../../share/gauge { Gauge }
import ../../share/range { Range }
import ../../src/placing { Place }
import ../../src/sheets { Entry }
import ./layout { Field }
import ./silo_drawing { SiloDrawing }
import ./words

// `children` says where to count the weights from. That depends on the time, so it's asked first.
pub view EntryFields(edit entry: Draft<Entry>, gauge: Gauge, children: view()) {
  live range: Range? = match @entry.depth.value() {
    some(depth) if depth <= gauge.height => gauge.range_at(depth)
    else => none
  }

  <div class="card depth-entry">
    <div class="stack">
      <Field
        label="Empty depth (m)"
        hint="From the top, down to the wheat."
        inputmode="decimal"
        autocomplete="off"
        value={edit @entry.depth}
        required
        autofocus
      />
      <output>
        if @range is some(weights) {
          "That means " <strong>{words.range(weights)}</strong>
        } else {
          "The floor is {words.meters(gauge.height)} down."
        }
      </output>
    </div>
    <SiloDrawing
      capacity={gauge.capacity()}
      verdict={if @range is some(weights) { :agreed(weights) } else { :unmeasured }}
    />
  </div>
  <Field
    label="Measured at"
    hint="Leave this blank if you've just measured it."
    type="datetime-local"
    value={edit @entry.measured_at}
  />
  <div class="card stack">
    <div class="pair">
      <Field label="Moved in (t)" inputmode="decimal" placeholder="0" value={edit @entry.moved_in}/>
      <Field
        label="Moved out (t)"
        inputmode="decimal"
        placeholder="0"
        value={edit @entry.moved_out}
      />
    </div>
    children()
  </div>
  <label>
    "Note"
    <textarea placeholder="Ticket numbers, or anything odd" value={edit @entry.note}></textarea>
  </label>
}

pub view Neighbors(place: Place) {
  <p class="previous muted">
    if place.previous is some(sheet) {
      "Count from sheet {sheet.number}, which {sheet.author} measured on {words.when(sheet.figures.measured_at)}. It had {words.movement(sheet.figures)}."
    } else if place.emptied_at is some(moment) {
      "The silo was empty on {words.when(moment)}. Count only what has moved since then."
    } else {
      "This is the silo's first sheet, so count from when it was set up."
    }
  </p>
  if place.next is some(sheet) {
    <p class="next alert warning">
      "Sheet {sheet.number} was measured after this, on {words.when(sheet.figures.measured_at)}, and has {words.movement(sheet.figures)}. If that counts any of your loads too, say so in your note, so that the head miller can return it."
    </p>
  }
}
