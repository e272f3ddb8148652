// Asks the head miller when a silo was empty, and which wheat any changes since then were for.
import ../../share/units { Tonnes }
import ../../src/fills
import ../../src/logbook { LogLine }
import ../../src/stock { Report }
import ./layout { Field }
import ./logbook_section { LogbookLine }
import ./words

pub view EmptyingFields(report: Report, on.cancel) {
  var typed: Moment? = none
  live preview = Server.fills.preview_emptying(report.silo.id, @typed)

  <h2>"Declare {report.silo.name} empty"</h2>
  <p class="muted">
    "This starts a new fill, with no readings"
    if @preview is some(preview) and preview.corrections is none { " and a book figure of zero" }
    ". The present one is kept, for looking back."
  </p>
  if report.silo.standing.stated_range() is some(range) and range.low > 0 {
    <p class="alert warning">"At its last accepted sheet, it still held {words.range(range)}."</p>
  }
  <Field
    label="Empty at"
    hint="Leave this blank if it's empty now. Sheets that were measured later go in the new fill."
    name="emptied_at"
    type="datetime-local"
    value={edit @typed}
  />
  if @preview?.spanning is some(sheet) {
    <p class="alert warning spanning">
      "Sheet {sheet.number} would be the new fill's first, and has {words.tonnes(sheet.figures.moved_out)} out, which may be old wheat. The whole sheet goes in the new fill."
    </p>
  }
  if @preview is some(preview) and not preview.changes.is_empty() {
    <WheatChoice changes={preview.changes} corrections={preview.corrections}/>
  }
  <footer>
    // It waits for the preview, so that a quick press can't skip a warning.
    <button class="primary" disabled={@preview is none}>"Declare empty"</button>
    <button type="button" on.click={on.cancel()}>"Cancel"</button>
  </footer>
}

view WheatChoice(changes: [LogLine], corrections: Tonnes?) {
  <fieldset name="changes_for">
    <legend>"Which wheat were these later changes for?"</legend>
    <ol class="list">
      for i, line in changes key i { <LogbookLine line={line}/> }
    </ol>
    <Option wheat="old_wheat" label="The old wheat">
      "They stay with the fill that ends. The new one has the present settings too."
    </Option>
    <Option wheat="new_wheat" label="The new wheat">
      "The fill that ends gets back the settings that it had then"
      if corrections is some(sum) {
        ", and the corrections move to the new fill. {effect_of(sum)}"
      } else {
        "."
      }
    </Option>
  </fieldset>
}

fn effect_of(corrections: Tonnes) -> Text {
  amount = words.tonnes(corrections.abs())
  if corrections > 0 { return "That adds {amount} to the new fill's book." }
  if corrections < 0 { return "That takes {amount} off the new fill's book." }
  "They add up to {amount}."
}

view Option(wheat: Str, label: Str, children: view()) {
  <div class="field">
    <label><input type="radio" name="changes_for" value={wheat}/> {label}</label>
    <small class="muted">children()</small>
  </div>
}
