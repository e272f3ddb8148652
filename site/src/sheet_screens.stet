// One sheet with its history, and the screen where its hand corrects it.
import editing { Draft }
import router
import ../../share/figures { Figures }
import ../../src/placing
import ../../src/sheet_details { Line }
import ../../src/sheets
import ./entry_fields { EntryFields, Neighbors }
import ./layout { Shell }
import ./outlook_note { OutlookNote }
import ./sheet_parts { SheetButtons, StatusBadge }
import ./words

view SheetScreen(number: Int) at "/sheets/{number}" in Shell {
  live details = await Server.sheet_details.of_sheet(number)
  live sheet = @details.sheet
  live written = @sheet.figures

  <title>"Sheet {number}"</title>
  <main class="flow">
    <header>
      <hgroup>
        <h1>"Sheet {number} " <StatusBadge status={@sheet.status}/></h1>
        <p>
          <a href="/silos/{@sheet.silo_id}">{@sheet.silo}</a>
          ", measured by {@sheet.author} on {words.when(@written.measured_at)}"
        </p>
      </hgroup>
      <SheetButtons sheet={@sheet}/>
    </header>
    <dl class="stats">
      <div>
        <dt>"Empty depth"</dt>
        <dd>{words.meters(@written.depth)}</dd>
        <dd>"Means {words.range(@details.gauge.range_at(@written.depth))}"</dd>
      </div>
      <div><dt>"Moved in"</dt><dd>{words.tonnes(@written.moved_in)}</dd></div>
      <div><dt>"Moved out"</dt><dd>{words.tonnes(@written.moved_out)}</dd></div>
    </dl>
    if not @written.note.is_blank() { <blockquote>{@written.note}</blockquote> }
    if @details.outlook is some(outlook) { <OutlookNote outlook={outlook}/> }
    if not @details.history.is_empty() {
      <section>
        <h2>"History"</h2>
        <ol class="list history">
          for i, line in @details.history key i { <HistoryLine line={line}/> }
        </ol>
      </section>
    }
  </main>
}

view HistoryLine(line: Line) {
  <li>
    <div>
      <p>
        match line.step {
          :handed_in(written) => "Handed in with {summary(written)}"
          :corrected(written) => "Handed in again with {summary(written)}"
          :withdrawn => "Withdrawn"
          :accepted => "Accepted"
          :returned(reason) => "Returned: {reason}"
          :set_aside(reason) => "Reading set aside: {reason}"
          :counted_again => "Reading counted again"
        }
      </p>
      if line.step is :handed_in(written) | :corrected(written) and not written.note.is_blank() {
        <blockquote>{written.note}</blockquote>
      }
      <small>"{line.by} · {words.when(line.at)}"</small>
    </div>
  </li>
}

fn summary(written: Figures) -> Text {
  "a depth of {words.meters(written.depth)} on {words.when(written.measured_at)}, and {words.movement(written)}"
}

view CorrectionScreen(number: Int) at "/sheets/{number}/correct" in Shell {
  live details = await Server.sheet_details.of_sheet(number)
  var draft = Draft.of(@details.entry)
  live place = Server.placing.of_correction(number, @draft.measured_at.value())

  <title>"Correct sheet {number}"</title>
  <main class="flow narrow">
    <h1>"Correct sheet {number} for {@details.sheet.silo}"</h1>
    if @details.history.last() is some(line) and line.step is :returned(reason) {
      <p class="alert warning">"{line.by} returned it: {reason}"</p>
    }
    <form
      edits={edit @draft}
      key={number}
      on.submit={
        await Server.sheets.correct(number, form)
        router.push("/sheets/{number}")
      }
    >
      <EntryFields entry={edit @draft} gauge={@place?.gauge else @details.gauge}>
        if @place is some(place) { <Neighbors place={place}/> }
        <p class="muted">
          "If you've measured it again, change the time too. But if the silo has a later sheet, keep the time, ask for this depth to be set aside, and put the new one on a new sheet."
        </p>
      </EntryFields>
      <footer>
        <button class="primary">"Hand in again"</button>
        <button type="button" on.click={router.push("/sheets/{number}")}>"Cancel"</button>
      </footer>
    </form>
  </main>
}
