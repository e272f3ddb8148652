// What the head miller has decided about a silo, newest first.
import ../../src/logbook { LogLine }
import ./words

const shown_at_first = 8

pub view LogbookSection(lines: [LogLine]) {
  var shows_all = false
  live shown = if @shows_all { lines.size } else { min(lines.size, shown_at_first) }

  <section>
    <h2>"Logbook"</h2>
    <ol class="list logbook">
      for i, line in lines[..@shown] key i { <LogbookLine line={line}/> }
    </ol>
    if @shown < lines.size {
      <button on.click={@shows_all = true}>"Show all {lines.size} entries"</button>
    }
  </section>
}

pub view LogbookLine(line: LogLine) {
  <li>
    <div>
      <p>{describe(line)}</p>
      <small>"{line.by} · {words.when(line.at)}"</small>
    </div>
  </li>
}

fn describe(line: LogLine) -> Text {
  match line.decision {
    :set_up(gauge) => "Set up as {words.gauge(gauge)}"
    :changed_gauge(gauge) => "Changed its settings to {words.gauge(gauge)}"
    :put_in_use(true) => "Put it back in use"
    :put_in_use(false) => "Took it out of use"
    :set_aside(sheet, reason) => "Set aside the reading on sheet {sheet}: {reason}"
    :counted_again(sheet) => "Counted the reading on sheet {sheet} again"
    :corrected_book(was, now, reason) =>
      "Corrected the book from {words.tonnes(was)} to {words.tonnes(now)}: {reason}"
    :declared_empty(moment) => "Declared it empty as of {words.when(moment)}"
    :emptied_with_changes(moment, wheat) => "Declared it empty as of {words.when(moment)}. The changes since then were for the {if wheat is :old_wheat { "old" } else { "new" }} wheat."
    :took_back_emptying(moment) => "Took back the emptying of {words.when(moment)}"
  }
}
