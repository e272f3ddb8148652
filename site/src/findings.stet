// What's wrong with a silo, in sentences.
import locale
import ../../share/overlap { Carried, Conflict }
import ../../share/units { Tonnes }
import ../../src/sheet_list { ShownSheet }
import ../../src/stock { AcceptedSheet, Report }
import ./sheet_parts { SheetButtons }
import ./words

pub view Findings(report: Report) {
  standing = report.silo.standing

  if standing.verdict is :conflict(conflict) {
    <ConflictPanel conflict={conflict} readings={report.readings} withdrawn={report.withdrawn}/>
  }
  if standing.is_overdrawn() {
    <p class="alert danger finding">
      "More has gone out than the readings say was there. Check the weights on the sheets whose readings are set aside."
    </p>
  }
  if standing.is_overfull() {
    <p class="alert danger finding">
      "More has gone in than the readings say there was room for. The silo holds at most {words.tonnes(standing.capacity)}. Check the weights on the sheets whose readings are set aside."
    </p>
  }
  match standing.check_book() {
    :too_high(by) => <WrongBook report={report} wrong_by={by}>
      "It's at least {words.tonnes(by)} more than the silo can be holding."
    </WrongBook>
    :too_low(by) => <WrongBook report={report} wrong_by={by}>
      "It's at least {words.tonnes(by)} less than the silo must be holding."
    </WrongBook>
    :possible | :unchecked => {}
  }
}

view WrongBook(report: Report, wrong_by: Tonnes, children: view()) {
  <p class="alert danger finding">
    <span>
      <strong>"The book can't be right. "</strong>children()
      if report.drift is some(drift) {
        could = if wrong_by <= drift { "could" } else { "can't" }
        since = if report.corrected_at is none {
          "in this fill"
        } else {
          "since the last correction"
        }
        " The weighing {could} account for that: the allowances {since} add up to {words.tonnes(drift)}."
      }
      <PossibleCause withdrawn={report.withdrawn}/>
    </span>
  </p>
}

// This follows another sentence.
view PossibleCause(withdrawn: [ShownSheet]) {
  if not withdrawn.is_empty() {
    noun = if withdrawn.size == 1 { "sheet" } else { "sheets" }
    numbers = locale.list(withdrawn.map(sheet => "{sheet.number}"))
    " One possible cause is that the weights on withdrawn {noun} {numbers} aren't counted."
  }
}

view ConflictPanel(conflict: Conflict, readings: [AcceptedSheet], withdrawn: [ShownSheet]) {
  <div class="card stack conflict">
    <h2>"{words.pair(conflict)} can't both be right"</h2>
    <p>
      "Carried forward, their ranges are {words.tonnes(conflict.gap())} apart. Either a depth is wrong, or a weight between them is wrong or missing. A setting may also be wrong or too tight. No range is stated until the head miller settles it."
      <PossibleCause withdrawn={withdrawn}/>
    </p>
    <div class="columns">
      for reading in readings
          if reading.carried == conflict.higher or reading.carried == conflict.lower
          key reading.sheet.number {
        <Suspect reading={reading} readings={readings}/>
      }
    </div>
  </div>
}

view Suspect(reading: AcceptedSheet, readings: [AcceptedSheet]) {
  sheet = reading.sheet
  others = readings.map(other => other.carried).filter(other => other != reading.carried)

  <div class="suspect">
    <h3><a href="/sheets/{sheet.number}">"Sheet {sheet.number}"</a></h3>
    <small class="muted">
      "{sheet.author} measured {words.meters(sheet.figures.depth)} on {words.when(sheet.figures.measured_at)}"
    </small>
    <p><strong>{words.range(reading.carried.range)}</strong></p>
    <p class="without">
      match overlap.overlap(others) {
        :agreed(range) => "Without this depth, the rest agree on {words.range(range)}."
        else => "Without this depth, the rest still conflict."
      }
    </p>
    <SheetButtons sheet={sheet}/>
  </div>
}
