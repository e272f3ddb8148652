// One silo: its stated range, and all that the range rests on.
import icons { Icon }
import ../../src/account
import ../../src/logbook
import ../../src/sheet_list { ShownSheet }
import ../../src/stock { Report }
import ./fill_menu { FillMenu }
import ./findings { Findings }
import ./layout { Shell }
import ./logbook_section { LogbookSection }
import ./overlap_chart { OverlapChart }
import ./readings_table { ReadingsTable }
import ./silo_menu { SiloMenu }
import ./spreadsheet
import ./words

view SiloScreen(id: Text, fill: Int? = none) at "/silos/{id}" in Shell {
  live me = await Server.account.me()
  live report = await Server.stock.report(id, fill)
  live logbook = await Server.logbook.lines(id)
  live silo = @report.silo

  <title>{@silo.name}</title>
  <main class="flow">
    <header>
      <hgroup>
        <h1>
          {@silo.name} if not @silo.is_in_use { " " <span class="badge">"Out of use"</span> }
        </h1>
        <p>
          if not @silo.wheat.is_blank() { "{@silo.wheat} · " }
          {words.gauge(@silo.gauge)}
        </p>
      </hgroup>
      <div class="row">
        if @report.all_fills.size > 1 { <FillMenu report={@report}/> }
        if @report.ended_at is none {
          if @me.is_head_miller { <SiloMenu report={@report}/> }
          if @silo.is_in_use {
            <a class="button primary" href="/silos/{id}/hand-in">
              <Icon name={icons.ruler}/>"Hand in a sheet"
            </a>
          }
        }
      </div>
    </header>
    if @report.ended_at is some(moment) {
      <p class="alert ended">
        <span>
          "This is how an earlier fill stood when the silo was emptied, on {words.when(moment)}. "
          <a href="/silos/{id}">"Go to the present fill"</a>
        </span>
      </p>
    }
    <Stats report={@report}/>
    <Findings report={@report}/>
    if not @report.open.is_empty() { <OpenSheets sheets={@report.open}/> }
    if not @report.withdrawn.is_empty() { <WithdrawnSheets sheets={@report.withdrawn}/> }
    if @report.readings.is_empty() {
      <p class="empty">"There's no range until the head miller accepts a sheet."</p>
    } else {
      <section>
        <h2>"Where the readings overlap"</h2>
        <OverlapChart readings={@report.readings} standing={@silo.standing}/>
      </section>
      <section>
        <header>
          <h2>"Accepted sheets"</h2>
          <button class="ghost" on.click={spreadsheet.download(@report)}>
            <Icon name={icons.download}/>"Download"
          </button>
        </header>
        <ReadingsTable readings={@report.readings}/>
      </section>
    }
    <LogbookSection lines={@logbook}/>
  </main>
}

view Stats(report: Report) {
  standing = report.silo.standing
  not_set_aside = report.readings.count(reading => not reading.carried.is_set_aside)

  <dl class="stats">
    <div class="double">
      <dt>
        "Stated range" if report.silo.as_of is some(moment) { ", as of {words.when(moment)}" }
      </dt>
      <dd>{words.verdict(standing.verdict)}</dd>
      if standing.estimate() is some(weight) { <dd class="estimate">{words.estimate(weight)}</dd> }
      if standing.stated_range() is some(range) {
        <dd>
          "{words.tonnes(range.width())} wide, from {not_set_aside.with_noun("reading", "readings")}"
        </dd>
      }
    </div>
    <div class="double">
      <dt>"Book figure"</dt>
      <dd class="book">{words.tonnes(standing.book)}</dd>
      <dd>{book_sum(report)}</dd>
    </div>
  </dl>
}

fn book_sum(report: Report) -> Text {
  var parts: List<Text> = [
    "{words.tonnes(report.opening_book)} at the start",
    "{words.tonnes(report.moved_in)} in",
    "{words.tonnes(report.moved_out)} out",
  ]

  if report.corrections > 0 { parts.push("{words.tonnes(report.corrections)} written on") }
  if report.corrections < 0 {
    parts.push("{words.tonnes(-report.corrections)} written off")
  }

  parts.join(", ")
}

// A load that's missing from the sum can make good readings conflict, so the reader is told of it.
view OpenSheets(sheets: [ShownSheet]) {
  <div class="alert warning open-sheets">
    <div>
      <strong>"Not counted yet"</strong>
      for sheet in sheets {
        <p>
          <a href="/sheets/{sheet.number}">"Sheet {sheet.number}"</a>
          " {if sheet.status is :waiting { "is waiting" } else { "was returned" }}, with {words.movement(sheet.figures)}."
        </p>
      }
    </div>
  </div>
}

// Their loads may really have moved, and then the range and the book are both off.
view WithdrawnSheets(sheets: [ShownSheet]) {
  <div class="alert warning withdrawn-sheets">
    <div>
      <strong>"Withdrawn, and not counted"</strong>
      for sheet in sheets {
        <p>
          <a href="/sheets/{sheet.number}">"Sheet {sheet.number}"</a>
          " had {words.movement(sheet.figures)}."
        </p>
      }
    </div>
  </div>
}
