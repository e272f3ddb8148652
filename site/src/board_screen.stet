// The first screen, which has every silo at a glance.
import icons { Icon }
import locale
import widgets/relative_time { RelativeTime }
import ../../share/standing { Standing }
import ../../src/account
import ../../src/stock { SiloSummary }
import ./layout { Shell }
import ./silo_drawing { SiloDrawing }
import ./words

view BoardScreen() at "/" in Shell {
  live me = await Server.account.me()
  live all_silos = await Server.stock.board()
  live silos = @all_silos.filter(silo => silo.is_in_use)
  live unused = @all_silos.filter(silo => not silo.is_in_use)

  <title>"Silos"</title>
  <main class="flow">
    <header>
      <h1>"Silos"</h1>
      if @me.is_head_miller {
        <a class="button" href="/silos/new"><Icon name={icons.plus}/>"Add a silo"</a>
      }
    </header>
    if not @silos.is_empty() {
      <Totals silos={@silos}/>
    } else if @me.is_head_miller {
      <p class="empty">
        "No silo is in use yet. Add one, and then invite the hands who'll measure it."
      </p>
    } else {
      <p class="empty">"No silo is in use yet. The head miller sets them up."</p>
    }
    <ul class="board">
      for silo in @silos { <SiloCard silo={silo}/> }
    </ul>
    if not @unused.is_empty() {
      <p class="row muted unused">
        "Out of use:"
        for silo in @unused { <a href="/silos/{silo.id}">{silo.name}</a> }
      </p>
    }
  </main>
}

view Totals(silos: [SiloSummary]) {
  standings = silos.map(silo => silo.standing)
  total = standing.total(standings)
  left_out = silos.filter(silo => silo.standing.part_of_total() is none).map(silo => copy silo.name)
  troubled = silos.filter(silo => silo.standing.needs_a_look()).map(silo => copy silo.name)

  <dl class="stats">
    <div class="double">
      <dt>"Wheat in the mill"</dt>
      <dd>
        if total is some(range) { "{words.range(range)}" } else { "Not known" }
      </dd>
      if standing.total_estimate(standings) is some(weight) {
        <dd class="estimate">{words.estimate(weight)}</dd>
      }
      <dd>
        if left_out.is_empty() {
          "In every silo that's in use"
        } else {
          "Not counting {locale.list(left_out)}"
        }
      </dd>
    </div>
    <div>
      <dt>"Silos that need a look"</dt>
      <dd>{troubled.size}</dd>
      <dd class.danger={not troubled.is_empty()}>{locale.list(troubled)}</dd>
    </div>
    <div><dt>"Sheets not yet accepted"</dt><dd>{silos.sum(silo => silo.open_sheets)}</dd></div>
  </dl>
}

view SiloCard(silo: SiloSummary) {
  <li class="card silo-card" class.troubled={silo.standing.needs_a_look()}>
    <SiloDrawing
      capacity={silo.gauge.capacity()}
      verdict={silo.standing.verdict}
      book={silo.standing.book}
    />
    <div>
      <hgroup>
        <h2><a href="/silos/{silo.id}">{silo.name}</a></h2>
        <p>{silo.wheat}</p>
      </hgroup>
      <p class="stated">{words.verdict(silo.standing.verdict)}</p>
      if silo.standing.estimate() is some(weight) {
        <p class="estimate">{words.estimate(weight)}</p>
      }
      <p class="book">"Book {words.tonnes(silo.standing.book)}"</p>
      <Finding standing={silo.standing}/>
    </div>
    <footer>
      <small class="muted">
        if silo.as_of is some(moment) { "Measured " <RelativeTime at={moment} is_past={true}/> }
        if silo.open_sheets > 0 {
          <span class="warning">
            "{silo.open_sheets.with_noun("sheet", "sheets")} not counted yet"
          </span>
        }
      </small>
      <a
        class="button"
        href="/silos/{silo.id}/hand-in"
        aria-label="Hand in a sheet for {silo.name}"
      >
        <Icon name={icons.ruler}/>
        "Hand in"
      </a>
    </footer>
  </li>
}

view Finding(standing: Standing) {
  if standing.verdict is :conflict(conflict) {
    <p class="status danger">"{words.pair(conflict)} can't both be right"</p>
  }
  match standing.check_book() {
    :unchecked => {}
    :possible => <p class="status success">"The book can be right"</p>
    :too_high(by) => <p class="status danger">"Too high by at least {words.tonnes(by)}"</p>
    :too_low(by) => <p class="status danger">"Too low by at least {words.tonnes(by)}"</p>
  }
}
