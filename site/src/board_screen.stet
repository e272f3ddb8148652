// The first screen, which has every silo at a glance.
import icons { Icon }
import ../../src/account
import ../../src/stock { SiloSummary }
import ./layout { Shell }
import ./words

view BoardScreen() at "/" in Shell {
  live me = await Server.account.me()
  live silos = await Server.stock.board()

  <title>"Silos"</title>
  <main class="flow">
    <header>
      <h1>"Silos"</h1>
      if @me.is_head_miller {
        <a class="button" href="/silos/new"><Icon name={icons.plus}/>"Add a silo"</a>
      }
    </header>
    if @silos.is_empty() {
      <p class="empty">
        if @me.is_head_miller {
          "There are no silos yet. Add one, and then invite the hands who'll measure it."
        } else {
          "The head miller hasn't added a silo yet."
        }
      </p>
    }
    <ul class="board">
      for silo in @silos { <SiloCard silo={silo}/> }
    </ul>
  </main>
}

view SiloCard(silo: SiloSummary) {
  <li class="card">
    <h2>{silo.name}</h2>
    <p class="muted">{silo.wheat}</p>
    <p class="book">"Book {words.tonnes(silo.book)}"</p>
    <a class="button" href="/silos/{silo.id}/hand-in" aria-label="Hand in a sheet for {silo.name}">
      <Icon name={icons.ruler}/>
      "Hand in a sheet"
    </a>
  </li>
}
