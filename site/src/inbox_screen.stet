// The sheets that are waiting for the head miller, or have been returned to a hand.
import ../../src/inbox { InboxItem }
import ./layout { Shell }
import ./outlook_note { OutlookNote }
import ./sheet_parts { SheetButtons, StatusBadge }
import ./words

view InboxScreen() at "/inbox" in Shell {
  live inbox = await Server.inbox.list()

  <title>"Inbox"</title>
  <main class="flow">
    <h1>"Inbox"</h1>
    if @inbox.yours.is_empty() { <p class="empty">"No sheet is waiting for you."</p> }
    <div class="stack yours">
      for item in @inbox.yours key item.sheet.number { <InboxCard item={item}/> }
    </div>
    if not @inbox.with_others.is_empty() {
      <section class="stack with-others">
        <h2>"Waiting for someone else"</h2>
        for item in @inbox.with_others key item.sheet.number { <InboxCard item={item}/> }
      </section>
    }
  </main>
}

view InboxCard(item: InboxItem) {
  (sheet, written) = (item.sheet, item.sheet.figures)

  <article class="card">
    <div>
      <h3>
        <a href="/sheets/{sheet.number}">"Sheet {sheet.number} for {sheet.silo}"</a>
        <StatusBadge status={sheet.status}/>
      </h3>
      <small class="muted">"{sheet.author} · {words.when(written.measured_at)}"</small>
      <p class="figures">"{words.meters(written.depth)} empty, {words.movement(written)}"</p>
      if not written.note.is_blank() { <blockquote>{written.note}</blockquote> }
    </div>
    <div>
      if item.outlook is some(outlook) { <OutlookNote outlook={outlook}/> }
      if item.reason is some(reason) { <p class="alert warning">"Returned: {reason}"</p> }
    </div>
    <SheetButtons sheet={sheet}/>
  </article>
}
