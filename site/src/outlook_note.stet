// Tells the head miller what accepting a sheet would do, before they do it.
import locale
import ../../share/range { Range }
import ../../src/inbox { Outlook }
import ./words

pub view OutlookNote(outlook: Outlook) {
  <div class="alert outlook {tone(outlook)}">
    <div>
      for i, sentence in sentences(outlook) key i { <p>{sentence}</p> }
    </div>
  </div>
}

fn tone(outlook: Outlook) -> Literal {
  if outlook.then.verdict is :conflict(_) { return "danger" }
  if outlook.then.needs_a_look()
      or outlook.is_earlier_fill
      or not outlook.skipped.is_empty()
      or outlook.why_set_aside is not none
      or outlook.may_repeat is not none {
    return "warning"
  }

  "success"
}

fn sentences(outlook: Outlook) -> List<Text> {
  var said = [about_the_range(outlook)].list()
  match outlook.then.check_book() {
    :too_high(by) => said.push("The book would be too high by at least {words.tonnes(by)}.")
    :too_low(by) => said.push("The book would be too low by at least {words.tonnes(by)}.")
    :possible | :unchecked => {}
  }

  if outlook.may_repeat is some(next) {
    said.push(
      "It came in after sheet {next.number}, which was measured next, with {words.movement(next.figures)}. That may hold the same load, which would then be counted twice."
    )
  }

  if not outlook.skipped.is_empty() {
    numbers = locale.list(outlook.skipped.map(number => "sheet {number}"))
    said.push("That leaves out the earlier weights on {numbers}, so settle those first if you can.")
  }

  if outlook.is_earlier_fill {
    said.push("It was measured before the silo was last empty, so it only changes an earlier fill.")
  }

  if outlook.why_set_aside is some(reason) {
    said.push("Accepting it counts its reading again, which was set aside: {reason}")
  }

  said
}

fn about_the_range(outlook: Outlook) -> Text {
  match (outlook.now.verdict, outlook.then.verdict) {
    (:conflict(_), :conflict(conflict)) =>
      "{words.pair(conflict)} would conflict. The silo has a conflict already."
    (_, :conflict(conflict)) =>
      "{words.pair(conflict)} would conflict, by {words.tonnes(conflict.gap())}."
    (:conflict(_), :agreed(range)) =>
      "It would settle the conflict, with a range of {words.range(range)}."
    (:agreed(was), :agreed(range)) =>
      "It fits. The range would be {words.range(range)}, {narrowing(was, range)}."
    (_, verdict) => "No other reading counts yet. The range would be {words.verdict(verdict)}."
  }
}

// A sheet can widen the range by its allowance, or if it's a late one, whose weights move the
// earlier readings.
fn narrowing(was: Range, range: Range) -> Text {
  gain = was.width() - range.width()
  if gain == 0 { return "as wide as it is now" }
  "{words.tonnes(gain.abs())} {if gain > 0 { "narrower" } else { "wider" }}"
}
