// The tests of a change to one row, which `State.rules` makes. In each, `was` is none for a row
// that's being added, and `saved` for one that's being deleted.
part of state

fn empties_in_order(was: Silo?, saved: Silo?, now: Moment) -> Bool {
  (some(earlier), some(silo)) = (was, saved) else return true
  if silo.earlier_fills.size <= earlier.earlier_fills.size { return true }
  emptied_at = silo.fill.began else return false
  emptied_at <= now and not (earlier.fill.began is some(last) and emptied_at <= last)
}

// A change may edit the present fill, end it, or take back the emptying that began it. A fill that
// ends may get back earlier settings, and pass corrections on to the next.
fn keeps_the_past(was: Silo?, saved: Silo?) -> Bool {
  silo = saved else return true
  earlier = was
    else return silo.fill_count() == 1 and silo.fill.began is none and silo.fill.corrections == 0
  if silo.fill_count() < earlier.fill_count() { return silo.fills() == earlier.earlier_fills }
  if silo.fill_count() > earlier.fill_count() {
    ended = silo.numbered_fill(earlier.fill_count())
    unchanged = Fill { ..earlier.fill, gauge: ended.gauge, corrections: ended.corrections }
    return silo.earlier_fills == earlier.earlier_fills + [unchanged]
      and silo.fill.opening_book == 0
      and ended.corrections + silo.fill.corrections == earlier.fill.corrections
  }

  silo.earlier_fills == earlier.earlier_fills
    and silo.fill.began == earlier.fill.began
    and silo.fill.opening_book == earlier.fill.opening_book
}

fn keeps_authorship(was: Sheet?, saved: Sheet?, user_id: Str) -> Bool {
  sheet = saved else return false
  earlier = was else return sheet.author_id == user_id
  sheet.author_id == earlier.author_id
    and sheet.silo_id == earlier.silo_id
    and (sheet.figures == earlier.figures or sheet.author_id == user_id)
}

// A hand may only hand in, correct or withdraw a sheet of their own that hasn't been accepted.
fn is_a_hands_change(was: Sheet?, saved: Sheet?, user_id: Str) -> Bool {
  sheet = saved else return false
  if was is some(earlier) and not earlier.status.is_open() { return false }
  sheet.author_id == user_id and sheet.status is :waiting | :withdrawn
}

fn takes_one_step(was: Sheet?, saved: Sheet?, user_id: Str) -> Bool {
  (some(earlier), some(sheet)) = (was, saved) else return true
  sheet.status == earlier.status
    or may_move(earlier.status, sheet.status, sheet.author_id == user_id)
}

// This shares nothing with the tables in access.stet, so that a slip in those can't pass.
table may_move(was: Status, now: Status, is_author: Bool) -> Bool {
  :waiting   | :accepted or :returned  | _    => true
  :waiting   | :withdrawn              | true => true
  :returned  | :waiting                | true => true
  :returned  | :withdrawn              | _    => true
  :accepted  | :set_aside or :returned | _    => true
  :set_aside | :accepted or :returned  | _    => true
  _          | _                       | _    => false
}

fn new_figures_wait(was: Sheet?, saved: Sheet?) -> Bool {
  sheet = saved else return true
  earlier = was else return sheet.status is :waiting
  sheet.figures == earlier.figures or (earlier.status.is_open() and sheet.status is :waiting)
}

// The next sheet's weights were counted from this one, so if this went after it, the loads of both
// would be on the wrong side of a depth.
fn passes_no_sheet(before: State, number: Int, was: Sheet?, saved: Sheet?) -> Bool {
  (some(earlier), some(sheet)) = (was, saved) else return true
  (from, to) = (earlier.figures.measured_at, sheet.figures.measured_at)
  to <= from or before.sheets.all().to_list().all(((other_number, other)) => {
    place = (other.figures.measured_at, other_number)
    is_between = (from, number) < place and place < (to, number)
    not is_between or other.silo_id != sheet.silo_id or other.status is :withdrawn
  })
}

fn new_depth_fits(after: State, was: Sheet?, saved: Sheet?) -> Bool {
  sheet = saved else return true
  if was?.figures == sheet.figures { return true }
  silo = after.silos.get(sheet.silo_id) else return false
  sheet.figures.depth <= silo.gauge_at(sheet.figures.measured_at).height
}

// New settings can lower the height that the present fill's sheets have, and so can an emptying, or
// taking one back.
fn new_height_fits(after: State, id: Str, was: Silo?, saved: Silo?) -> Bool {
  (some(earlier), some(silo)) = (was, saved) else return true
  is_emptied = silo.fill_count() > earlier.fill_count()
  ended = if is_emptied { silo.numbered_fill(earlier.fill_count()) } else { silo.fill }
  was_height = earlier.fill.gauge.height
  if min(ended.gauge.height, silo.fill.gauge.height) >= was_height { return true }
  fill_sheets.find(after, id, earlier, earlier.fill_count()).all(((_, sheet)) => {
    fill = if silo.fill.began_before(sheet.figures.measured_at) { silo.fill } else { ended }
    fill.gauge.height >= was_height or sheet.figures.depth <= fill.gauge.height
  })
}

// ## What has to be written down

// Whether a line of history, which was added with this revision, is true of the change.
fn tells(step: Step, revision: Int, was: Sheet?, saved: Sheet?) -> Bool {
  sheet = saved else return false
  if sheet.revision != revision or revision - 1 != (was?.revision else 0) { return false }
  match step {
    :handed_in(figures) => was is none and sheet.figures == figures
    :corrected(figures) => was is not none and sheet.status is :waiting and sheet.figures == figures
    :withdrawn => sheet.status is :withdrawn
    :accepted => was?.status == :waiting and sheet.status is :accepted
    :returned(_) => sheet.status is :returned
    :set_aside(_) => sheet.status is :set_aside
    :counted_again => was?.status == :set_aside and sheet.status is :accepted
  }
}

// Whether the change adds a line to the silo's logbook that passes the test.
fn logs(before: State, after: State, silo_id: Str, is_wanted: fn(Decision) -> Bool) -> Bool {
  not after.logbook.all_changes(before.logbook, (key, _, entry) => {
    not (key.0 == silo_id and entry is some(line) and is_wanted(line.decision))
  })
}

fn logs_silo(before: State, after: State, id: Str, was: Silo?, saved: Silo?) -> Bool {
  silo = saved else return true
  earlier = was else return logs(before, after, id, it => it == :set_up(silo.fill.gauge))
  if silo.is_in_use != earlier.is_in_use
      and not logs(before, after, id, it => it == :put_in_use(silo.is_in_use)) {
    return false
  }

  if silo.fill_count() < earlier.fill_count() {
    return logs(before, after, id, it => it is :took_back_emptying(at) and at == earlier.fill.began)
  }

  if silo.fill.gauge != earlier.fill.gauge
      and not logs(before, after, id, it => it == :changed_gauge(silo.fill.gauge)) {
    return false
  }

  if silo.fill_count() > earlier.fill_count() {
    is_as_it_was = silo.numbered_fill(earlier.fill_count()) == earlier.fill
    return logs(before, after, id, it => match it {
      :declared_empty(at) | :emptied_with_changes(at, :old_wheat) =>
        at == silo.fill.began and is_as_it_was
      :emptied_with_changes(at, :new_wheat) => at == silo.fill.began
      else => false
    })
  }

  correction = silo.fill.corrections - earlier.fill.corrections
  correction == 0
    or logs(before, after, id, it => it is :corrected_book(from, to, _) and to - from == correction)
}

fn logs_reading(before: State, after: State, number: Int, was: Sheet?, saved: Sheet?) -> Bool {
  (some(earlier), some(sheet)) = (was, saved) else return true
  if sheet.status == earlier.status { return true }
  match sheet.status {
    :set_aside =>
      logs(before, after, sheet.silo_id, it => it is :set_aside(which, _) and which == number)
    :accepted
      if earlier.status is :set_aside or before.why_set_aside(sheet.silo_id, number) is not none =>
        logs(before, after, sheet.silo_id, it => it == :counted_again(number))
    else => true
  }
}
