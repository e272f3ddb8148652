// What has been done to each fill and when, which a backdated emptying may have to move.
// A fill only saves its latest settings and the sum of its corrections, so this reads the logbook.
import ../share/gauge { Gauge }
import ../share/units { Tonnes }
import ./state { LogEntry }

// New settings and corrections to the book, oldest first, and the settings before any of them.
pub data Changes { gauge_before: Gauge, entries: List<LogEntry> = [] }

// The present fill's changes after `moment`. `logbook` has the newest first.
pub fn changes_after(logbook: [LogEntry], moment: Moment) -> Changes {
  var fills = changes_by_fill(logbook)
  present(edit fills).split_off(moment)
}

// When the latest of this fill's corrections was made.
pub fn last_corrected(logbook: [LogEntry], fill_number: Int) -> Moment? {
  fills = changes_by_fill(logbook)
  fills[fill_number - 1].entries.last_where(entry => entry.decision is :corrected_book(_, _, _))?.at
}

// The oldest fill is first.
fn changes_by_fill(logbook: [LogEntry]) -> List<Changes> {
  var fills = List<Changes>()
  for entry in reverse logbook {
    match entry.decision {
      :set_up(gauge) => fills.push(Changes { gauge_before: gauge })
      :changed_gauge(_) | :corrected_book(_, _, _) => present(edit fills).entries.push(entry)
      :declared_empty(_) | :emptied_with_changes(_, :old_wheat) =>
        fills.push(Changes { gauge_before: present(edit fills).gauge_after() })
      :emptied_with_changes(at, :new_wheat) => {
        moved = present(edit fills).split_off(at)
        fills.push(moved)
      }
      :took_back_emptying(_) => _ = fills.pop()
      :put_in_use(_) | :set_aside(_, _) | :counted_again(_) => {}
    }
  }

  fills
}

fn present(edit fills: List<Changes>) -> edit Changes { fills[fills.size - 1] }

// Removes the changes after `moment`, and returns them. It cuts the list in two, and doesn't filter
// it, so that they stay in order even if the server's clock has been set back.
fn Changes.split_off(edit self, moment: Moment) -> Changes {
  kept = @entries.find_where(entry => entry.at > moment) else @entries.size
  later = @entries[kept..].list()
  @entries.truncate(kept)
  Changes { gauge_before: @gauge_after(), entries: later }
}

fn Changes.gauge_after(self) -> Gauge {
  for entry in reverse @entries {
    if entry.decision is :changed_gauge(gauge) { return gauge }
  }

  @gauge_before
}

// What they added to the book.
pub fn Changes.corrections(self) -> Tonnes {
  @entries.sum(entry => if entry.decision is :corrected_book(was, now, _) { now - was } else { 0 })
}
