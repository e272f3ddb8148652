// Each silo's record of what the head miller has decided about it. The whole mill may read it.
import server/backend { Tx, User }
import ./access
import ./account
import ./state { Decision, LogEntry, State }

pub fn write(edit db: State, edit tx: Tx, silo_id: Str, decision: Decision) {
  db.logbook.insert((silo_id, tx.new_id()), LogEntry { at: tx.now, by_id: tx.user_id, decision })
}

pub data LogLine { at: Moment, by: Text, decision: Decision }

// Newest first.
export query lines(user: User, db: State, silo_id: Text) -> List<LogLine> {
  access.logbook(db, user, silo_id).map(entry => shown(db, entry))
}

pub fn shown(db: State, entry: LogEntry) -> LogLine {
  LogLine { at: entry.at, by: account.name_of(db, entry.by_id), decision: entry.decision }
}
