// Every change to a sheet is saved here, along with the line of its history that says who made it.
import server/backend { Tx }
import server/private_rows { Private }
import ./state { Event, Sheet, State, Step }

pub fn save(edit db: State, tx: Tx, number: Int, take sheet: Sheet, step: Step) {
  sheet.revision += 1
  event = Event { at: tx.now, by_id: tx.user_id, step }
  db.history.insert((number, sheet.revision), Private(sheet.author_id, event))
  db.sheets.put(number, sheet)
}
