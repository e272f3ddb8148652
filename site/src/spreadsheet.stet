// A fill's working as a CSV file, for whoever keeps the books.
import browser
import csv
import locale
import ../../src/stock { AcceptedSheet, Report }

const headings: List<Text> = [
  "Sheet", "Measured", "Hand", "In (t)", "Out (t)", "Depth (m)", "Low then (t)", "High then (t)",
  "Low carried (t)", "High carried (t)", "Set aside", "Note", "Allowance (t)",
]

// Without this, Excel garbles accented letters.
const byte_order_mark = "\u{feff}"

pub fn download(report: Report) {
  var rows = csv.Writer.for_people(',')
  rows.write_row(headings)
  for reading in report.readings { rows.write_row(cells(reading)) }
  name = "{report.silo.name} fill {report.fill_number}.csv"
  Files.download(File([byte_order_mark + rows.take_text()], name))
}

fn cells(reading: AcceptedSheet) -> List<Text> {
  (sheet, written, carried) = (reading.sheet, reading.sheet.figures, reading.carried)
  [
    "{sheet.number}",
    locale.date_time(written.measured_at),
    sheet.author,
    "{written.moved_in}",
    "{written.moved_out}",
    "{written.depth}",
    "{reading.range.low}",
    "{reading.range.high}",
    "{carried.range.low}",
    "{carried.range.high}",
    if carried.is_set_aside { "yes" } else { "no" },
    written.note,
    "{reading.allowance}",
  ]
}
