// Reads the fund's CSV files.

must only panic explicitly

import csv
import io
import system
import time { Date }
import ./schedule { Loan }

// A file couldn't be read as UTF-8 text. The reason is a word such as "missing" or "denied".
pub data Unreadable { file: Text, reason: Text }

Unreadable is Shown {
  fn text(self) -> Text { "can't read {@file}: {@reason}" }
}

// A file's header or one of its rows is wrong. Lines are counted from 1.
pub data Malformed { file: Text, line: Int, reason: Text }

Malformed is Shown {
  fn text(self) -> Text { "{@file}, line {@line}: {@reason}" }
}

data HolidayRow { date: Date }
HolidayRow is csv.Csv

pub fn read_holidays(file: Str) -> List<Date> fails Unreadable | Malformed {
  read_rows<HolidayRow>(file).map(row => row.date)
}

pub fn read_loans(file: Str) -> List<Loan> fails Unreadable | Malformed { read_rows<Loan>(file) }

fn read_rows<Row: csv.Csv + Owned>(file: Str) -> List<Row> fails Unreadable | Malformed {
  text = io.read_text(system.any_path(file)) catch e {
    fail Unreadable { file, reason: e.reason.name }
  }

  parse_rows<Row>(text) catch e {
    (line, reason) = match e {
      csv.ParseError(bad) => (bad.line, "{bad.kind.message()}")
      csv.RecordError(bad) => (bad.line, "{bad.column}: {bad.message}")
      MissingColumn(bad) => (bad.line, "the header has no column {bad.name}")
    }

    fail Malformed { file, line, reason }
  }
}

type MissingColumn { name: Text, line: Int }

fn parse_rows<Row: csv.Csv + Owned>(text: Str) -> List<Row> {
  var reader = csv.named_reader(text, ',')
  reader.rename_columns(name => name.trim().lower_ascii())

  // Decoding only misses a column once there's a row. Without this, an empty file, or one whose
  // only row was taken for the header, would pass as having nothing in it.
  for name in csv.column_names<Row>() {
    if not reader.names.has(name) { fail MissingColumn { name, line: reader.line } }
  }

  var rows = List<Row>()
  while reader.next() {
    // A spreadsheet saves a blank row as a line of commas.
    if reader.row.all(cell => cell.is_blank()) { continue }
    rows.push(reader.decode<Row>(csv.RecordOptions { trim_cells: true }))
  }

  rows
}
