// Reads a CSV file a row at a time, as a spreadsheet or a person would write it.
//
// `csv.named_reader` won't do here. It takes a blank row for the header, refuses one of another
// width, and refuses a repeated name even among the columns that nobody reads.

must only panic explicitly

import csv
import system
import time { Date }
import ./contents

// What's wrong with a header or a row. Lines are counted from 1.
pub data BadLine { line: Int, reason: Text }

// The header is the first row that isn't blank.
pub type Sheet { reader: csv.Reader, header: List<Text>, header_line: Int }
  claim has_our_settings(@reader)

// The reader splits at commas, skips empty lines, and takes rows of any width.
spec fn has_our_settings(reader: csv.Reader) -> Bool {
  reader.separator_byte() == ','
    and not reader.is_exact()
    and reader.names.size == 0
    and (reader.has_failed() or reader.max_cells == system.no_limit)
}

spec fn can_finish(reader: csv.Reader) -> Bool {
  not reader.has_failed() and contents.is_one_line_csv(reader.remaining())
}

// Claims see a sheet as bytes: its header, its current row, and the records still to come.
pub spec fn Sheet.headings(self) -> List<List<u8>> { as_bytes(@header) }
pub spec fn Sheet.row(self) -> List<List<u8>> { as_bytes(@reader.row) }

pub spec fn Sheet.remaining(self) -> List<List<List<u8>>> {
  contents.filled_rows(@reader.remaining())
}

// Whether the text that's still to come is CSV, with each row on one line.
pub spec fn Sheet.can_finish(self) -> Bool { can_finish(@reader) }

// The sheet was opened on `text`, and has passed its first `count` records without finding a fault.
// Every loop over a sheet's rows has this as its invariant.
pub spec fn Sheet.has_passed(self, text: Str, count: Int) -> Bool {
  (header, records) = (contents.header(text), contents.records(text))
  @headings() == header
    and 0 <= count <= records.size
    and @remaining() == records[count..]
    and (every i in 0..count { records[i].size == header.size })
    and @can_finish() == contents.is_one_line_csv(csv.without_bom(text, true))
}

spec fn as_bytes(row: [Text]) -> List<List<u8>> { row.map(cell => cell.bytes) }

// Where a column is in a sheet. The name is kept for messages.
pub type Column { pub readonly name: Text, index: Size }

pub spec fn Column.is_in(self, headings: [List<u8>]) -> Bool {
  headings.find_where(heading => contents.is_named(heading, @name)) == @index
}

pub spec fn Column.is_named_in(self, name: [u8], headings: [List<u8>]) -> Bool {
  @name == name and @is_in(headings)
}

const padding = ascii_set(" \t")
const line_breaks = ascii_set("\r\n")
const line_break_reason = "a cell has a line break, perhaps from a stray quote"

pub fn Sheet.open(text: Str) -> Sheet fails BadLine {
  claim (succeeds and result.can_finish())
    == (contents.is_one_line_csv(csv.without_bom(text, true))
      and contents.hides_no_line(contents.header(text)))
  claim if succeeds {
    result.headings() == contents.header(text) and result.remaining() == contents.records(text)
  }

  var reader = csv.reader(text, ',')
  if not next_filled_row(edit reader) { return Sheet { reader, header: [], header_line: 1 } }

  // A file whose lines end in such a character would pass for a header with no rows.
  if not reader.row.all(heading => has_no_line_end(heading)) {
    reason = "a heading has a control character or an unusual line end"
    fail BadLine { line: reader.line, reason }
  }

  Sheet { header: reader.row, header_line: reader.line, reader }
}

fn has_no_line_end(heading: Str) -> Bool {
  claim result == contents.has_no_line_end(heading)

  heading.chars.all(char => Int(char) is not 0..=8 | 10..=0x1f | 0x7f..=0x9f | 0x2028 | 0x2029)
}

// Finds a column that the caller needs. If two had its name, taking either would be a guess.
pub fn Sheet.column(self, name: Str) -> Column fails BadLine {
  claim succeeds == contents.has_column(@headings(), name)
  claim if succeeds { result.name == name and result.is_in(@headings()) }

  index = @header.find_where(heading => is_named(heading, name))
    else fail BadLine { line: @header_line, reason: "the header has no column {name}" }
  if @header[index + 1..].any(heading => is_named(heading, name)) {
    fail BadLine { line: @header_line, reason: "the header has more than one column {name}" }
  }

  Column { name, index }
}

// Finds a column that a file may leave out. A heading that has just its letters is refused, or a
// misspelled column would pass for one that's left out.
pub fn Sheet.optional_column(self, name: Str) -> Column? fails BadLine {
  spec is_absent = contents.lacks_column(@headings(), name)
  claim succeeds
    == ((is_absent or contents.has_column(@headings(), name))
      and not contents.misspells_column(@headings(), name))
  claim if succeeds {
    if result is some(column) {
      column.name == name and column.is_in(@headings())
    } else {
      is_absent
    }
  }

  if @header.first_where(heading => misspells(heading, name)) is some(heading) {
    reason = "the heading \"{heading}\" has to be spelled {name}"
    fail BadLine { line: @header_line, reason }
  }

  if not @header.any(heading => is_named(heading, name)) { return none }
  @column(name)
}

fn is_named(heading: Str, name: Str) -> Bool {
  claim result == contents.is_named(heading, name)

  heading.trim().equals_no_case_ascii(name)
}

fn misspells(heading: Str, name: Str) -> Bool {
  letters(heading) == letters(name) and not is_named(heading, name)
}

fn letters(text: Str) -> List<u8> {
  claim result == contents.letters(text)

  text.bytes.filter(byte => byte.is_letter()).lower_ascii()
}

// Moves to the next row that isn't blank, or returns false if there's none.
pub fn Sheet.next(edit self) -> Bool fails BadLine {
  claim @headings() == (old self).headings()
  claim if succeeds {
    @can_finish() == (old self).can_finish() and (result or @can_finish())
  }

  claim if fails and (old self).can_finish() {
    (old self).remaining().first() is some(record) and record.size != @headings().size
  }

  claim if succeeds {
    if result {
      (old self).remaining() == [@row()] + @remaining() and @row().size == @headings().size
    } else {
      (old self).remaining().is_empty()
    }
  }

  if not next_filled_row(edit @reader) { return false }

  // A comma too many or too few would put cells under the wrong headings.
  if @reader.row.size != @header.size {
    fail BadLine { line: @reader.line, reason: "{csv.ErrorKind.wrong_cell_count.message()}" }
  }

  true
}

fn next_filled_row(edit reader: csv.Reader) -> Bool fails BadLine {
  proved require has_our_settings(reader)
  spec rows = contents.filled_rows(old reader.remaining())
  claim has_our_settings(reader)
  claim can_finish(old reader) == (succeeds and can_finish(reader))
  claim if succeeds {
    if result {
      rows == [as_bytes(reader.row)] + contents.filled_rows(reader.remaining())
    } else {
      rows.is_empty() and reader.remaining() == "" and can_finish(reader)
    }
  }

  loop {
    invariant has_our_settings(reader) and contents.filled_rows(reader.remaining()) == rows
    invariant can_finish(reader) == can_finish(old reader)

    spec unread = reader.remaining()
    has_row = reader.next() catch e {
      // If the fault is past the row's first line, a cell's line break came before it.
      reason = if e.line > reader.line { line_break_reason } else { "{e.kind.message()}" }
      fail BadLine { line: reader.line, reason }
    }

    if not has_row { return false }
    is_one_line = reader.row.all(cell => cell.bytes.find_in(line_breaks) is none)
    is_blank = reader.row.all(cell => cell.is_blank())
    prove csv.table_of(unread, ',')
      == [as_bytes(reader.row)] + csv.table_of(reader.remaining(), ',')
    prove is_blank == contents.is_blank_row(as_bytes(reader.row))
    prove is_one_line == contents.is_one_line(as_bytes(reader.row))

    // CSV allows this, but two stray quotes would then join the rows between them into one.
    if not is_one_line {
      fail BadLine { line: reader.line, reason: line_break_reason }
    }

    if not is_blank { return true }
  }
}

// The functions below read one cell of the current row, which their callers have to prove is there.
pub spec fn Sheet.has_cell(self, column: Column) -> Bool {
  column.is_in(@headings()) and @row().size == @headings().size
}

pub spec fn Sheet.cell(self, column: Column) -> [u8] {
  contents.cell(@headings(), @row(), column.name)
}

pub fn Sheet.text(self, column: Column) -> Str {
  proved require @has_cell(column)
  claim result == @cell(column)

  @reader.row[column.index].trim_chars(padding)
}

pub fn Sheet.filled_text(self, column: Column) -> Str fails BadLine {
  proved require @has_cell(column)
  claim fails == contents.is_blank(@cell(column))
  claim if succeeds { result == @cell(column) and not result.is_blank() }

  cell = @text(column)
  if cell.is_blank() { fail @bad_cell(column, "can't be blank") }
  cell
}

pub fn Sheet.count(self, column: Column) -> Size fails BadLine {
  proved require @has_cell(column)
  claim if contents.is_count(@cell(column)) { succeeds }
  claim if succeeds { contents.spells_count(@cell(column), result) }

  cell = @text(column)
  if cell.is_empty() {
    fail @bad_cell(column, "is empty, but must be a whole number")
  }

  number = cell.to_int()
    else decode_cell<NumberCell>(cell)?.number
    else fail @bad_cell(column, "must be a whole number")
  Size.of(number) else fail @bad_cell(column, "must be at least 0, and not too large")
}

pub fn Sheet.date(self, column: Column) -> Date fails BadLine {
  proved require @has_cell(column)
  claim if time.parsed_date(@cell(column)) is some(date) { succeeds and result == date }
  claim if succeeds { contents.spells_date(@cell(column), result) }

  cell = @text(column)
  if Date.parse(cell.first_bytes(10)) is some(date)
      and (cell.size == 10 or decode_cell<DateCell>(cell)?.date == date) {
    return date
  }

  fail @bad_cell(column, "must be a date, such as 2026-01-02")
}

data NumberCell { number: Int }
NumberCell is csv.Csv
data DateCell { date: Date }
DateCell is csv.Csv

// Reads what other programs write for a number or a date, such as 5.0 or 2027-01-18 00:00:00. The
// csv package knows those spellings, but only decodes whole rows, so this makes a row of one cell.
fn decode_cell<Cell: csv.Csv + Owned>(cell: Str) -> Cell? {
  var line = ""
  csv.add_exact_row(edit line, [cell], ',')
  var reader = csv.reader(line, ',')
  has_row = reader.next() catch _ { return none }
  if not has_row { return none }
  reader.decode<Cell>() catch _ { none }
}

pub fn Sheet.bad_cell(self, column: Column, problem: Str) -> BadLine {
  BadLine { line: @reader.line, reason: "{column.name}: {problem}" }
}
