// Reads a CSV file a row at a time, with errors that name the line and the column.
import csv
import time

pub data Mistake { line: Int, message: Text }

pub type Sheet { reader: csv.Reader, headings: List<Text> }

// Headings match whatever their case, and spaces around headings and cells are ignored.
pub fn Sheet.new(text: Str, required_columns: [Str]) -> Sheet {
  var sheet = Sheet { reader: csv.reader(text, ','), headings: [] }
  if sheet.next_filled() {
    sheet.headings = sheet.reader.row.map(cell => cell.trim().lower_ascii())
  }

  for column in required_columns {
    count = sheet.headings.count(heading => heading == column)
    if count == 0 { fail sheet.mistake("there's no column {column}") }
    if count > 1 { fail sheet.mistake("two columns have the same name") }
  }

  sheet
}

pub fn Sheet.columns(self) -> [Text] { @headings }

pub fn Sheet.mistake(self, message: Str) -> Mistake { Mistake { line: @reader.line, message } }

// Moves to the next row, and returns false if there's none.
pub fn Sheet.next(edit self) -> Bool {
  if not @next_filled() { return false }
  if @reader.row.size != @headings.size {
    fail @mistake("a row has a different number of cells than the header")
  }

  true
}

// Passes over the rows of empty cells that spreadsheets and editors leave.
fn Sheet.next_filled(edit self) -> Bool {
  loop {
    has_row = @reader.next() catch e {
      // A ditto mark is closed by the next quote, so the reader may only trip many lines later.
      @refuse_ditto_marks()
      fail Mistake { line: e.line, message: "{e.kind.message()}" }
    }

    if not has_row { return false }

    @refuse_ditto_marks()
    if @reader.row.any(cell => not cell.is_blank()) { return true }
  }
}

// A lone quote opens a cell that takes in the rest of its row, and each row up to the next quote.
fn Sheet.refuse_ditto_marks(self) {
  for cell in @reader.row {
    if (cell.starts_with(",") or cell.starts_with("\n") or cell.starts_with("\r\n"))
        and cell.has('\n') {
      fail @mistake(
        "a quoted cell runs over several lines, and its opening quote looks like a ditto mark"
      )
    }
  }
}

pub fn Sheet.cell(self, column: Str) -> Str {
  at = @headings.find(column) else panic("only required or listed columns are read")
  @reader.row[at].trim()
}

pub fn Sheet.unexpected(self, column: Str, expected: Str) -> Mistake {
  @mistake("column {column}: expected {expected}, but found \"{@cell(column)}\"")
}

pub fn Sheet.name(self, column: Str) -> Text {
  if @cell(column).is_empty() { fail @unexpected(column, "a name") }
  @cell(column)
}

pub fn Sheet.number(self, column: Str, low: F64, high: F64) -> F64 {
  @parse_number(@cell(column), column, low, high)
}

fn Sheet.parse_number(self, cell: Str, column: Str, low: F64, high: F64) -> F64 {
  if cell.to_float() is some(number) and low <= number <= high { return number }
  fail @unexpected(column, "a number from {low} to {high}")
}

// How a column may say that it has no number.
pub type Missing = blank | blank_or_nan

pub fn Sheet.optional_number(self, column: Str, low: F64, high: F64, missing: Missing) -> F64? {
  cell = @cell(column)
  if cell.is_empty() or (missing is :blank_or_nan and cell.equals_no_case_ascii("nan")) {
    return none
  }

  @parse_number(cell, column, low, high)
}

pub fn Sheet.moment(self, column: Str) -> Moment {
  cell = @cell(column)
  number = cell.to_int()

  // Ten digits are 2001 to 2286 as seconds, and only the first months of 1970 as milliseconds.
  if number is some(1_000_000_000..=9_999_999_999) {
    fail @mistake("column {column}: {cell} looks like seconds, not milliseconds")
  }

  moment = if number is some(ms) { Moment.checked_from_ms(ms) } else { time.parse(cell) }
  moment else fail @unexpected(column, "whole milliseconds or a time like 2026-06-01T09:30:00.250Z")
}
