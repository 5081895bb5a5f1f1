// Reads a CSV file a row at a time, with errors that name the line and the column.
import csv
import time

pub data Mistake { line: Int, message: Text }

pub type Sheet { reader: csv.Reader }

// Headings match whatever their case, and spaces around headings and cells are ignored.
pub fn Sheet.new(text: Str, required_columns: [Str]) -> Sheet {
  var reader = csv.named_reader(text, ',') catch e { fail from_csv(e) }
  reader.rename_columns(name => name.trim().lower_ascii()) catch e { fail from_csv(e) }
  sheet = Sheet { reader }
  for column in required_columns {
    if not sheet.columns().has(column) { fail sheet.mistake("there's no column {column}") }
  }

  sheet
}

fn from_csv(error: csv.ParseError) -> Mistake {
  Mistake { line: error.line, message: "{error.kind.message()}" }
}

pub fn Sheet.columns(self) -> [Text] { @reader.names }

pub fn Sheet.mistake(self, message: Str) -> Mistake { Mistake { line: @reader.line, message } }

// Moves to the next row, passing over the rows of empty cells that spreadsheets leave.
pub fn Sheet.next(edit self) -> Bool {
  loop {
    has_row = @reader.next() catch e { fail from_csv(e) }
    if not has_row { return false }
    if @reader.row.any(cell => not cell.is_blank()) { return true }
  }
}

pub fn Sheet.cell(self, column: Str) -> Str {
  (@reader.get(column) else panic("only required or listed columns are read")).trim()
}

pub fn Sheet.unexpected(self, column: Str, expected: Str) -> Mistake {
  @mistake("column {column}: expected {expected}, but found \"{@cell(column)}\"")
}

pub fn Sheet.name(self, column: Str) -> Text {
  if @cell(column).is_empty() { fail @unexpected(column, "a name") }
  @cell(column)
}

pub fn Sheet.number(self, column: Str, low: F64, high: F64) -> F64 {
  if @cell(column).to_float() is some(number) and low <= number <= high { return number }
  fail @unexpected(column, "a number from {low} to {high}")
}

pub fn Sheet.number_or_blank(self, column: Str, low: F64, high: F64) -> F64? {
  if @cell(column).is_empty() { none } else { @number(column, low, high) }
}

pub fn Sheet.moment(self, column: Str) -> Moment {
  cell = @cell(column)
  moment = if cell.to_int() is some(ms) { Moment.checked_from_ms(ms) } else { time.parse(cell) }
  moment else fail @unexpected(column, "whole milliseconds or a time like 2026-06-01T09:30:00.250Z")
}
