// Reads the CSV files that the logs come in.
import csv
import time
import ./fleets { Fleet, Row }
import ./logs { Reading }

pub data BadLog { line: Int, problem: Text }

// A repeated header has shown that the rows after it don't follow the file's first one.
pub data ColumnsChanged { line: Int }

const columns = ["unit", "time", "voltage", "current"]
const byte_order_mark = "\u{feff}"
const not_utf8 = "\u{fffd}"  // what `salvage` leaves in place of such bytes

// Reads one CSV file a line at a time.
pub type Parser { reader: csv.LineReader }
  // A stray quote is never left open for the next line.
  claim not @reader.is_mid_row() and not @reader.reread_after_error

pub fn Parser.new() -> Parser { Parser { reader: csv.named_line_reader(',') } }

// Says whether the header has been read, so that any later line is a row.
pub fn Parser.is_past_header(self) -> Bool { not @reader.names.is_empty() }

// After a bad row, the next line may still be added. After a bad header or a change of columns, it
// mustn't be.
pub fn Parser.add_line(edit self, line: [u8], edit fleet: Fleet) {
  // A line that's refused gives no reading, and takes none away.
  claim if fails {
    every name: Text {
      identical(fleet.readings_of(name), (old fleet).readings_of(name))
    }
  }

  match @split(line) {
    :row => @add_row(edit fleet) catch bad {
      @add_bad_row(@reader.row, edit fleet)
      fail bad
    }
    // This was the header or a blank line.
    :need_input => if @is_past_header() { @check_header() }
    :invalid(reason) => {
      if @salvage(line, reason) is some(cells) { @add_bad_row(cells, edit fleet) }
      fail @error("{reason.message()}")
    }
  }
}

// No cell has a line break, so a row ends with its line, and a stray quote spoils no other.
fn Parser.split(edit self, line: [u8]) -> csv.LineResult {
  outcome = @reader.add_line(line)
  if not @reader.is_mid_row() { return outcome }

  // A row that's too long is refused while its quote is still open, and has to be ended too.
  ending = @reader.end()
  if outcome is :invalid(_) { outcome } else { ending }
}

fn Parser.check_header(self) {
  for column in columns {
    if not @reader.names.has(column) { fail @error("the header has no column named {column}") }
  }
}

fn Parser.add_row(self, edit fleet: Fleet) {
  name = @cell(@reader.row, "unit")
  if name.is_empty() { fail @error("the unit has no name") }
  fleet.add(name, @read_row())
}

// A line can have the header's number of cells though it isn't all UTF-8, or has a byte-order mark
// before a quote, as where two exports were joined.
fn Parser.salvage(self, line: [u8], reason: csv.ErrorKind) -> List<Text>? {
  if reason is not :invalid_utf8 | :bare_quote { return none }
  [cells] = (csv.rows(line.utf8_lossy().trim_prefix(byte_order_mark), ',') catch _ { return none })
    else return none
  if cells.size == @reader.names.size { cells } else { none }
}

// A unit gets a label even if its sensor or its clock has spoiled every row, and the label ages
// while the sensor does.
fn Parser.add_bad_row(self, cells: [Text], edit fleet: Fleet) {
  if is_repeated_header(cells) { return @check_columns(cells) }

  name = @cell(cells, "unit")
  if name.is_empty() or name.contains(not_utf8) { return }
  fleet.add(name, :missed(time.parse(@cell(cells, "time"))))
}

fn Parser.check_columns(self, titles: [Text]) {
  for i, title in titles {
    if columns.any(column => says(title, column) and not says(@reader.names[i], column)) {
      fail ColumnsChanged { line: @reader.line }
    }
  }
}

// Three names will do, since the first may be stuck to a cut-off line.
fn is_repeated_header(cells: [Text]) -> Bool {
  columns.count(column => cells.any(cell => says(cell, column))) >= 3
}

fn says(cell: Str, column: Str) -> Bool {
  cell.trim_prefix(byte_order_mark).trim().equals_no_case_ascii(column)
}

fn Parser.read_row(self) -> Row {
  moment = time.parse(@cell(@reader.row, "time"))
    else fail @error("the time must look like 2027-01-07T06:30:00+03:00")
  (some(volts), some(amps)) = (@number("voltage"), @number("current")) else return :missed(moment)
  :reading(Reading { time: moment, volts, amps })
}

fn Parser.cell(self, cells: [Text], column: Str) -> Str {
  from cells

  cells[@reader.names.find(column) else panic("the header was checked")].trim()
}

// Returns none for an empty cell, which is a measurement that the logger missed.
fn Parser.number(self, column: Str) -> F64? {
  text = @cell(@reader.row, column)
  if text.is_empty() { return none }
  number = text.to_float() else fail @error("the {column} isn't a number")
  number
}

fn Parser.error(self, problem: Str) -> BadLog { BadLog { line: @reader.line, problem } }
