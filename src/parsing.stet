// Reads the CSV files that the logs come in. After the header, each line that isn't blank is split
// into cells and read as a row. A row that's bad is refused, but so long as it has the header's
// number of cells, it still counts as a missed reading of its unit, or else as a repeated header.
import csv
import time
import ./fleets { Fleet }
import ./logs { Reading }

pub data BadLog { line: Int, problem: Text }

// A repeated header has shown that the rows after it don't follow the file's first one.
pub data ColumnsChanged { line: Int }

type Column = unit | time | voltage | current

const byte_order_mark = "\u{feff}"
const not_utf8 = "\u{fffd}"  // what `split_mended` leaves in place of such bytes

// Reads one CSV file a line at a time.
pub type Parser {
  reader: csv.LineReader,
  line_number: Int = 0,
  positions: [Size; 4] = [0; 4],  // where the header has each Column
}
  // A stray quote is never left open for the next line.
  claim not @reader.is_mid_row() and not @reader.reread_after_error

pub fn Parser.new() -> Parser { Parser { reader: csv.named_line_reader(',') } }

// Says whether the header has been read, so that any later line is a row.
pub fn Parser.is_past_header(self) -> Bool { not @reader.names.is_empty() }

// After a bad row, the next line may still be added. After a bad header or a change of columns, it
// mustn't be.
pub fn Parser.add_line(edit self, line: [u8], edit fleet: Fleet) {
  // A line that's refused gives no reading, and takes none away.
  claim if fails {
    every name: Text {
      identical(fleet.readings_of(name), (old fleet).readings_of(name))
    }
  }

  @line_number += 1
  match @split(line) {
    // This was the header or a blank line.
    :need_input => if @is_past_header() { @find_columns() }
    :row => @add_row(none, edit fleet)
    :invalid(damage) => {
      if not @split_mended(line, damage) { fail @error("{damage.message()}") }
      @add_row(damage, edit fleet)
    }
  }
}

// Leaves the cells in the reader. No cell has a line break, so a row ends with its line, and a
// stray quote spoils no other.
fn Parser.split(edit self, line: [u8]) -> csv.LineResult {
  outcome = @reader.add_line(line)
  if not @reader.is_mid_row() { return outcome }

  // A row that's too long is refused while its quote is still open, and has to be ended too.
  ending = @reader.end()
  if outcome is :invalid(_) { outcome } else { ending }
}

// A line may have the header's number of cells though it isn't all UTF-8, or has a byte-order mark
// before a quote, as where two exports were joined. Splits it without that damage, and says whether
// it does.
fn Parser.split_mended(edit self, line: [u8], damage: csv.ErrorKind) -> Bool {
  has_marked_quote = damage == :bare_quote and line.starts_with(byte_order_mark)
  if not @is_past_header() or not (damage == :invalid_utf8 or has_marked_quote) { return false }

  // An export that held nothing but its mark leaves two in a row.
  text = line.utf8_lossy()
  mended = text.trim_prefix(byte_order_mark).trim_prefix(byte_order_mark)

  // Mending can lengthen a line, which mustn't make it too long.
  limit = replace(edit @reader.max_row_bytes, mended.size + 1)
  outcome = @split(mended)
  @reader.max_row_bytes = limit
  outcome is :row
}

fn Parser.find_columns(edit self) {
  for column in Column.all {
    @positions[Int(column)] = @reader.names.find(column.name)
      else fail @error("the header has no column named {column.name}")
  }
}

// Gives the line that has just been split to its unit, and fails if it's a bad row.
fn Parser.add_row(self, damage: csv.ErrorKind?, edit fleet: Fleet) {
  name = @cell(:unit)

  // Parsing a time is slow, and a row with no name has no use for one.
  moment = if name.is_empty() { none } else { time.parse(@cell(:time)) }
  reading = @reading(name, moment, damage) catch bad {
    // A unit gets a label even if its sensor or its clock has spoiled every row, and the label ages
    // while the sensor does.
    if @is_repeated_header() {
      @check_columns()
    } else if not name.is_empty() and not name.contains(not_utf8) {
      fleet.add(name, :missed(moment))
    }

    fail bad
  }

  fleet.add(name, if reading is some(it) { :reading(it) } else { :missed(moment) })
}

// Fails with a bad row's first problem. Returns none if the voltage or the current is just empty.
fn Parser.reading(self, name: Str, moment: Moment?, damage: csv.ErrorKind?) -> Reading? {
  if damage is some(it) { fail @error("{it.message()}") }
  if name.is_empty() { fail @error("the unit has no name") }
  at = moment else fail @error("the time must look like 2027-01-07T06:30:00+03:00")
  (some(volts), some(amps)) = (@number(:voltage), @number(:current)) else return none
  Reading { time: at, volts, amps }
}

// Returns none for an empty cell.
fn Parser.number(self, column: Column) -> F64? {
  text = @cell(column)
  if text.is_empty() { return none }
  number = text.to_float() else fail @error("the {column.name} isn't a number")
  number
}

fn Parser.cell(self, column: Column) -> Str {
  from self

  @reader.row[@positions[Int(column)]].trim()
}

// Three names will do, since the first may be stuck to a cut-off line.
fn Parser.is_repeated_header(self) -> Bool {
  Column.all.count(column => @reader.row.any(cell => says(cell, column))) >= 3
}

fn Parser.check_columns(self) {
  for i, title in @reader.row {
    if Column.all.any(column => says(title, column) and not says(@reader.names[i], column)) {
      fail ColumnsChanged { line: @line_number }
    }
  }
}

fn says(cell: Str, column: Column) -> Bool {
  cell.trim_prefix(byte_order_mark).trim().equals_no_case_ascii(column.name)
}

fn Parser.error(self, problem: Str) -> BadLog { BadLog { line: @line_number, problem } }
