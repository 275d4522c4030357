// What each unit logged, and the CSV files that it comes in.
import csv
import time

pub type Finite = F64 where it.is_finite()

// The current is positive while the battery charges.
pub data Reading { time: Moment, volts: Finite, amps: Finite }

// One unit's readings, in time order. A blank is a row that has a time but gives no reading.
pub type Log { pub readonly readings: List<Reading>, pub readonly last_blank: Moment? }
  claim every i in 0..@readings.size {
    every j in i..@readings.size { @readings[i].time <= @readings[j].time }
  }

// Exports often overlap, so a reading that's repeated exactly is kept once.
pub fn Log.new(take readings: List<Reading>, last_blank: Moment? = none) -> Log {
  // No reading is lost or made up, so none that conflicts with another can be hidden.
  claim every reading in old readings { result.readings.has(reading) }
  claim every reading in result.readings { (old readings).has(reading) }
  claim result.readings.strictly_sorted(comes_before)
  claim result.last_blank == last_blank

  readings.sort_by(reading => (reading.time, reading.volts, reading.amps))
  readings.dedup()
  Log { readings, last_blank }
}

// The time of the unit's latest row, whether or not that gave a reading.
pub fn Log.last_row(self) -> Moment? {
  claim every reading in @readings { result is some(last) and reading.time <= last }
  claim if @last_blank is some(blank) { result is some(last) and blank <= last }
  claim result == @last_blank or any reading in @readings { result == reading.time }

  reading = @readings.last() else return @last_blank
  max(reading.time, @last_blank else reading.time)
}

spec fn comes_before(a: Reading, b: Reading) -> Bool {
  a.time < b.time
    or (a.time == b.time and (a.volts < b.volts or (a.volts == b.volts and a.amps < b.amps)))
}

// The same readings make the same log, in whatever order and however often they come.
pub proof fn order_is_ignored(these: List<Reading>, those: List<Reading>) {
  require every reading in these { those.has(reading) }
  require every reading in those { these.has(reading) }

  claim if Log(these) returns one and Log(those) returns other { one.readings == other.readings }

  if Log(these) returns one and Log(those) returns other {
    same_readings(one.readings, other.readings)
  }
}

proof fn same_readings(a: [Reading], b: [Reading]) {
  require a.strictly_sorted(comes_before), b.strictly_sorted(comes_before)
  require every reading in a { b.has(reading) }
  require every reading in b { a.has(reading) }

  claim a == b

  if a.size > 0 { same_readings(a[1..], b[1..]) }
}

// Says whether the log is broken between two neighboring readings. Two different readings at one
// time break it too, since the clock or the logger must have been wrong there.
pub fn is_gap(earlier: Reading, later: Reading, max_gap: Duration) -> Bool {
  later.time <= earlier.time or later.time - earlier.time > max_gap
}

pub data Unit { name: Text, log: Log }

// What a row that names its unit has besides.
type Row = reading(Reading) | blank(Moment) | undated

data Rows { readings: List<Reading> = [], last_blank: Moment? = none }

// The rows that have been read so far, by the name of their unit.
pub type Fleet { rows: Map<Text, Rows> }

pub fn Fleet.new() -> Fleet { Fleet { rows: Map() } }

spec fn Fleet.readings_of(self, name: Text) -> [Reading] { @rows.get(name)?.readings else [] }

fn Fleet.add(edit self, name: Str, row: Row) {
  spec before = (old @rows).get(name) else Rows {}
  claim @rows.get(name) is some(now)
    and identical(
      now.readings,
      if row is :reading(it) { before.readings + [it] } else { before.readings },
    )
  claim @rows.get(name) is some(now)
    and if row is :blank(time) {
      now.last_blank == if before.last_blank is some(last) and last > time { last } else { time }
    } else {
      now.last_blank == before.last_blank
    }

  claim every other: Text {
    other == name or identical(@rows.get(other), (old @rows).get(other))
  }

  edit rows = @rows.get_or_insert(name, Rows {})
  match row {
    :reading(it) => rows.readings.push(it)
    :blank(time) => rows.last_blank = max(time, rows.last_blank else time)
    :undated => {}
  }
}

// Returns every unit that a row named, in order of name.
pub fn Fleet.into_units(take self) -> List<Unit> {
  claim every i in 1..result.size { result[i - 1].name < result[i].name }
  claim every name, _ in (old self).rows {
    any unit in result { unit.name == name }
  }

  claim every unit in result {
    (old self).rows.get(unit.name) is some(rows)
      and identical(unit.log, Log(rows.readings, rows.last_blank))
  }

  spec entries = @rows.entry_list()
  var units = List<Unit>()
  for name, rows in take @rows {
    invariant units.size <= entries.size
      and every i in 0..units.size { units[i].name == entries[i].key }

    units.push(Unit { name, log: Log(take rows.readings, rows.last_blank) })
  }

  units.sort_by(unit => unit.name[..])
  units
}

pub data BadLog { line: Int, problem: Text }

// A repeated header has shown that the rows after it don't follow the file's first one.
pub data ColumnsChanged { line: Int }

const columns = ["unit", "time", "voltage", "current"]
const byte_order_mark = "\u{feff}"
const not_utf8 = "\u{fffd}"  // what `salvage` leaves in place of such bytes

// Reads one CSV file a line at a time.
pub type Parser { rows: csv.LineReader }
  // A stray quote is never left open for the next line.
  claim not @rows.is_mid_row() and not @rows.reread_after_error

pub fn Parser.new() -> Parser { Parser { rows: csv.named_line_reader(',') } }

// Says whether the header has been read, so that any later line is a row.
pub fn Parser.is_past_header(self) -> Bool { not @rows.names.is_empty() }

// After a bad row, the next line may still be added. After a bad header or a change of columns, it
// mustn't be.
pub fn Parser.add_line(edit self, line: [u8], edit fleet: Fleet) {
  // A line that's refused gives no reading, and takes none away.
  claim if fails {
    every name: Text {
      identical(fleet.readings_of(name), (old fleet).readings_of(name))
    }
  }

  match @split(line) {
    :row => @add_row(edit fleet) catch bad {
      @add_bad_row(@rows.row, edit fleet)
      fail bad
    }
    // This was the header or a blank line.
    :need_input => if @is_past_header() { @check_header() }
    :invalid(reason) => {
      if @salvage(line, reason) is some(cells) { @add_bad_row(cells, edit fleet) }
      fail @error("{reason.message()}")
    }
  }
}

// No cell has a line break, so a row ends with its line, and a stray quote spoils no other.
fn Parser.split(edit self, line: [u8]) -> csv.LineResult {
  outcome = @rows.add_line(line)
  if not @rows.is_mid_row() { return outcome }

  // A row that's too long is refused while its quote is still open, and has to be ended too.
  ending = @rows.end()
  if outcome is :invalid(_) { outcome } else { ending }
}

fn Parser.check_header(self) {
  for column in columns {
    if not @rows.names.has(column) { fail @error("the header has no column named {column}") }
  }
}

fn Parser.add_row(self, edit fleet: Fleet) {
  name = @cell(@rows.row, "unit")
  if name.is_empty() { fail @error("the unit has no name") }
  fleet.add(name, @row())
}

// A line can have the header's number of cells though it isn't all UTF-8, or has a byte-order mark
// before a quote, as where two exports were joined.
fn Parser.salvage(self, line: [u8], reason: csv.ErrorKind) -> List<Text>? {
  if reason is not :invalid_utf8 | :bare_quote { return none }
  [cells] = (csv.rows(line.utf8_lossy().trim_prefix(byte_order_mark), ',') catch _ { return none })
    else return none
  if cells.size == @rows.names.size { cells } else { none }
}

// A unit gets a label even if its sensor or its clock has spoiled every row, and the label ages
// while the sensor does.
fn Parser.add_bad_row(self, cells: [Text], edit fleet: Fleet) {
  if is_repeated_header(cells) { return @check_columns(cells) }

  name = @cell(cells, "unit")
  if name.is_empty() or name.contains(not_utf8) { return }
  fleet.add(name, if time.parse(@cell(cells, "time")) is some(at) { :blank(at) } else { :undated })
}

fn Parser.check_columns(self, titles: [Text]) {
  for i, title in titles {
    if columns.any(column => says(title, column) and not says(@rows.names[i], column)) {
      fail ColumnsChanged { line: @rows.line }
    }
  }
}

// Three names will do, since the first may be stuck to a cut-off line.
fn is_repeated_header(cells: [Text]) -> Bool {
  columns.count(column => cells.any(cell => says(cell, column))) >= 3
}

fn says(cell: Str, column: Str) -> Bool {
  cell.trim_prefix(byte_order_mark).trim().equals_no_case_ascii(column)
}

fn Parser.row(self) -> Row {
  moment = time.parse(@cell(@rows.row, "time"))
    else fail @error("the time must look like 2027-01-07T06:30:00+03:00")
  (some(volts), some(amps)) = (@number("voltage"), @number("current")) else return :blank(moment)
  :reading(Reading { time: moment, volts, amps })
}

fn Parser.cell(self, cells: [Text], column: Str) -> Str {
  from cells

  cells[@rows.names.find(column) else panic("the header was checked")].trim()
}

// Returns none for an empty cell, which is a measurement that the logger missed.
fn Parser.number(self, column: Str) -> F64? {
  text = @cell(@rows.row, column)
  if text.is_empty() { return none }
  number = text.to_float() else fail @error("the {column} isn't a number")
  number
}

fn Parser.error(self, problem: Str) -> BadLog { BadLog { line: @rows.line, problem } }
