// Reads one unit's printed report back, and checks it against the readings that were logged. It
// goes by README.md, and calls none of the program's own code.
import time
import ./logs { Reading }

pub type Tenths = Decimal(1)

pub data Row { start: Moment, end: Moment, from: Tenths, to: Tenths, ah: F64, is_deep: Bool }

pub data Printout { lines: List<Text> }

pub fn Printout.of(report: Str) -> Printout { Printout { lines: report.lines().map(it => "{it}") } }

// The words after a line's title, without their punctuation.
fn Printout.words(self, title: Str) -> List<Text>? {
  line = try @lines.first_where(it => it.starts_with("  {title}: "))
  line[title.size + 4..].words().map(word => "{word.trim_chars(punctuation)}")
}

const punctuation = ascii_set("%(),;")

fn tenths(word: Str) -> Tenths { Tenths.read(word) else panic("{word} isn't a percentage") }

fn level(word: Str) -> Tenths {
  if word == "float" { 100 } else { tenths(word) }
}

fn moment(word: Str) -> Moment { time.parse(word) else panic("{word} isn't a time") }

pub fn Printout.label(self) -> Str { @lines[0].words().list()[1] }

// The best estimate, and the bottom and top of the range.
pub fn Printout.capacity(self) -> (Tenths, Tenths, Tenths)? {
  words = try @words("capacity")
  (tenths(words[0]), tenths(words[4]), tenths(words[8]))
}

pub fn Printout.rows(self) -> List<Row> {
  table_lines = @lines.filter(it => it.starts_with("    ") and not it.contains("start"))
  table_lines.map(line => {
    [start, end, from, to, ah, deep] = line.words().list() else panic("a row has six cells")
    Row {
      start: moment(start),
      end: moment(end),
      from: level(from),
      to: level(to),
      ah: ah.to_float() else panic("{ah} isn't a number"),
      is_deep: deep == "yes",
    }
  })
}

// The cells that the summary must have, if it's to say the same.
pub fn Printout.summary_cells(self) -> List<Text> {
  (name, some(verdict)) = @lines[0].cut(':') else panic("the name comes first")
  (_, some(reason)) = verdict.cut('(') else panic("the label has a reason")
  capacity = @words("capacity") else List<Text>.filled(9, "")
  bias = @words("sensor bias") else [""]
  days = @words("days") else ["", "", ""]
  counts = @words("intervals") else panic("every unit has this line")
  cells: List<Text> = [
    name,
    @label(),
    capacity[0],
    capacity[4],
    capacity[8],
    bias[0],
    days[0],
    days[2],
    counts[0],
    counts[3],
    reason.trim_suffix(")"),
  ]

  cells + (@words("last finished charge") else []).map(it => it.replace("none", ""))
}

pub data Limits { max_gap: Duration, min_depth: Int, min_cycles: Int, worn_below: Int }

// Rules 1 to 4 of NOTES.md. The readings are in order of time.
pub fn Printout.expect_rules(self, readings: [Reading], limits: Limits) {
  rows = @rows()
  for i, row in rows {
    expect_fully_logged(row, readings, limits.max_gap)
    expect rows[i + 1..].all(later => row.end <= later.start)
    expect row.is_deep == ((row.to - row.from).abs() >= Tenths(limits.min_depth))
  }

  threshold = Tenths(limits.worn_below)
  if @words("capacity") is some(words) { expect tenths(words[words.size - 1]) == threshold }
  expect (@label() == "worn") == (@capacity() is some((_, _, high)) and high < threshold)
  if @label() is "healthy" | "undercharged" {
    expect @capacity() is some((_, low, _)) and low >= threshold
  }

  cycles = rows.count(row => row.is_deep)
  expect @lines.has("  intervals: {rows.size}, deep cycles: {cycles} ({limits.min_cycles} needed)")
  if cycles < limits.min_cycles { expect @label() == "unknown" }
}

fn expect_fully_logged(row: Row, readings: [Reading], max_gap: Duration) {
  expect row.start < row.end
  inside = readings.filter(it => row.start <= it.time <= row.end)
  expect (inside[0].time, inside[inside.size - 1].time) == (row.start, row.end)

  var amp_hours = 0.0
  for i in 1..inside.size {
    step = inside[i].time - inside[i - 1].time
    expect 0s < step <= max_gap
    amp_hours += (inside[i - 1].amps + inside[i].amps) * F64(step.seconds()) / 7200.0
  }

  expect (amp_hours - row.ah).abs() < 0.0051  // It's printed to two places.
}
