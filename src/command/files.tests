// How units are gathered from several files, and what each file's header must have.
import random
import server/scenarios { CommandResult, run_command, write_file }
import ../diaries { full, short }
import ../logs { Reading }
import ../main {
  diary_options, expect_summary, header, one_reading, refusal, rows_of, skip_options, with_tool,
}

const mixed_report: [u8] = embed "../../test/mixed_exports.txt"

test "exports may overlap or be empty, and differ in columns, time zone and line endings"
    with scenarios {
  readings = diaries.readings([full(1), short(1), full(2)])
  late = readings[10..].reversed().map(it => {
    in_kenya = "{it.time + 3h}".replace("Z", "+03:00")
    "{it.amps},Kisumu,{in_kenya},KE-1,{it.volts}\r\n"
  })

  input = header + rows_of("KE-1", readings[..15]).join("")
  with_tool(() => {
    write_file("late.csv", "current,site,time,unit,voltage\r\n" + late.join(""))
    write_file("empty.csv", "")
    expect run_command("{diary_options} late.csv empty.csv -", input: input)
      == CommandResult { stdout: mixed_report.utf8_lossy() }
  })
}

test "a log that's damaged or missing stops the run" with scenarios {
  with_tool(() => {
    write_file("bad.csv", one_reading + "a,2027-01-01T00:05:00Z,high,0\n")
    expect run_command("--rated-ah 100 one.csv bad.csv")
      == refusal(1, "bad.csv:3: the voltage isn't a number")
    expect run_command("--rated-ah 100 x.csv") == refusal(2, "x.csv: no such file or folder")
  })
}

test "a log's own bad header stops the run, even when bad rows are skipped" with scenarios {
  (start, message) = each(
    ("unit,time,volts,current\n", "1: the header has no column named voltage"),
    ("\n\"unit,time,voltage,current\n", "2: a quote isn't closed"),
    ("unit,time,time,voltage,current\n", "1: two columns have the same name"),
    ("ERR\n", "1: the header has no column named unit"),
  )

  with_tool(() => {
    write_file("west.csv", start + one_reading)
    expect run_command("--rated-ah 100 {each("", "--skip-bad-rows")} one.csv west.csv")
      == refusal(1, "west.csv:{message}")
  })
}

test "a repeated header whose columns have moved stops the run" with scenarios {
  (titles, order) =
    each(("unit,time,current,voltage", [0, 1, 3, 2]), ("Time,Unit,Voltage,Current", [1, 0, 2, 3]))

  rows = rows_of("KE-1", diaries.readings([full(5)]))
  moved = rows[20..].map(row => order.map(i => row.trim().split(',').list()[i]).join(",") + "\n")
  with_tool(() => {
    write_file("log.csv", header + rows[..20].join("") + "{titles}\n" + moved.join(""))
    expect run_command("{diary_options} {each("--skip-bad-rows", "")} log.csv")
      == refusal(1, "log.csv:22: the columns have changed")
  })
}

test "a header in capitals is no unit, and a row that names a fault is no header" with scenarios {
  var rows = rows_of("KE-1", diaries.readings([full(5)])).map(row => row.replace("\n", ",\n"))
  rows.insert(8, "Unit,Time,Voltage,Current,Fault\n")
  rows.insert(17, "KE-unit,time,voltage,current,fault\n")
  rows.insert(29, "KE-1,2026-11-04T23:00:00Z,11.unit,time,voltage,current,fault\n")
  rows += [
    "KE-2,2027-01-01T00:00:00Z,12.5,ERR,current\n",
    "KE-3,2027-01-01T00:00:00Z,ERR,0,voltage\n",
  ]

  input = "unit,time,voltage,current,fault\n" + rows.join("")
  expected = """
    KE-1,healthy,100.0,88.8,107.1,0.250,5,0,10,10,"the capacity is good, and the battery gets full charges"
    KE-2,unknown,,,,,,,0,0,there are too few deep cycles
    KE-3,unknown,,,,,,,0,0,there are too few deep cycles

    """
  expect_summary(input, expected, "--skip-bad-rows", skipped: 5)
}

table Sample  | unit: Str | label: Str {
  good        | "KE-1"    | "healthy"
  worn        | "KE-10"   | "worn"
  shaded      | "KE-2"    | "undercharged"
  conflicting | "ke-1"    | "unknown"
  never_read  | "ke-2"    | "unknown"
}

// The cells are the unit, time, voltage and current.
fn Sample.rows(self) -> List<List<Text>> {
  readings = match self {
    :good => diaries.readings([full(4)])
    :worn => diaries.readings([full(4, 50.0)])
    :shaded => diaries.readings([short(8)])
    // A second logger contradicts every reading under load, so no interval is left.
    :conflicting => diaries.readings([full(4)]).flat_map(it => {
      if it.amps.abs() > 1.0 { [it, Reading { ..it, amps: 2.0 * it.amps }] } else { [it] }
    })
    :never_read => return [[@unit, "2026-11-01T00:00:00Z", "", "0.1"]]
  }

  rows_of(@unit, readings).map(row => row.trim().split(',').map(cell => "{cell}"))
}

// Deals the rows out to some files, a few of them twice. Each file has its own order of columns.
fn deal(rows: [List<Text>], file_count: Size, edit rng: random.Rng) -> List<Text> {
  var dealt = rows + rows.filter(_ => rng.below(4) == 0)
  rng.shuffle(edit dealt)
  var piles = List.filled(file_count, List<List<Text>>())
  for row in dealt { piles[rng.below(file_count)].push(row) }

  titles: List<Text> = ["unit", "time", "voltage", "current"]
  piles.map(pile => {
    var columns: List<Int> = [0, 1, 2, 3]
    rng.shuffle(edit columns)
    ([titles] + pile).map(row => columns.map(i => row[i]).join(",") + "\n").join("")
  })
}

type Samples = List<Sample> where it.size <= 6
type FileCount = Int where 1 <= it <= 4

test "each unit gets one label, however its rows are mixed with others'" (
  drawn: Samples,
  file_count: FileCount,
  seed: u16,
) with scenarios {
  var rng = random.new(seed)
  files = deal(drawn.flat_map(it => it.rows()), file_count, edit rng)
  samples = Sample.all.filter(it => drawn.has(it))
  with_tool(() => {
    var command = "{diary_options} -"
    for i in 1..file_count {
      write_file("{i}.csv", files[i])
      command.add(" {i}.csv")
    }

    summary_rows = run_command("{command} --summary", input: files[0]).stdout.lines()[1..]
    expect summary_rows.map(row => row.split(',').list()[..2].join(" "))
      == samples.map(it => "{it.unit} {it.label}")

    alone = samples.map(sample => {
      input = header + sample.rows().map(row => row.join(",") + "\n").join("")
      run_command("{diary_options} -", input: input).stdout
    })

    expect run_command(command, input: files[0]) == CommandResult { stdout: alone.join("\n") }
  })
}

type Column = Int where 0 <= it < 6
type Swaps = List<(Column, Column)> where it.size <= 2
type Word = unit | time | voltage | current | sensor

// How one export writes its header.
data Style { in_capitals: Bool, is_quoted: Bool, is_padded: Bool, has_mark: Bool, is_latin1: Bool }

fn Style.header(self, order: [Int]) -> List<u8> {
  last = if @is_latin1 { concat([[0xb0], "C"]) } else { concat(["°C"]) }
  titles = ["unit", "time", "voltage", "current", "fault"].map(it => concat([it])) + [last]
  cells = order.map(i => {
    title = if @in_capitals { titles[i].upper_ascii() } else { titles[i] }
    padded = if @is_padded { concat([" ", title]) } else { title }
    if @is_quoted { concat(["\"", padded, "\""]) } else { padded }
  })

  concat([if @has_mark { "\u{feff}" } else { "" }, cells.join([',']), "\n"])
}

test "joined exports give just their own units, or stop the run where a column has moved" (
  swaps: Swaps,
  style: Style,
  faults: (Word, Word),
) with scenarios {
  var order: List<Int> = [0, 1, 2, 3, 4, 5]
  for (i, j) in swaps { order.swap(i, j) }

  east = "unit,time,voltage,current,fault,°C\n"
    + Sample.good.rows().map(it => it.join(",") + ",,\n").join("")
  failed: List<Text> = ["KE-3", "2026-11-01T00:00:00Z", "ERR", "0", faults.0.name, faults.1.name]
  west = Sample.worn.rows().map(it => it + ["", ""]) + [failed]
  input = concat([
    east,
    style.header(order),
    west.map(row => order.map(i => row[i]).join(",") + "\n").join(""),
  ])

  with_tool(() => {
    result = run_command("{skip_options} --summary -", input: input)
    if order[..4] == [0, 1, 2, 3] {
      expect result.stderr.ends_with("skipped 2 bad rows\n")
      expect result.stdout.lines()[1..].map(row => row.split(',').list()[..2].join(" "))
        == ["KE-1 healthy", "KE-10 worn", "KE-3 unknown"]
    } else {
      expect result == refusal(1, "-:28: the columns have changed")
    }
  })
}
