// How a label lapses 14 days after the latest deep cycle or full day.
import csv
import server/scenarios { run_command, write_file }
import ../diaries { Spell, full, readings_with_lull, short }
import ../main { expect_summary, header, log_of, rows_of, skip_options, with_tool }

test "a battery that has stopped cycling doesn't keep its label" with scenarios {
  expected = """
    a,unknown,100.0,89.9,105.7,0.250,10,0,19,19,there has been no deep cycle in the last 14 days
    b,unknown,100.0,89.4,105.7,0.250,10,45,20,20,there has been no deep cycle in the last 14 days

    """
  units = [
    readings_with_lull([full(10)], :dead, 24h * 45),
    readings_with_lull([full(10)], :idle, 24h * 45),
  ]

  expect_summary(log_of(units), expected)
}

test "any label lasts for exactly 14 days from the start of the latest deep cycle" with scenarios {
  expected = """
    a,healthy,100.0,89.9,105.7,0.250,10,0,20,20,"the capacity is good, and the battery gets full charges"
    b,unknown,100.0,89.9,105.7,0.250,10,0,20,20,there has been no deep cycle in the last 14 days
    c,unknown,55.0,49.4,58.2,0.250,10,0,20,20,there has been no deep cycle in the last 14 days
    d,unknown,100.0,88.9,107.0,0.250,0,9,20,20,there has been no deep cycle in the last 14 days
    e,unknown,80.0,71.9,84.6,0.250,10,0,20,20,the range includes the threshold

    """

  // The latest cycle starts 12 hours before the lull.
  units = [
    readings_with_lull([full(10)], :restless, 324h),
    readings_with_lull([full(10)], :restless, 324h + 1s),
    readings_with_lull([full(10, 55.0)], :restless, 360h),
    readings_with_lull([short(10)], :restless, 360h),
    readings_with_lull([full(10, 80.0)], :restless, 360h),
  ]

  expect_summary(log_of(units), expected)
}

// Short days, of which every second one loses a reading, so that all of them are unclear.
fn patchy_days(days: Size) -> List<Spell> {
  List.filled_by(days, i => Spell { ..short(1), missed_hour: if i % 2 == 0 { 20 } else { none } })
}

test "healthy needs a full day in the last 14, and no other label does" with scenarios {
  expected = """
    a,healthy,100.0,90.3,105.1,0.250,10,0,39,39,"the capacity is good, and the battery gets full charges"
    b,unknown,100.0,90.3,105.1,0.250,10,0,41,41,no full day has been seen in the last 14 days
    c,healthy,100.0,90.7,104.7,0.250,16,0,57,57,"the capacity is good, and the battery gets full charges"
    d,unknown,100.0,90.8,104.7,0.250,15,0,75,75,the latest cycles don't confirm the capacity
    e,undercharged,100.0,90.5,104.9,0.250,10,20,60,60,"the capacity is good, but the battery has lately gone short of charge"
    f,unknown,100.0,90.9,104.6,0.250,15,0,96,96,no full day has been seen in the last 14 days
    g,worn,55.0,49.7,57.9,0.250,10,0,40,40,the whole range is below the threshold

    """
  only_charges = Spell { ..short(45), missed_hour: 20 }
  units = [
    diaries.readings([full(10)] + patchy_days(13)),
    diaries.readings([full(10)] + patchy_days(14)),
    diaries.readings([
      full(15),
      Spell { ..only_charges, days: 20 },
      full(1),
      Spell { ..only_charges, days: 5 },
    ]),
    diaries.readings([full(15), only_charges]),
    diaries.readings([full(10), short(20)]),
    diaries.readings([full(15)] + patchy_days(44)),
    diaries.readings([full(10, 55.0), Spell { ..short(20, 55.0), missed_hour: 20 }]),
  ]

  expect_summary(log_of(units), expected)
}

test "a full day's age is counted to the last row, though that gives no reading" with scenarios {
  expected = """
    a,unknown,100.0,90.3,105.1,0.250,10,0,39,39,no full day has been seen in the last 14 days

    """
  input =
    log_of([diaries.readings([full(10)] + patchy_days(13))]) + "a,2026-11-25T00:00:00Z,10.8,ERR\n"
  expect_summary(input, expected, "--skip-bad-rows", skipped: 1)
}

// A row at noon on each of 20 days, from the day on which five days' diary ends.
fn failed_rows(name: Str, cells: Str) -> Text {
  List
    .filled_by(20, i => "{name},{diaries.first_midnight + 24h * (5 + i) + 12h},{cells}\n")
    .join("")
}

test "a label doesn't outlast a sensor that logs errors" with scenarios {
  expected = """
    a,healthy,100.0,88.8,107.1,0.250,5,0,10,10,"the capacity is good, and the battery gets full charges"
    b,unknown,100.0,88.8,107.1,0.250,5,0,10,10,there has been no deep cycle in the last 14 days
    c,unknown,100.0,88.8,107.1,0.250,5,0,10,10,there has been no deep cycle in the last 14 days
    d,healthy,100.0,88.8,107.1,0.250,5,0,10,10,"the capacity is good, and the battery gets full charges"
    e,unknown,55.0,48.8,58.9,0.250,5,0,10,10,there has been no deep cycle in the last 14 days

    """
  good = diaries.readings([full(5)])
  input = [
    log_of([good, good, good, good, diaries.readings([full(5, 55.0)])]),
    "a,2026-11-19T16:00:00Z,10.8,ERR\n",  // The latest cycle started 336 hours before.
    "b,2026-11-19T16:00:01Z,10.8,ERR\n",
    failed_rows("c", "10.8,ERR"),
    "d,2026-12-25T00:00:00Z,10.\nd,2026-12-25T04:00,10.8,0\n",
    failed_rows("e", "NaN,0"),
  ].join("")

  expect_summary(input, expected, "--skip-bad-rows", skipped: 44)
}

test "a row that's cut off or has a stray quote doesn't age a label" with scenarios {
  expected = """
    cut-off,healthy,100.0,88.8,107.1,0.250,5,0,10,10,"the capacity is good, and the battery gets full charges"
    stray-quote,healthy,100.0,88.8,107.1,0.250,5,0,10,10,"the capacity is good, and the battery gets full charges"
    whole,unknown,100.0,88.8,107.1,0.250,5,0,10,10,there has been no deep cycle in the last 14 days

    """
  good = diaries.readings([full(5)])
  rows = ["cut-off", "stray-quote", "whole"].flat_map(name => rows_of(name, good)) + [
    "whole,2026-12-11T00:00:00Z,10.8,ERR\n",
    "cut-off,2026-12-11T00:00:00Z,10.\n",
    "stray-quote,2026-12-11T00:00:00Z,10\"8,0.25\n",
  ]

  expect_summary(header + rows.join(""), expected, "--skip-bad-rows", skipped: 3)
}

test "a label doesn't outlast a sensor that logs nothing" with scenarios {
  expected = """
    a,unknown,100.0,88.8,107.1,0.250,5,0,10,10,there has been no deep cycle in the last 14 days
    b,healthy,100.0,88.8,107.1,0.250,5,0,10,10,"the capacity is good, and the battery gets full charges"

    """
  good = diaries.readings([full(5)])
  expect_summary(log_of([good, good]) + failed_rows("a", "10.8,"), expected)
}

// What follows the name and the time in a row that gives no reading.
table Ending   | bytes: [u8]            | is_whole: Bool {
  no_volts     | ",,0"                  | true
  no_amps      | ",10.8,"               | true
  bad_volts    | ",NaN,0"               | true
  bad_amps     | ",10.8,ERR"            | true
  garbled      | [',', 0xff, ',', 0xff] | true
  cut_off      | ",10."                 | false
  extra_cell   | ",10.8,ERR,7"          | false
  spoiled_time | "?,10.8,0"             | false
}

type DaysLater = Int where -5 <= it <= 70
data LateRow { ending: Ending, days: DaysLater, is_own: Bool }
type LateRows = List<LateRow> where it.size <= 4

test "a label needs a deep cycle within 14 days of the last row, and the numbers stay" (
  late: LateRows,
) with scenarios {
  spell = each(full(8), full(8, 55.0), short(8))
  last_cycle = diaries.first_midnight + 24h * 7 + 16h
  lines = late.map(it => {
    concat([
      if it.is_own { "a" } else { "b" },
      ",{last_cycle + 24h * it.days}",
      it.ending.bytes,
      "\n",
    ])
  })

  with_tool(() => {
    write_file("a.csv", log_of([diaries.readings([spell])]))
    var expected = copy csv.rows(run_command("{skip_options} --summary a.csv").stdout, ',')[1]
    expect expected[1] != "unknown"
    if late.any(it => it.is_own and it.ending.is_whole and it.days > 14) {
      (expected[1], expected[10]) = ("unknown", "there has been no deep cycle in the last 14 days")
    }

    files = each("- a.csv", "a.csv -")
    result =
      run_command("{skip_options} --summary {files}", input: concat([header, lines.join([])]))
    expect csv.rows(result.stdout, ',')[1] == expected
  })
}
