// How a battery's full and short days make it healthy or undercharged.
import server/scenarios { CommandResult, run_command }
import ../diaries { Spell, full, short }
import ../holidays
import ../logs { Reading }
import ../main { diary_options, expect_summary, header, log_of, rows_of, with_tool }

const shaded_report: [u8] = embed "../../test/shaded.txt"

test "old full days don't hide a shaded panel" with scenarios {
  expected = """
    a,undercharged,100.0,91.0,104.4,0.250,20,40,120,120,"the capacity is good, but the battery has lately gone short of charge"

    """
  expect_summary(log_of([diaries.readings([full(20), short(40)])]), expected)
}

test "the report of a shaded panel still has every day and interval" with scenarios {
  with_tool(() => {
    expect run_command("{diary_options} -", input: log_of([diaries.readings([full(6), short(12)])]))
      == CommandResult { stdout: shaded_report.utf8_lossy() }
  })
}

test "it takes 12 short days of the latest 14, in a row or not" with scenarios {
  expected = """
    a,healthy,100.0,90.7,104.7,0.250,20,11,62,62,"the capacity is good, and the battery gets full charges"
    b,undercharged,100.0,90.8,104.6,0.250,22,12,68,68,"the capacity is good, but the battery has lately gone short of charge"
    c,undercharged,100.0,90.1,105.4,0.250,4,16,40,40,"the capacity is good, but the battery has lately gone short of charge"

    """
  units = [
    diaries.readings([full(20), short(11)]),
    diaries.readings([full(20), short(6), full(1), short(6), full(1)]),
    diaries.readings([full(4), short(16)]),
  ]
  expect_summary(log_of(units), expected)
}

test "a starved home is healthy after a week of full charges" with scenarios {
  expected = """
    a,healthy,100.0,90.7,104.7,0.250,7,39,94,94,"the capacity is good, and the battery now gets full charges"
    b,undercharged,100.0,90.7,104.7,0.250,6,39,92,92,"the capacity is good, but the battery seldom gets a full charge"

    """
  units = [diaries.readings([short(40), full(7)]), diaries.readings([short(40), full(6)])]
  expect_summary(log_of(units), expected)
}

test "unclear days are passed over" with scenarios {
  patchy = Spell { ..short(2), missed_hour: 20 }  // The day after these is unclear too.
  expected = """
    a,undercharged,100.0,90.8,104.7,0.250,20,12,68,68,"the capacity is good, but the battery has lately gone short of charge"
    b,unknown,100.0,90.8,104.7,0.250,20,11,66,66,no full day has been seen in the last 14 days

    """
  units = [
    diaries.readings([full(20), short(6), patchy, short(7)]),
    diaries.readings([full(20), short(6), patchy, short(6)]),
  ]
  expect_summary(log_of(units), expected)
}

test "a unit is unknown with under seven short days, or with its sensor wired backward"
    with scenarios {
  expected = """
    backward,unknown,,,,,,,10,10,the intervals don't pin the capacity down
    seven-days,undercharged,100.0,88.4,107.6,0.250,0,7,16,16,"the capacity is good, but the battery seldom gets a full charge"
    six-days,unknown,100.0,88.2,107.9,0.250,0,6,14,14,"the capacity is good, but too few whole days show the charging"

    """
  backward = diaries.readings([full(5)]).map(it => Reading { ..it, amps: -it.amps })
  rows = rows_of("backward", backward)
    + rows_of("six-days", diaries.readings([short(7)]))
    + rows_of("seven-days", diaries.readings([short(8)]))
  expect_summary(header + rows.join(""), expected)
}

test "short days don't relabel a battery that is or may be worn" with scenarios {
  expected = """
    a,worn,55.0,49.9,57.6,0.250,20,20,80,80,the whole range is below the threshold
    b,unknown,80.0,72.7,83.7,0.250,20,20,80,80,the range includes the threshold

    """
  units = [
    diaries.readings([full(20, 55.0), short(20, 55.0)]),
    diaries.readings([full(20, 80.0), short(20, 80.0)]),
  ]
  expect_summary(log_of(units), expected)
}

test "a level counts for the date of its own reading" with scenarios {
  expected = """
    a,healthy,100.0,89.5,106.1,0.250,10,0,20,20,"the capacity is good, and the battery gets full charges"
    b,healthy,100.0,89.5,106.1,0.250,10,0,20,20,"the capacity is good, and the battery gets full charges"
    c,healthy,100.0,89.5,106.1,0.250,5,5,20,20,"the capacity is good, and the battery gets full charges"

    """

  // Every second day, a rest at 100% ends at 00:00, at 00:05 or at 23:55.
  readings = diaries.readings(List.filled_by(10, i => if i % 2 == 0 { full(1) } else { short(1) }))
  units = [8h, 8h + 5m, 8h - 5m].map(delay => diaries.delayed(readings, delay))
  expect_summary(log_of(units), expected)
}

test "a home that's switched off has full days only if it's left full" with scenarios {
  expected = """
    a,undercharged,105.2,95.2,109.8,0.217,0,59,120,120,"the capacity is good, but the battery seldom gets a full charge"
    b,healthy,104.7,94.0,111.1,0.097,60,0,96,96,"the capacity is good, and the battery gets full charges"
    c,undercharged,104.9,93.2,112.0,0.081,0,59,96,96,"the capacity is good, but the battery seldom gets a full charge"

    """
  units = [
    holidays.two_months(top: 80, days_off: 0),
    holidays.two_months(top: 100, days_off: 12),
    holidays.two_months(top: 80, days_off: 12),
  ]

  expect_summary(log_of(units), expected)
}
