// The labels of batteries whose capacity has changed, as by wear or a replacement.
import server/scenarios { CommandResult, run_command }
import ../diaries { Spell, full, short }
import ../homes { Home }
import ../main { diary_options, expect_summary, header, log_of, rows_of, with_tool, worn_home }

const replaced_report: [u8] = embed "../../test/replaced.txt"

test "a change of capacity is pointed out" with scenarios {
  rows = rows_of("b", Home { days: 20 }.readings())
    + rows_of("b", Home { ..worn_home, first_day: 21 }.readings())
  with_tool(() => {
    expect run_command("--rated-ah 100 -", input: header + rows.join("")).stdout
      .contains("\n  the capacity has changed, so only the latest cycles are used to estimate it\n")
  })
}

test "old good cycles don't hide a fall to below the threshold" with scenarios {
  expected = """
    a,unknown,89.8,81.8,93.8,0.249,60,0,120,120,the latest cycles suggest that the capacity has fallen
    b,healthy,90.1,82.1,93.9,0.249,60,0,120,120,"the capacity is good, and the battery gets full charges"

    """
  units = [
    diaries.readings([full(50, 92.0), full(10, 78.0)]),
    diaries.readings([full(50, 92.0), full(10, 80.0)]),
  ]
  expect_summary(log_of(units), expected)
}

test "a fall in capacity comes before a shortage of charge" with scenarios {
  expected = """
    a,unknown,91.1,82.7,95.3,0.246,20,18,76,76,the latest cycles suggest that the capacity has fallen
    b,unknown,90.3,81.6,95.0,0.247,0,33,68,68,the latest cycles suggest that the capacity has fallen

    """
  units = [
    diaries.readings([full(20, 92.0), short(14, 92.0), short(4, 76.0)]),
    diaries.readings([short(30, 92.0), short(4, 76.0)]),
  ]
  expect_summary(log_of(units), expected)
}

test "a starved home's new battery isn't healthy for filling once" with scenarios {
  input = log_of([diaries.readings([short(40, 50.0), short(12), full(1), short(2)])])
  with_tool(() => {
    expect run_command("{diary_options} -", input: input)
      == CommandResult { stdout: replaced_report.utf8_lossy() }
  })
}

test "after a change of capacity, the days are still those of the last 60" with scenarios {
  expected = """
    a,healthy,100.0,87.2,109.1,0.250,7,39,6,6,"the capacity is good, and the battery now gets full charges"
    b,undercharged,100.0,85.1,112.2,0.250,0,44,6,6,"the capacity is good, but the battery seldom gets a full charge"
    c,worn,50.0,43.5,54.6,0.250,45,0,6,6,the whole range is below the threshold
    d,undercharged,100.0,85.1,112.2,0.250,0,59,6,6,"the capacity is good, but the battery seldom gets a full charge"

    """
  units = [
    diaries.readings([short(40, 55.0), full(7)]),
    diaries.readings([short(40, 55.0), short(2), Spell { ..short(2), missed_hour: 20 }, short(4)]),
    diaries.readings([full(40), full(5, 50.0)]),
    diaries.readings([full(10, 55.0), short(55, 55.0), short(5)]),
  ]

  expect_summary(log_of(units), expected)
}

test "old worn cycles don't condemn a battery that has reached the threshold" with scenarios {
  expected = """
    a,unknown,70.8,64.0,74.5,0.252,47,0,94,94,the latest cycles suggest that the capacity has risen
    b,unknown,69.9,63.5,73.1,0.252,47,0,94,94,the latest cycles suggest that the capacity has risen
    c,worn,69.8,63.4,72.9,0.252,47,0,94,94,the whole range is below the threshold

    """
  before = full(40, 68.0)
  units = [
    diaries.readings([before, full(7, 85.0)]),
    diaries.readings([before, full(7, 80.0)]),
    diaries.readings([before, full(7, 79.0)]),
  ]
  expect_summary(log_of(units), expected)
}

test "latest cycles that give no estimate don't leave a battery passed as good" with scenarios {
  expected = """
    a,unknown,99.2,86.7,107.5,0.228,42,0,84,84,the latest cycles don't confirm the capacity
    b,unknown,99.5,86.9,107.9,0.235,0,41,84,84,the latest cycles don't confirm the capacity
    c,worn,69.6,60.6,75.8,0.233,42,0,84,84,the whole range is below the threshold

    """
  units = [
    diaries.readings([full(40), full(2, 20.0)]),
    diaries.readings([short(40), short(2, 20.0)]),
    diaries.readings([full(40, 70.0), full(2, 10.0)]),
  ]
  expect_summary(log_of(units), expected)
}

test "with fewer than six cycles needed, the latest ones needn't give an estimate" with scenarios {
  expected = """
    a,healthy,99.2,86.7,107.5,0.228,42,0,84,84,"the capacity is good, and the battery gets full charges"

    """
  input = log_of([diaries.readings([full(40), full(2, 20.0)])])
  expect_summary(input, expected, "--min-cycles 5")
}
