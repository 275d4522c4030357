import ./fleets { Unit }
import ./logs { at }

const header = "unit,time,voltage,current\n"

fn parse(text: Str) -> List<Unit> {
  var fleet = Fleet(), parser = Parser()
  for line in text.lines() { parser.add_line(line, edit fleet) }
  fleet.into_units()
}

test "columns are found by name, and times may have any offset" {
  units =
    parse("current,site,time,unit,voltage\r\n-1.5,x,1970-01-01T03:01:00+03:00,\"a,b\", 12.4\r\n")
  expect units.map(unit => unit.name) == ["a,b"]
  expect units[0].log.readings == [at(60, 12.4, -1.5)]
}

test "a row with an empty measurement names its unit, but isn't a reading" {
  units = parse(header + "b,1970-01-01T00:00:00Z,,1\na,1970-01-01T00:00:00Z,12,\n")
  expect units.map(unit => (unit.name, unit.log.readings.size)) == [("a", 0), ("b", 0)]
}

test "a name that isn't UTF-8 makes up no unit" {
  var fleet = Fleet(), parser = Parser()
  parser.add_line(header.trim(), edit fleet)
  line = concat(["KE", [0xff], ",1970-01-01T00:00:00Z,12,0"])
  expect parser.add_line(line, edit fleet) fails BadLog { .. }
  expect fleet.into_units().is_empty()
}

test "a line that only its encoding spoils names its unit, but gives no reading" {
  (start, end) = each(
    (concat(["a"]), concat([[0xff]])),
    (concat(["a"]), List.filled(1 << 19, u8(0xff))),
    (concat([byte_order_mark.repeat(each(1, 2)), "\"a\""]), concat(["x"])),
  )

  var fleet = Fleet(), parser = Parser()
  parser.add_line("unit,time,voltage,current,note", edit fleet)
  line = concat([start, ",1970-01-01T00:00:00Z,12,0,", end])
  expect parser.add_line(line, edit fleet) fails BadLog { line: 2, .. }
  expect parser.add_line("b", edit fleet) fails BadLog { line: 3, .. }
  parser.add_line("c,1970-01-01T00:00:00Z,12,0,{"x".repeat(1000)}", edit fleet)
  expect fleet.into_units().map(unit => (unit.name, unit.log.readings.size)) == [("a", 0), ("c", 1)]
}

test "a bad row is refused, with its line" {
  (row, problem) = each(
    (",1970-01-01T00:00:00Z,12,0", "the unit has no name"),
    ("a,1970-01-01 00:00,12,0", "the time must look like 2027-01-07T06:30:00+03:00"),
    ("a,1970-01-01T00:00:00Z,NaN,0", "the voltage isn't a number"),
    ("a,1970-01-01T00:00:00Z,,1e999", "the current isn't a number"),
    ("\"a,1970-01-01T00:00:00Z,12,0", "a quote isn't closed"),
  )

  expect parse("{header}\n{row}\n") fails BadLog { line: 3, problem }
}

test "the line after a bad row is read as if the bad one weren't there" {
  too_long = "x".repeat((1 << 20) + 1)
  (row, problem) = each(
    (concat(["\"a,1970-01-01T00:00:00Z,12,0"]), "a quote isn't closed"),
    (concat(["a,1970-01-01T00:00:00Z,1\"2,0"]), "an unquoted cell contains a quote"),
    (concat(["a,1970-01-01T00:00:00Z,\"1\"2,0"]), "there's text after a cell's closing quote"),
    (concat(["a,1970-01-01T00:00:00Z,12,0\r"]), "a CR isn't followed by an LF"),
    (concat(["a,1970-01-01T0"]), "a row has a different number of cells than the header"),
    (concat([[0xff], ",1970-01-01T00:00:00Z,12,0"]), "the data isn't valid UTF-8"),
    (concat([[0xff], ",\"1970-01-01T00:00:00Z,12,0"]), "a quote isn't closed"),
    (concat([too_long]), "a row is too long"),
    (concat(["\"", too_long]), "a row is too long"),
  )

  var fleet = Fleet(), parser = Parser()
  parser.add_line(header.trim(), edit fleet)
  for line in [2, 4] {
    expect parser.add_line(row, edit fleet) fails BadLog { line, problem }
    parser.add_line("\"a\",{Moment.from_seconds(line)},12,1", edit fleet)
  }

  expect fleet.into_units().map(unit => unit.log.readings) == [[at(2, 12.0, 1.0), at(4, 12.0, 1.0)]]
}

test "a bad row with three of the names shows a change of columns, if one has moved" {
  row = each(",unit,voltage,current", "x,time,current,voltage", "voltage,time,unit,amps")
  expect parse("{header}{row}\n") fails ColumnsChanged { line: 2 }
}

test "any other bad row leaves the columns as they were" {
  row = each(
    "time,unit,volts,amps",
    "time,time,time,unit",
    "time,unit,voltage",
    "a,1970-01-01Ttime,unit,voltage,current",
  )

  expect parse("{header}{row}\n") fails BadLog { line: 2, .. }
}

test "a header may be repeated though another of its columns has a name in capitals" {
  expect parse("unit,time,voltage,current,Unit\n".repeat(2)) fails BadLog { line: 2, .. }
}

test "a row that can be read is no header, whatever its other cells say" {
  units = parse("unit,time,voltage,current,x,y\nunit,1970-01-01T00:00:00Z,12,0,voltage,time\n")
  expect units.map(unit => unit.log.readings) == [[at(0, 12.0, 0.0)]]
}

test "a missing column is named, even if no rows follow" {
  expect parse("\nunit,time,voltage\n" + each("", "a,1970-01-01T00:00:00Z,12\n")) fails BadLog {
    line: 2,
    problem: "the header has no column named current",
  }
}

test "a damaged file is read or refused, without a panic" (position: u16, new_byte: u8?) {
  var input = copy "{header}\"a\",1970-01-01T00:00:00Z,12.5,-1\r\nb,1970-01-01T00:00:00Z,,\n".bytes
  index = Int(position) % input.size
  if new_byte is some(byte) { input[index] = byte } else { input.truncate(index) }

  var fleet = Fleet(), parser = Parser()
  for line in input.split('\n') {
    parser.add_line(line, edit fleet) catch BadLog(bad) {
      expect 1 <= bad.line <= 4
      return
    }
  }

  expect fleet.into_units().size <= 2
}
