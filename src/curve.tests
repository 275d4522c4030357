test "a level is read between the curve's points, and never beyond them" {
  curve = Curve.lead_acid()
  expect curve.level(11.36) == 0
  expect curve.level(12.17) == 55
  expect curve.level(12.73) == 100
  expect curve.level(each(11.35, 12.74, -12.0)) is none
}

test "a higher voltage never means less charge" (a: u8, b: u8) {
  curve = Curve.lead_acid()
  lower = curve.level(11.4 + F64(min(a, b)) / 200.0) else panic("that's on the curve")
  higher = curve.level(11.4 + F64(max(a, b)) / 200.0) else panic("that's on the curve")
  expect lower <= higher
}

type Rise = Int where 1 <= it <= 20
type Rises = List<(Rise, Rise)> where 1 <= it.size <= 5

test "a level lies on the line between the points on either side" (rises: Rises) {
  var points: List<Point> = [Point { voltage: 10.0, charge: 0 }]
  for (volts, charge) in rises {
    below = points[points.size - 1]
    points.push(Point {
      voltage: below.voltage + F64(volts),
      charge: below.charge + Percent(charge),
    })
  }

  curve = Curve { points }
  for i, (volts, charge) in rises {
    for tenths in 0..=10 {
      expect curve.level(points[i].voltage + F64(volts * tenths) / 10.0)
        == points[i].charge + Percent.units(charge * tenths)
    }
  }
}

test "a voltage on or near a flat part says little" {
  curve = Curve.parse("charge,voltage\n100, 14\n0,12\n10,13\n90,13.25\n")
  expect curve.level(13.125) == 50
  expect curve.level_error(12.5, 0.125) == 1.25
  expect curve.level_error(each(12.9, 13.1, 13.3), 0.125) == 40.0
}

test "a curve that can't be read in one way is refused" {
  rows =
    each("", "12,0", "12,0\n12,100", "12,50\n13,50", "12,90\n13,10", "12,0\n13,101", "0,0\n1,9")
  expect Curve.parse("voltage,charge\n{rows}") fails BadCurve { .. }
}
