// Words an assessment for the people who decide which batteries to replace.
import printf
import time
import unicode
import ./curve { Percent }
import ./fit
import ./health { Assessment }
import ./intervals { Interval }
import ./levels { KnownLevel }
import ./settings { Settings }

// A unit's label, the numbers behind it, and every interval that was used.
pub fn details(name: Str, assessment: Assessment, settings: Settings) -> Text {
  Assessment { finding, used, estimate, days, follows_change, last_finished_charge } = assessment
  var text = "{printf.replace_control_chars(name)}: {finding.label.name} ({finding.reason})\n"
  if estimate is some(found) {
    text.add("  capacity: {capacity(found.best, settings)}")
    text.add(", from {capacity(found.low, settings)} to {capacity(found.high, settings)}")
    text.add("; worn is below {settings.worn_below}%\n")
    text.add("  sensor bias: {found.bias_amps.to_fixed(3)} A\n")
  }

  if follows_change {
    text.add("  the capacity has changed, so only the latest cycles are used to estimate it\n")
  }

  if days is some(counted) {
    text.add("  days: {counted.full} full, {counted.short} short, {counted.unclear} unclear\n")
  }

  if settings.float_voltage is not none {
    when = last_finished_charge.map(it => timestamp(it)) else "none"
    text.add("  last finished charge: {when}\n")
  }

  text.add("  intervals: {used.size}, deep cycles: {intervals.deep_cycles(used, settings)}")
  text.add(" ({settings.min_cycles} needed)\n")
  if not used.is_empty() {
    for line in interval_table(used, settings).lines() { text.add("    {line}\n") }
  }

  text
}

fn capacity(percent: Percent, settings: Settings) -> Text {
  "{percent}% ({fit.capacity_ah(percent, settings).to_fixed(1)} Ah)"
}

fn interval_table(used: [Interval], settings: Settings) -> Text {
  var rows: List<List<Text>> = [["start", "end", "from %", "to %", "counted Ah", "deep"]]
  for interval in used {
    rows.push([
      timestamp(interval.start),
      timestamp(interval.end),
      level_cell(interval.opening),
      level_cell(interval.closing),
      interval.net_ah.to_fixed(2),
      if intervals.is_deep(interval, settings) { "yes" } else { "no" },
    ])
  }

  unicode.format_table(rows, [:left, :left, :right, :right, :right])
}

fn level_cell(known: KnownLevel) -> Text {
  match known.source {
    :rest => "{known.level}"
    :finished_charge => "float"
  }
}

pub fn timestamp(moment: Moment) -> Text { time.format(moment).replace(".000Z", "Z") }
