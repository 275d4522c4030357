// One row of CSV for each unit, to sort and filter in a spreadsheet.
import csv
import printf
import ./health { Assessment }
import ./intervals
import ./report { timestamp }
import ./settings { Settings }

const columns = "unit,label,capacity_percent,low_percent,high_percent,bias_amps,"
  + "full_days,short_days,intervals,deep_cycles,reason"

pub fn header(settings: Settings) -> Text {
  if settings.float_voltage is none { "{columns}\n" } else { "{columns},last_finished_charge\n" }
}

pub fn row(name: Str, assessment: Assessment, settings: Settings) -> Text {
  Assessment { finding, used, estimate, days, .. } = assessment
  var cells: List<Text> = [printf.replace_control_chars(name), finding.label.name]
  cells += match estimate {
    some(it) => ["{it.best}", "{it.low}", "{it.high}", it.bias_amps.to_fixed(3)]
    none => ["", "", "", ""]
  }

  cells += match days {
    some(it) => ["{it.full}", "{it.short}"]
    none => ["", ""]
  }

  cells += ["{used.size}", "{intervals.deep_cycles(used, settings)}", finding.reason]
  if settings.float_voltage is not none {
    cells.push(assessment.last_finished_charge.map(it => timestamp(it)) else "")
  }

  // A name comes from a device in the field, so it mustn't run as a formula.
  var writer = csv.Writer.for_people(',', line_ending: :lf)
  writer.write_row(cells)
  writer.take_text()
}
