// Puts the assessments into words.
import printf
import unicode
import ./faults { Fault }
import ./holdover { HotRoom }
import ./local_time
import ./logs { Celsius, warmest_safe }
import ./measured { Figure, Kind }
import ./outages { Check, Verdict }
import ./units { Assessment, Outcome }

// `ranked` is in the order that `units.rank` gave.
pub fn summary(ranked: [Assessment], room: HotRoom, is_measuring: Bool = false) -> Text {
  sections = [
    ranking(ranked, room, is_measuring),
    refusals(ranked),
    worsening(ranked),
    sensor_faults(ranked),
    repairs(ranked),
  ]
  sections.filter(text => not text.is_empty()).join("\n")
}

// Returns nothing if there are no rows.
fn section(title: Str, rows: [List<Text>]) -> Text {
  if rows.is_empty() { "" } else { "{title}\n{unicode.format_table(rows, [])}" }
}

fn celsius(temperature: Celsius) -> Text { "{temperature.text().without_trailing_zeros()} °C" }

// A figure that rounds to zero has no sign. `round_to` would drop it too, but moves some near ties.
fn rounded_celsius(figure: F64) -> Text {
  digits = figure.to_fixed(1)
  if digits == "-0.0" { "0.0 °C" } else { "{digits} °C" }
}

fn period(first: Moment, last: Moment) -> Text {
  "{local_time.format(first)} to {local_time.format(last)}"
}

table RankingColumn | heading: Str    | alignment: unicode.Align {
  rank              | "Rank"          | :right
  unit              | "Unit"          | :left
  minutes           | "Minutes"       | :right
  holdover          | "Holdover"      | :right
  basis             | "Basis"         | :left
  fitted_to         | "Fitted up to"  | :left
  checks            | "Outage checks" | :left
}

fn ranking(ranked: [Assessment], room: HotRoom, is_measuring: Bool) -> Text {
  columns = RankingColumn.all.filter(column => is_measuring or column != :basis)
  var rows: List<List<Text>> = [columns.map(column => copy column.heading)]
  for one in ranked {
    minutes = one.minutes() else continue
    fit = one.fit else panic("a unit with a holdover was fitted")
    rank = rows.size
    rows.push(columns.map(column => match column {
      :rank => "{rank}"
      :unit => copy one.unit
      :minutes => "{minutes}"
      :holdover => "{minutes / 60} h {(minutes % 60).zero_pad(2)} min"
      :basis => basis(one.outcome)
      :fitted_to => "{fit.last_date()}"
      :checks => tally(fit.checks)
    }))
  }

  if rows.size == 1 { return "" }
  "Cautious holdover in a {celsius(room)} room, until the inside passes {celsius(warmest_safe)}\n"
    + unicode.format_table(rows, columns.map(column => column.alignment))
}

fn basis(outcome: Outcome) -> Text {
  :measured(figure, _) = outcome else return "model"
  "{kind_words(figure.kind)} {local_time.date(figure.stretch_began)}"
}

table kind_words(kind: Kind) -> Str {
  :warmed     => "warmed"
  :still_cold => "still cold"
}

table verdict_words(verdict: Verdict) -> Str {
  :matched       => "matched"
  :stayed_colder => "stayed colder"
  :warmed_faster => "warmed faster"
  :inconclusive  => "inconclusive"
}

fn tally(checks: [Check]) -> Text {
  Verdict.all
    .filter_map(verdict => {
      count = checks.count(one => one.verdict == verdict)
      if count == 0 { none } else { "{count} {verdict_words(verdict)}" }
    })
    .join(", ")
}

fn refusals(ranked: [Assessment]) -> Text {
  var rows = List<List<Text>>()
  for one in ranked {
    if one.outcome is :refused(reason) { rows.push([one.unit, reason.message]) }
  }

  section("No holdover promised (these may warm up sooner than any ranked unit)", rows)
}

fn worsening(ranked: [Assessment]) -> Text {
  var rows = List<List<Text>>()
  for one in ranked {
    found = one.worsening else continue
    percent = (100.0 * (found.growth - 1.0)).to_fixed(0)
    rows.push([one.unit, "leaks {percent}% more heat than from {found.first} to {found.last}"])
  }

  section("Insulation seems to be worsening", rows)
}

fn sensor_faults(ranked: [Assessment]) -> Text {
  var rows = List<List<Text>>()
  for one in ranked {
    for fault in one.faults {
      ongoing = if fault.is_ongoing { ", and still is" } else { "" }
      rows.push([
        one.unit,
        "{what_is_stuck(fault)} from {period(fault.first, fault.last)}{ongoing}",
      ])
    }

    if one.fit is some(fit) {
      for run in fit.checks.filter_map(checked => checked.frozen) {
        what = "inside sensor stuck or held by ice at {celsius(run.inside)}"
        rows.push([one.unit, "{what} from {period(run.first, run.last)}"])
      }
    }

    if one.unusable.first() is some(first) and one.unusable.last() is some(last) {
      count = one.unusable.size.with_noun("row", "rows")
      rows.push([one.unit, "missing or impossible values in {count} from {period(first, last)}"])
    }
  }

  section("Sensor faults", rows)
}

fn what_is_stuck(fault: Fault) -> Text {
  match fault.signal {
    :inside(value) => "inside sensor stuck at {celsius(value)}"
    :room(value) => "room sensor stuck at {celsius(value)}"
    :compressor(:outage) => "compressor sensor stuck at outage, with the inside still cold,"
    :compressor(state) => "compressor or its sensor stuck {state}"
    :door(:open) => "door or its sensor stuck open"
    :door(:closed) => "door unused or its sensor stuck closed"
    :missing(sensor) => "{sensor} sensor stuck with no usable value"
  }
}

fn repairs(ranked: [Assessment]) -> Text {
  var rows = List<List<Text>>()
  for one in ranked {
    if one.repaired is some(time) { rows.push([one.unit, local_time.format(time)]) }
  }

  section("Judged only since a repair", rows)
}

// Shows a unit's model and its checks. A unit that couldn't be fitted has none to show.
pub fn details(one: Assessment, is_measuring: Bool = false) -> Text {
  fit = one.fit else return ""
  var lines: List<Text> = [
    "\n{printf.replace_control_chars(one.unit)}",
    "Fitted to {fit.recent.size} days from {fit.recent[0].date} to {fit.last_date()}",
    "Time constant {time_constant(fit.fitted.leak)}, with a standard error of "
      + "{(100.0 * fit.fitted.leak_error / fit.fitted.leak).to_fixed(1)}%",
  ]
  if fit.fitted.cooling is some(cooling) {
    lines.push("The compressor cools by {rounded_celsius(cooling)} an hour")
  }

  match one.outcome {
    :modeled(promise) => lines.push(
      "Holdover assumes a time constant of {time_constant(promise.leak)}, starting from {celsius(promise.start)}"
    )
    :measured(_, baseline) =>
      lines.push("Holdover is measured, starting from {celsius(baseline.start)}")
    :refused(_) => {}
  }

  lines.join("\n") + "\n" + check_table(fit.checks, one.figures, is_measuring)
}

fn time_constant(leak: F64) -> Text { "{(1.0 / leak).to_fixed(1)} h" }

table CheckColumn | heading: Str     | alignment: unicode.Align {
  outage          | "Outage"         | :left
  predicted       | "Predicted rise" | :right
  actual          | "Actual rise"    | :right
  verdict         | "Check"          | :left
  measured        | "Measured"       | :left
}

fn check_table(checks: [Check], figures: [Figure?], is_measuring: Bool) -> Text {
  if checks.is_empty() { return "" }
  columns = CheckColumn.all.filter(column => is_measuring or column != :measured)
  var rows: List<List<Text>> = [columns.map(column => copy column.heading)]
  for at, one in checks {
    rows.push(columns.map(column => match column {
      :outage => period(one.first, one.last)
      :predicted => rounded_celsius(one.predicted_rise)
      :actual => rounded_celsius(one.observed_rise)
      :verdict => copy verdict_words(one.verdict)
      :measured => measurement(figures, at)
    }))
  }

  unicode.format_table(rows, columns.map(column => column.alignment))
}

// Blank if the stretch doesn't count, or the unit can't be measured.
fn measurement(figures: [Figure?], at: Int) -> Text {
  some(some(figure)) = figures.get(at) else return ""
  "{kind_words(figure.kind)}, {figure.minutes} min"
}
