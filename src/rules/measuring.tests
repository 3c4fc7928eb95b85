// With --measured, a unit gets the longer of the model's holdover and what its outages showed.
import server/scenarios
import ../holdover { HotRoom }
import ../logs { Celsius, Log }
import ../main { expect_report }
import ../measured
import ../testing/csv_lines { to_csv }
import ../testing/edits { with_busy_door, with_gap, with_signal }
import ../testing/hand_made {
  Outage, csv_with_outage, held_by_ice, repeating, rising, scripted_rows,
}
import ../testing/simulated { Fridge, finely_logged_fridge }
import ../testing/times { hour, june }
import ../testing/truth {
  DaysAgo, Jump, OutageHour, OutageHours, OutageLeak, Room, TimeConstant, true_minutes,
}
import ../units { assess, assess_measured, baseline_of }

test "measuring ranks units that the model refuses, and says on what basis" with scenarios {
  fleet = [
    csv_with_outage("Huye-1", rising(4.5, 0.24, 18)),
    csv_with_outage("Kirehe-1", rising(4.5, 0.4, 13)),
    csv_with_outage("Ngoma-1", held_by_ice(41)),
  ]
  expect_report(
    fleet,
    "--measured",
    """
      Cautious holdover in a 35 °C room, until the inside passes 8 °C
      Rank  Unit      Minutes    Holdover  Basis                  Fitted up to  Outage checks
         1  Kirehe-1       72  1 h 12 min  warmed 2026-06-03      2026-06-07    1 warmed faster
         2  Huye-1        176  2 h 56 min  model                  2026-06-07    1 matched
         3  Ngoma-1       447  7 h 27 min  still cold 2026-06-03  2026-06-07    1 inconclusive
      """,
  )
}

test "the details show what each stretch measured" with scenarios {
  melting = [
    Outage { day: 2, insides: [5.6, 5.7, 5.8] },
    Outage { day: 4, insides: held_by_ice(30) + rising(5.5, 0.3, 10) },
  ]
  fleet = [
    csv_with_outage("Kirehe-1", rising(4.5, 0.4, 13)),
    to_csv("Nyanza-1", scripted_rows(melting)),
  ]
  expect_report(
    fleet,
    "--measured --details --hot-day 43",
    """
      Cautious holdover in a 43 °C room, until the inside passes 8 °C
      Rank  Unit      Minutes    Holdover  Basis              Fitted up to  Outage checks
         1  Kirehe-1       57  0 h 57 min  warmed 2026-06-03  2026-06-07    1 warmed faster
         2  Nyanza-1      328  5 h 28 min  warmed 2026-06-04  2026-06-07    1 stayed colder, 1 inconclusive

      Kirehe-1
      Fitted to 7 days from 2026-06-01 to 2026-06-07
      Time constant 39.0 h, with a standard error of 0.1%
      The compressor cools by 1.9 °C an hour
      Holdover is measured, starting from 5.5 °C
      Outage                                Predicted rise  Actual rise  Check          Measured
      2026-06-03 06:00 to 2026-06-03 12:00          2.8 °C       4.8 °C  warmed faster  warmed, 57 min

      Nyanza-1
      Fitted to 7 days from 2026-06-01 to 2026-06-07
      Time constant 39.1 h, with a standard error of 0.0%
      The compressor cools by 1.9 °C an hour
      Holdover is measured, starting from 5.5 °C
      Outage                                Predicted rise  Actual rise  Check          Measured
      2026-06-02 06:00 to 2026-06-02 07:00          0.5 °C       0.2 °C  inconclusive
      2026-06-04 06:00 to 2026-06-05 01:30          7.5 °C       3.2 °C  stayed colder  warmed, 328 min
      """,
  )
}

test "the model wins a tie with a measured holdover" {
  log = Fridge { time_constant: 20.0, cooling_fails_at_hour: 18 * 24 }.log()
  one = assess_measured(log, 35)
  (some(fit), some(baseline)) =
    (one.fit, baseline_of(one, log, 35)) else panic("it can be measured")
  expect measured.deciding_figure(fit.checks, baseline)?.minutes == 0
  expect one.outcome is :modeled(promise) and promise.minutes == 0
}

test "however its outages differ from the model, measuring stays between the model and the truth" (
  time_constant: TimeConstant,
  outage_leak: OutageLeak,
  room: Room,
  outage_hour: OutageHour,
  hours: OutageHours,
  seed: u16,
) {
  set_time_limit(120s)
  fridge = Fridge {
    time_constant: F64(time_constant),
    outage_leak_factor: F64(outage_leak) / 100.0,
    outages: [(outage_hour, hours)],
    seed,
  }

  log = fridge.log()
  hot_day: HotRoom = logs.Hundredths.units(room * 100)
  one = assess_measured(log, hot_day)
  if assess(log, hot_day).minutes() is some(before) {
    expect one.minutes() is some(after) and after >= before
  }

  if one.outcome is :measured(figure, _) {
    truth = true_minutes(fridge.outage_leak_factor / fridge.time_constant, F64(room))
    expect figure.minutes <= truth
  }
}

test "a unit that the model suits badly is measured at over half the truth" {
  factor = each(0.3, 2.0)
  fridge = Fridge { outage_leak_factor: factor, outages: [(240, 30)], is_door_used: false }
  :measured(figure, _) =
    assess_measured(fridge.log(), 35).outcome else panic("it should be measured")
  expect figure.kind == :warmed and figure.minutes * 2 > true_minutes(factor / 40.0, 35.0)
}

// Which units can be measured

test "a unit that can't be measured keeps the model's reason" with scenarios {
  iced = scripted_rows([Outage { day: 3, insides: held_by_ice(41) }])
  stuck = with_signal(iced, :inside(4.4), june(7) + 12h, june(8))

  // Its door is opened every hour for the last 8 days, so its fit is out of date.
  fast = scripted_rows([Outage { day: 3, insides: rising(4.5, 0.4, 13) }], days: 15)
  busy = with_busy_door(fast, june(8))
  fleet = [
    to_csv("Burera-1", scripted_rows([])),
    to_csv("Burera-2", stuck),
    to_csv("Burera-3", busy),
  ]
  expect_report(
    fleet,
    "--measured",
    """
      No holdover promised (these may warm up sooner than any ranked unit)
      Burera-1  no recorded outage
      Burera-2  a sensor is still stuck
      Burera-3  it warmed faster than predicted in an outage

      Sensor faults
      Burera-2  inside sensor stuck at 4.4 °C from 2026-06-07 12:00 to 2026-06-07 23:30, and still is
      """,
  )
}

test "a unit with no fit, an old fit or a stuck sensor can't be measured" {
  log = each(
    Fridge { days: 4, outages: [(24, 6)] }.log(),
    Fridge { outages: [(5 * 24, 16 * 24)] }.log(),
    Log("A", with_signal(Fridge {}.rows(), :inside(4.55), hour(470), hour(480))),
  )
  one = assess_measured(log, 35)
  expect baseline_of(one, log, 35) is none and one.figures.is_empty() and one.outcome is :refused(_)
  expect one.outcome == assess(log, 35).outcome
}

// Which stretches count, and which one decides

test "still cold takes 4 hours, and the longest such stretch decides" with scenarios {
  twice = [Outage { day: 2, insides: held_by_ice(41) }, Outage { day: 5, insides: held_by_ice(21) }]
  fleet = [
    csv_with_outage("Musanze-1", held_by_ice(8)),
    csv_with_outage("Musanze-2", held_by_ice(9)),
    to_csv("Musanze-3", scripted_rows(twice)),
  ]
  expect_report(
    fleet,
    "--measured",
    """
      Cautious holdover in a 35 °C room, until the inside passes 8 °C
      Rank  Unit       Minutes    Holdover  Basis                  Fitted up to  Outage checks
         1  Musanze-2       89  1 h 29 min  still cold 2026-06-03  2026-06-07    1 inconclusive
         2  Musanze-3      446  7 h 26 min  still cold 2026-06-02  2026-06-07    2 inconclusive

      No holdover promised (these may warm up sooner than any ranked unit)
      Musanze-1  no outage showed enough undisturbed warming to check the model
      """,
  )
}

test "a stretch that warmed overrules a longer one that stayed cold, but only if it counts"
    with scenarios {
  cold = Outage { day: 2, insides: held_by_ice(41) }
  began_warm = Outage { day: 4, insides: rising(7.1, 0.24, 6) }
  melted = Outage { day: 6, insides: held_by_ice(20) + rising(5.5, 0.5, 7) }
  fleet = [
    to_csv("Rusizi-1", scripted_rows([cold, Outage { day: 5, insides: [5, 5.8, 6.5] }])),
    to_csv("Rusizi-2", scripted_rows([cold, Outage { day: 5, insides: [5, 5.8, 6.4] }])),
    to_csv("Rusizi-3", scripted_rows([cold, began_warm, melted])),
  ]
  expect_report(
    fleet,
    "--measured --details",
    """
      Cautious holdover in a 35 °C room, until the inside passes 8 °C
      Rank  Unit      Minutes    Holdover  Basis                  Fitted up to  Outage checks
         1  Rusizi-1       21  0 h 21 min  warmed 2026-06-05      2026-06-07    1 warmed faster, 1 inconclusive
         2  Rusizi-3      274  4 h 34 min  warmed 2026-06-06      2026-06-07    1 matched, 1 stayed colder, 1 inconclusive
         3  Rusizi-2      447  7 h 27 min  still cold 2026-06-02  2026-06-07    1 warmed faster, 1 inconclusive

      Rusizi-1
      Fitted to 7 days from 2026-06-01 to 2026-06-07
      Time constant 39.0 h, with a standard error of 0.0%
      The compressor cools by 1.9 °C an hour
      Holdover is measured, starting from 5.5 °C
      Outage                                Predicted rise  Actual rise  Check          Measured
      2026-06-02 06:00 to 2026-06-03 02:00          7.6 °C       0.0 °C  inconclusive   still cold, 447 min
      2026-06-05 06:00 to 2026-06-05 07:00          0.5 °C       1.5 °C  warmed faster  warmed, 21 min

      Rusizi-3
      Fitted to 7 days from 2026-06-01 to 2026-06-07
      Time constant 39.0 h, with a standard error of 0.1%
      The compressor cools by 1.9 °C an hour
      Holdover is measured, starting from 5.5 °C
      Outage                                Predicted rise  Actual rise  Check          Measured
      2026-06-02 06:00 to 2026-06-03 02:00          7.6 °C       0.0 °C  inconclusive   still cold, 446 min
      2026-06-04 06:00 to 2026-06-04 08:30          1.0 °C       1.2 °C  matched
      2026-06-06 06:00 to 2026-06-06 19:00          5.4 °C       3.5 °C  stayed colder  warmed, 274 min

      Rusizi-2
      Fitted to 7 days from 2026-06-01 to 2026-06-07
      Time constant 39.0 h, with a standard error of 0.0%
      The compressor cools by 1.9 °C an hour
      Holdover is measured, starting from 5.5 °C
      Outage                                Predicted rise  Actual rise  Check          Measured
      2026-06-02 06:00 to 2026-06-03 02:00          7.6 °C       0.0 °C  inconclusive   still cold, 447 min
      2026-06-05 06:00 to 2026-06-05 07:00          0.5 °C       1.4 °C  warmed faster
      """,
  )
}

test "time on a generator isn't measured as holdover" with scenarios {
  cycling = repeating([3.5, 4, 4.5, 5, 5.5, 4.5], 48)
  fleet = [
    csv_with_outage("Gicumbi-1", cycling),
    csv_with_outage("Gicumbi-2", cycling + rising(4.9, 0.4, 10)),
  ]
  expect_report(
    fleet,
    "--measured",
    """
      Cautious holdover in a 35 °C room, until the inside passes 8 °C
      Rank  Unit       Minutes    Holdover  Basis              Fitted up to  Outage checks
         1  Gicumbi-2       72  1 h 12 min  warmed 2026-06-03  2026-06-07    1 warmed faster

      No holdover promised (these may warm up sooner than any ranked unit)
      Gicumbi-1  it warmed faster than predicted in an outage
      """,
  )
}

test "a frozen run only counts toward a span if the sensor then shows the inside still cold"
    with scenarios {
  frozen: List<Celsius> = [4.5, 4.7, 5, 5, 5, 5, 5, 5, 5, 5, 5, 5]
  fleet = [
    csv_with_outage("Rubavu-1", frozen),
    csv_with_outage("Rubavu-2", frozen + [5.2]),
    csv_with_outage("Rubavu-3", frozen + [8.2]),
  ]
  expect_report(
    fleet,
    "--measured",
    """
      Cautious holdover in a 35 °C room, until the inside passes 8 °C
      Rank  Unit      Minutes    Holdover  Basis                  Fitted up to  Outage checks
         1  Rubavu-3       19  0 h 19 min  warmed 2026-06-03      2026-06-07    1 warmed faster
         2  Rubavu-2      115  1 h 55 min  still cold 2026-06-03  2026-06-07    1 inconclusive

      No holdover promised (these may warm up sooner than any ranked unit)
      Rubavu-1  no outage showed enough undisturbed warming to check the model

      Sensor faults
      Rubavu-3  inside sensor stuck or held by ice at 5 °C from 2026-06-03 07:00 to 2026-06-03 11:30
      Rubavu-2  inside sensor stuck or held by ice at 5 °C from 2026-06-03 07:00 to 2026-06-03 11:30
      Rubavu-1  inside sensor stuck or held by ice at 5 °C from 2026-06-03 07:00 to 2026-06-03 11:30
      """,
  )
}

test "a sensor that stuck in the only outage isn't measured as still cold" {
  (first, last) = each((hour(230), hour(250)), (hour(240) + 10m, hour(246)))
  log = Log("A", with_signal(Fridge {}.rows(), :inside(4.55), first, last))
  expect assess_measured(log, 35).outcome == :refused(:unconfirmed)
}

// Scaling a figure to today's leak

test "a leak that has doubled since the outage halves its figure" with scenarios {
  outages = [Outage { day: 3, insides: held_by_ice(41) }]
  fleet = [
    to_csv("Ngoma-1", scripted_rows(outages, days: 20)),
    to_csv("Ngoma-2", scripted_rows(outages, days: 20, leak_doubles_at: june(20) - 30m)),
  ]
  expect_report(
    fleet,
    "--measured",
    """
      Cautious holdover in a 35 °C room, until the inside passes 8 °C
      Rank  Unit     Minutes    Holdover  Basis                  Fitted up to  Outage checks
         1  Ngoma-2      223  3 h 43 min  still cold 2026-06-03  2026-06-20    1 inconclusive
         2  Ngoma-1      447  7 h 27 min  still cold 2026-06-03  2026-06-20    1 inconclusive
      """,
  )
}

test "a seal that failed the night after the outage isn't measured as sound" with scenarios {
  // It would last 106 minutes.
  failed = Fridge {
    ..finely_logged_fridge("Failed", days: 16, time_constant: 60.0, outage_hours: 12),
    outages: [(32, 12)],
    seal_fails_at_hour: 48,
    seal_leak_factor: 3.0,
    inside_step: 0.01,
  }

  expect_report(
    [failed.csv()],
    "--measured",
    """
      Cautious holdover in a 35 °C room, until the inside passes 8 °C
      Rank  Unit    Minutes    Holdover  Basis  Fitted up to  Outage checks
         1  Failed       96  1 h 36 min  model  2026-03-16    1 stayed colder
      """,
  )
}

test "however soon after the outage's day a seal fails, measuring doesn't exceed the truth" (
  time_constant: TimeConstant,
  jump: Jump,
  leaky_days: DaysAgo,
) {
  set_time_limit(120s)
  outage_day = each(1, 9)
  (sound_days, unlogged_days) = each((0, 0), (0, 10), (3, 0))
  failure_day = outage_day + 1 + sound_days
  fridge = Fridge {
    days: failure_day + unlogged_days + leaky_days,
    time_constant: F64(time_constant),
    cooling: 8.0,
    outages: [(24 * outage_day + 8, 12)],
    seal_fails_at_hour: 24 * failure_day,
    seal_leak_factor: F64(jump) / 100.0,
    is_door_used: false,
    reading_minutes: 5,
    noise: 0.0,
  }

  rows = with_gap(fridge.rows(), hour(24 * failure_day), hour(24 * (failure_day + unlogged_days)))
  log = Log("A", rows)
  one = assess_measured(log, 35)
  (some(fit), some(baseline)) = (one.fit, baseline_of(one, log, 35)) else return
  if measured.deciding_figure(fit.checks, baseline) is some(figure) {
    expect figure.minutes <= true_minutes(fridge.seal_leak_factor / fridge.time_constant, 35.0)
  }
}

test "an outage with no usable day up to it is scaled from the first one after" with scenarios {
  outages = [Outage { day: 2, insides: rising(4.5, 0.1, 40) }]
  rows = scripted_rows(outages, days: 12, leak_doubles_at: june(5) - 30m)
  expect_report(
    [to_csv("Refitted", rows)],
    "--measured --details --repaired 'Refitted=2026-06-02 06:00'",
    """
      Cautious holdover in a 35 °C room, until the inside passes 8 °C
      Rank  Unit      Minutes    Holdover  Basis              Fitted up to  Outage checks
         1  Refitted      143  2 h 23 min  warmed 2026-06-02  2026-06-12    1 stayed colder

      Judged only since a repair
      Refitted  2026-06-02 06:00

      Refitted
      Fitted to 10 days from 2026-06-03 to 2026-06-12
      Time constant 22.0 h, with a standard error of 8.1%
      The compressor cools by 2.3 °C an hour
      Holdover is measured, starting from 5.5 °C
      Outage                                Predicted rise  Actual rise  Check          Measured
      2026-06-02 06:00 to 2026-06-03 01:30         11.5 °C       3.9 °C  stayed colder  warmed, 143 min
      """,
  )
}
