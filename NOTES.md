# Notes

## Open questions about the spec
- Should a unit that's only ranked by `--measured` always be ranked at 0 when its log ends warm? A stretch
  that warmed faster, but stayed at 8 °C or less, has only "warmed" if it ends 1 °C above the start, and a
  warm end raises the start. If no other stretch counts, and its span is under 4 hours, the unit now gets
  no holdover, with the model's reason.

## Rules that must always hold
1. A reading taken while the door was open, or just after it closed, never enters the fit.
2. The outages that check the model never enter its fit.
3. No holdover is promised for a unit with no recorded outage.
4. Holdover errs on the short side, and is rounded down to whole minutes.
5. A stuck sensor is reported as a fault, and never passes for a fridge that stays cold.
6. Every unit in the logs is in the report, and the one that would warm up first is ranked first.
7. If either of a unit's last two usable days leaks 15% or more above its fit, the model's holdover
   is no longer than that day's leak allows.
8. A stretch of an outage with a frozen run never supports the model's holdover, and is always
   reported.
9. No reading from the 30 minutes after a gap enters the fit or sets where a holdover starts. The
   one exception is that it counts toward a warm end.
10. A measured holdover is never longer than the figure of a counted stretch in which the unit warmed.
11. Repeating a stretch's last reading never lengthens its span.
12. With `--measured`, no unit loses its holdover or gets a shorter one.
13. No reading from before a unit's repair enters its fit or its outage checks.
14. A repaired unit gets no holdover without an outage recorded since its repair.
15. Naming one unit as repaired never changes another's holdover, checks, insulation flag or faults.
16. A unit whose log ends with 2 hours above 8 °C is never promised more than 0 minutes.
17. No stretch's measured figure is longer than the leak of the days up to it allows.

## Other rules
- A door is open from a row that says so until a later row says that it's closed. "Just after" is the
  30 minutes from then.
- A sensor is stuck if 12 or more rows in a row give exactly one value: for 6 hours inside, 12 hours
  for the room, 3 days for a compressor that's on or off, and 6 hours for an open door. Those
  readings are left out. If it's still stuck when the log ends, the unit gets no holdover.
- A sensor whose value is blank or impossible for as many rows and as long is stuck in the same way.
  A row with all three values blank is a door event, but counts here as blank for both temperatures.
  So a door log that goes on after the readings end can withhold the holdover.
- A gap between a sensor's values counts for at most an hour of its limit. An outage is such a gap
  for a compressor that's on, off or blank, and is still checked.
- A compressor that says `outage` for 3 days is stuck if the inside is then at 8 °C or less.
- A door that stays closed for 30 days is reported too, but its readings are used, as the unit may be
  a spare.
- Temperatures are read to 0.01 °C. A row with a blank value, or a temperature outside -50 to 70 °C,
  is reported as a fault and counts as a gap, though its door is still read, and its other values
  still show whether their sensors are stuck. Such a gap neither splits nor ends a stuck spell.
- A repeated row counts once. Two different readings of a unit for one time, a line that can't be
  parsed, or a file without the header, even an empty one, stop the run with no report.
- A compressor may wait to restart, so the 30 minutes after an outage's last row aren't routine.
- If over 30 minutes pass between two usable readings, the later one and those up to and including
  30 minutes after it aren't routine either. Outage readings there are still checked. A gap is never
  a recorded outage. A reading is usable here if it has all three values, even if a door or a stuck
  sensor spoils it.
- A day is usable if it has an hour of undisturbed rest, in a room that's warmer than the inside. A
  fit needs 5 such days, and a leak of more than three standard errors.
- A unit gets no holdover if its log goes on for more than 7 days after its last usable day. Today's
  date plays no part, so the ranking shows the date that each fit goes up to.
- A door opening or a gap splits an outage into stretches, which are checked separately.
- A prediction matches if every reading is within 0.5 °C plus 15% of the predicted rise. It only
  supports the model if the inside rose by 1 °C, in a room that averaged 5 °C warmer than the inside.
- A stretch's leak is measured twice: from its start, and from its first reading that's 30 minutes or
  more after that. Each takes that same rise and room. The larger, or the only one, limits the model's
  holdover. The second plays no part in the verdict.
- A unit that warmed faster than predicted in any outage gets no holdover from the model. One that
  stayed colder, as an ice-lined unit may, still gets one.
- In a checked stretch, a whole run of readings with exactly one inside value is frozen if it has 4
  or more, and the check's model, started from that value, predicts a rise of 1 °C by its last.
- A stretch with a frozen run is "inconclusive" unless it warmed faster. Its leak can still shorten
  the model's holdover, and another stretch can still support the model.
- Each stretch's first frozen run is a fault, "stuck or held by ice", whatever the verdict. These go
  in order of time, after the unit's other stuck sensors and before its missing values. They never
  end in "and still is", and withhold nothing by themselves.
- A day's peak is its warmest reading while the compressor rests, or has run undisturbed for 2 hours
  with no net cooling. Holdover starts from the second warmest peak since the fit's first day, or
  from the cooler of the last two such readings if that's warmer. It's 0 from 8 °C or more.
- A log has a warm end if its inside values end in a run above 8 °C that lasts 2 hours or more, first
  to last. Holdover then starts from the last value, unless the start above is warmer. The room, the
  compressor, the door, gaps and outages rule out no value here. A unit with no holdover keeps its reason.
- That run skips blank and impossible inside values, and rows before a repair. A gap between values
  counts for an hour at most. Of several values for one time, the warmest counts.
- The routine leak is the largest of the fit plus three standard errors, the last 3 usable days' own,
  and each of the last two's own if that's 15% or more above the fit. If an outage leaked more than
  the fit of its time, the routine leak is scaled up to match.
- An old outage still limits the holdover, or withholds the model's, unless it was before a repair
  that `--repaired` gives.
- Insulation is flagged if the last 14 usable days leak 15% more than an earlier period, or the last
  3 leak 50% more, by over three standard errors. A short log is split in half, and needs 10 days.
- Units with equal holdover, and those with none, are listed by name.

With `--measured`:
- A unit can be measured if it has a fit that isn't out of date, and no stuck sensor withholds its
  holdover. Its start and its routine leak are those above, with no 10% margin or scaling for outages.
- A checked stretch's span is taken from its readings before the first one above 8 °C. It begins at
  the last of those that's 1 °C or more below an earlier one, or else at the first. If what's left
  ends in a run of equal inside values, it ends at that run's first reading.
- A stretch only counts if its span begins at 7 °C or less. It's "warmed" if it passed 8 °C, or if it
  warmed faster and its span ends 1 °C or more above the start. Otherwise it's "still cold" if its
  span lasts 4 hours or more, and doesn't count if not.
- A stretch that begins above 8 °C has no span. A span of one reading has a figure of 0, which counts
  if the stretch warmed.
- A span may begin in the 30 minutes after a gap, like any check. That never moves the unit's start.
- A stretch's figure is its span's degree-minutes of (room − inside), over (hot day − start), times
  0.7. It's scaled by (8 − start) / (8 − the span's first reading), and by (the leak then) / (the
  routine leak), each only if that's under 1. It's rounded down, is never below 0, and is 0 from a
  start of 8 °C or more.
- The leak then is the smaller of the check's and that of the last 7 usable days, taken together, up to
  and including the stretch's first date. If there are fewer, it takes those, and if none, the unit's
  first usable day. If their leak is 0 or less, the figure is 0.
- The measured holdover is the shortest warmed figure, or else the longest still cold one. Of equal
  whole minutes, the latest stretch wins. Its date is the stretch's first, even if the span begins
  later.
- A unit gets the longer of that and the model's holdover, and the model wins a tie. A unit with
  neither keeps the model's reason.

With `--repaired`:
- The unit is judged as if its rows from before the repair had been deleted, with three exceptions.
  - A door that was open before the repair still spoils the readings until 30 minutes after it closed.
  - The 30 minutes after a gap still aren't routine, though the gap began before the repair.
  - A stuck spell that runs across the repair is still a fault, and its readings are left out. If it's
    only long enough with its earlier part, it's listed first, and from its real start. That doesn't go
    for a door that stays closed, whose 30 days count from the repair.
- A value with no unit before its `=` can't be read. Spaces around the unit or the time aren't dropped.
- A malformed log is reported before a unit that isn't in the logs.
