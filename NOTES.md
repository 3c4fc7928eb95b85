# Notes

## Open questions about the spec
There are none.

## Rules that must always hold
1. A reading taken while the door was open, or just after it closed, never enters the fit.
2. The outages that check the model never enter its fit.
3. No holdover is promised for a unit with no recorded outage, or with none since its repair.
4. Holdover errs on the short side, and is rounded down to whole minutes.
5. A stuck sensor is reported as a fault, and never passes for a fridge that stays cold. So a stretch
   with a frozen run is always reported, and never supports the model's holdover.
6. Every unit in the logs is in the report, and the one that would warm up first is ranked first.
7. The model's holdover is no longer than the routine leak allows. That's the largest of the fit plus
   three standard errors, the last 3 usable days' own leak, and each of the last two's own if that's
   15% or more above the fit.
8. A unit with a warm end is never promised more than 0 minutes: it starts from its last inside value,
   unless its usual start is warmer.
   - A log has a warm end if its inside values since any repair end in a run above 8 °C that lasts
     2 hours or more, first to last. The run skips blank and impossible values, and a gap counts for an
     hour at most. Of several values for one time, the warmest counts.
   - The room, the compressor, the door, gaps and outages rule out no value from that run. Otherwise, no
     reading from the 30 minutes after a gap sets a start, and none ever enters the fit.
9. A measured holdover is never longer than the figure of a counted stretch in which the unit warmed,
   and no figure is longer than the leak of the days up to its stretch allows.
10. Repeating a stretch's last reading never lengthens its span.
11. With `--measured`, no unit loses its holdover or gets a shorter one.
12. No reading from before a unit's repair enters its fit or its outage checks. Naming one unit as
    repaired never changes another's holdover, checks, insulation flag or faults.

## Other rules

### Logs
- Temperatures are read to 0.01 °C. A row with a blank value, or a temperature outside -50 to 70 °C,
  is reported as a fault and counts as a gap, though its door is still read.
- A repeated row counts once. A log is malformed if it has a line that can't be parsed, or a file
  without the header, even an empty one.

### Stuck sensors
- A sensor is stuck if 12 or more rows in a row give exactly one value, or only blank and impossible
  ones: for 6 hours inside, 12 hours for the room, 3 days for a compressor that's on, off or blank,
  6 hours for an open door, and 30 days for a closed one.
- A compressor that says `outage` for as many rows and 3 days is stuck if the inside is then, or later
  in that spell, at 8 °C or less.
- A gap between a sensor's values counts for at most an hour of its limit, and neither splits nor ends
  its spell. Missing values are such a gap, and so is an outage for a compressor that's on, off or blank.
  A row's other values count, whichever it lacks.
- A door event counts here as blank for both temperatures. So a door log that goes on after the readings
  end can withhold the holdover.
- In a checked stretch, a whole run of readings with exactly one inside value is frozen if it has 4
  or more, and the check's model, started from that value, predicts a rise of 1 °C by its last. The
  stretch is then "inconclusive", unless it warmed faster. Its leak can still shorten the model's holdover.
- Each stretch's first frozen run is a fault, "stuck or held by ice". These go in order of time, after
  the unit's other stuck sensors and before its missing values. They never end in "and still is", and
  withhold nothing by themselves.

### The fit
- A door is open from a row that says so until a later row says that it's closed. "Just after" is the
  30 minutes from then.
- There's a gap if over 30 minutes pass between two readings that have all three values, even if a door
  or a stuck sensor spoils them. The 30 minutes after a gap run from the later reading, and those after
  an outage from its last row. Both include their end.
- A usable day's rest has to be in a room that's warmer than the inside. A fit needs 5 usable days,
  and a leak of more than three standard errors.
- Insulation is flagged if the last 14 usable days leak 15% more than an earlier period, or the last
  3 leak 50% more, by over three standard errors. A short log is split in half, and needs 10 days.

### Outage checks
- A prediction matches if every reading is within 0.5 °C plus 15% of the predicted rise. It only
  supports the model if the inside rose by 1 °C, in a room that averaged 5 °C warmer than the inside.
  A stretch that "stayed colder" supports it on the same terms.
- A stretch's leak is measured twice: from its start, and from its first reading that's 30 minutes or
  more after that. Each takes that same rise and room. Only the first bears on the verdict. The larger,
  or the only one, limits the model's holdover, however old the outage. If it's above the fit of its
  time, the routine leak is scaled up to match.

### The start and the ranking
- A day's peak is its warmest reading while the compressor rests, or has run undisturbed for 2 hours
  with no net cooling. The usual start is the second warmest peak since the fit's first day, or the
  cooler of the last two such readings if that's warmer. Holdover is 0 from a start of 8 °C or more.
- Units with equal holdover, and those with none, are listed by name.

### With `--measured`
- A stretch's span is taken from its readings before the first one above 8 °C, so one that begins above
  8 °C has none. It begins at the last of those that's 1 °C or more below an earlier one, or else at the
  first. If what's left ends in a run of equal inside values, it ends at that run's first reading.
- A stretch only counts if its span begins at 7 °C or less. It's "warmed" if it passed 8 °C, or if it
  warmed faster and its span ends 1 °C or more above the start. Otherwise it's "still cold" if its
  span lasts 4 hours or more, and doesn't count if not.
- A warm end raises the start, so it can leave a unit with no stretch that counts. If the model gives
  that unit no holdover either, it's listed with the model's reason, and isn't ranked at 0.
- A stretch's figure is its span's degree-minutes of (room − inside), over (hot day − start), times
  0.7. It's scaled by (8 − start) / (8 − the span's first reading), and by (the leak then) / (the
  routine leak), each only if that's under 1. The routine leak has no 10% margin or scaling for outages
  here. A figure is rounded down, and a span of one reading has a figure of 0.
- The leak then is the smaller of the check's fit and that of the last 7 usable days, taken together, up
  to and including the stretch's first date. If there are fewer, it takes those, and if none, the unit's
  first usable day. If their leak is 0 or less, the figure is 0.
- A measured holdover's date is its stretch's first, even if the span begins later. `--details` shows
  each counted stretch's own figure.

### With `--repaired`
- The unit is judged as if its rows from before the repair had been deleted, with three exceptions.
  - A door that was open before the repair still spoils the readings until 30 minutes after it closed.
  - The 30 minutes after a gap still aren't routine, though the gap began before the repair.
  - A stuck spell that runs across the repair is still a fault, and its readings are left out. If it's
    only long enough with its earlier part, it's listed first, and from its real start. That doesn't go
    for a door that stays closed, whose 30 days count from the repair.
- The time is written as in the logs, and a date alone is Rwanda's. A value with no unit before its `=`
  can't be read. Spaces around the unit or the time aren't dropped.
- The earlier rows still have to be well formed, and a malformed log is reported before a unit that isn't
  in the logs.
