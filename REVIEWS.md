# Reviews

## 2027-01-07, of 17ba725
Holdovers are in minutes, in a 35 °C room. "True" is the simulated unit's own time to 8 °C.

### Bug: `--measured` promises too long if the seal failed soon after the outage
In this 28-day log, both units have a 12-hour outage on day 2. That midnight, Failed begins to leak
three times as much, and it does so for the 26 days that are left.

```python
import datetime as dt, math
print("unit,time,inside_c,room_c,compressor,door")
for unit, before, after in ("Failed", 60, 20), ("Steady", 30, 30):  # time constants, in hours
    t, state = 4.5, "off"
    for m in range(28 * 1440):
        room = 24 - 4 * math.cos(math.tau * (m - 180) / 1440)
        if 1920 <= m < 2640: state = "outage"
        elif t >= 5.5: state = "on"
        elif t <= 3.5 or state == "outage": state = "off"
        when = dt.datetime(2026, 3, 1) + dt.timedelta(minutes=m)
        if m % 10 == 0: print(f"{unit},{when:%F %R},{t:.2f},{room:.1f},{state},closed")
        t += ((room - t) / (before if m < 2 * 1440 else after) - 4 * (state == "on")) / 60
```

**The right answer** for Failed is at most its true 106 minutes, which is 60 × 20 × ln(29.5 / 27). It
should be ranked before Steady, whose true holdover is 159. Rules 4 and 6 in NOTES.md say so, and
README.md says that a measured holdover is scaled to today's leak. The unit hasn't "just changed":
`--details` shows its time constant of 20.0 h. Without `--measured` it gets 96, and is first.

**With `--measured`** it gets 194 and is last, with no flag or fault:

```text
Rank  Unit    Minutes    Holdover  Basis              Fitted up to  Outage checks
   1  Steady      144  2 h 24 min  model              2026-03-28    1 matched
   2  Failed      194  3 h 14 min  warmed 2026-03-02  2026-03-28    1 stayed colder
```

- A leak that only doubles gets 201 (true 159).
- With the outage on day 21 of 60, a leak that triples gets 125 (true 106), and one that quadruples gets
  109 (true 80). Those units are flagged.
- With `--repaired`, a unit that's tested by an outage on the day of its repair, and whose new seal fails
  two days later, gets 193 (true 106) and no flag.
- The figures seem to follow the formula in NOTES.md, so that rule may have to change too.

### For the owner to decide
README.md or NOTES.md names all of these but the first. I saw each one, and each could hurt a user.

| Case | What the report gave |
|-|-|
| The leak triples after a log's first 5 days | An insulation flag if the log has 20 days, but none if it has 28 or more |
| The compressor is dead for 9 hours, the inside is at 11.9 °C, and the door opens every 90 minutes | 95, with no warning. With the door shut, 0 |
| `--measured`, and the sensor flickers between 5.0 and 5.1 through a 2-day outage | 1112 (true 319), with no fault |
| `--measured`, and the signal sticks at `outage` for 2 days while the thermostat swings 0.7 °C | 1187 (true 319), though there was no outage |
| `--measured`, and door openings hide the start of an outage that "warmed faster" | 116 from an older outage, though this one pointed to 53 |
| The room's value is blank through an outage that pointed to 53 | 289, and a fault for the blanks. With the values, no holdover |
| The inside sensor freezes for the last 90 minutes of an outage that pointed to 133 | 191, with no fault. Unfrozen, no holdover |
| The leak quadruples, and the compressor runs nonstop for the last 2.5 days | 288 (true 80), with no flag |
| The leak triples while the room's probe is out for 6 days, and the probe comes back | 289 (true 106), with the probe's faults but no flag |
| The leak triples 6 hours before the log ends | 206 (true 106) |
| The thermostat goes up to 7.5 °C on the last day | 240 (true 66) |
| A weak compressor has only got back to 7.0 °C, 36 hours after an outage | 288, as if from 5.5 °C |
| The log ends in an outage, with the inside at 18 °C | 289, with no warning |
| The room already reaches 42 °C | 289 for a 35 °C room, with no warning |
| One unit's log ends 6 months before another's | Ranked as usual. Only "Fitted up to" shows it |
| `--repaired` names a unit that "warmed faster" and wasn't mended | 288, from a later outage |
| A sound unit's sensor has 0.2 °C of noise | 20 of 40 such units got no holdover |

### What I tried that held
- 2,000 simulated units with a steady leak, varied in thermostat, room, noise, doors and logging interval.
  None was promised more than the truth, with or without `--measured`.
- 2,000 repairs, against deleting the earlier rows. The 1,000 with no door, gap or stuck sensor at the
  repair gave the same report. Six of the rest got a clearly longer holdover. I read five, and each had a
  sensor stuck across the repair, as NOTES.md allows.
- A byte order mark, CRLF, Latin-1, decimal commas, odd numbers, times and names, bad options, and files
  that were empty, cut short, doubled, linked or piped. Each was read correctly or refused with a message.
- Two years of one-minute readings, 60 days of ten-second ones, and 3,000 repaired units. Each took under
  4 seconds. Nothing panicked.
