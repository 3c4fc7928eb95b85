# Reviews

## 2027-01-07, of 17ba725
Holdovers are in minutes, in a 35 °C room. "True" is the simulated unit's own time to 8 °C.

### Bug: `--measured` promises too long if the seal failed soon after the outage
In this 28-day log, both units have a 12-hour outage on day 2. That midnight, Failed begins to leak
three times as much, and it does so for the 26 days that are left.

```python
import datetime as dt, math
print("unit,time,inside_c,room_c,compressor,door")
for unit, before, after in ("Failed", 60, 20), ("Steady", 30, 30):  # time constants, in hours
    t, state = 4.5, "off"
    for m in range(28 * 1440):
        room = 24 - 4 * math.cos(math.tau * (m - 180) / 1440)
        if 1920 <= m < 2640: state = "outage"
        elif t >= 5.5: state = "on"
        elif t <= 3.5 or state == "outage": state = "off"
        when = dt.datetime(2026, 3, 1) + dt.timedelta(minutes=m)
        if m % 10 == 0: print(f"{unit},{when:%F %R},{t:.2f},{room:.1f},{state},closed")
        t += ((room - t) / (before if m < 2 * 1440 else after) - 4 * (state == "on")) / 60
```

**The right answer** for Failed is at most its true 106 minutes, which is 60 × 20 × ln(29.5 / 27). It
should be ranked before Steady, whose true holdover is 159. Rules 4 and 6 in NOTES.md say so, and
README.md says that a measured holdover is scaled to today's leak. The unit hasn't "just changed":
`--details` shows its time constant of 20.0 h. Without `--measured` it gets 96, and is first.

**With `--measured`** it gets 194 and is last, with no flag or fault:

```text
Rank  Unit    Minutes    Holdover  Basis              Fitted up to  Outage checks
   1  Steady      144  2 h 24 min  model              2026-03-28    1 matched
   2  Failed      194  3 h 14 min  warmed 2026-03-02  2026-03-28    1 stayed colder
```

- A leak that only doubles gets 201 (true 159).
- With the outage on day 21 of 60, a leak that triples gets 125 (true 106), and one that quadruples gets
  109 (true 80). Those units are flagged.
- With `--repaired`, a unit that's tested by an outage on the day of its repair, and whose new seal fails
  two days later, gets 193 (true 106) and no flag.
- The figures seem to follow the formula in NOTES.md, so that rule may have to change too.

### For the owner to decide
README.md or NOTES.md names all of these but the first. I saw each one, and each could hurt a user.

| Case | What the report gave |
|-|-|
| The leak triples after a log's first 5 days | An insulation flag if the log has 20 days, but none if it has 28 or more |
| The compressor is dead for 9 hours, the inside is at 11.9 °C, and the door opens every 90 minutes | 95, with no warning. With the door shut, 0 |
| `--measured`, and the sensor flickers between 5.0 and 5.1 through a 2-day outage | 1112 (true 319), with no fault |
| `--measured`, and the signal sticks at `outage` for 2 days while the thermostat swings 0.7 °C | 1187 (true 319), though there was no outage |
| `--measured`, and door openings hide the start of an outage that "warmed faster" | 116 from an older outage, though this one pointed to 53 |
| The room's value is blank through an outage that pointed to 53 | 289, and a fault for the blanks. With the values, no holdover |
| The inside sensor freezes for the last 90 minutes of an outage that pointed to 133 | 191, with no fault. Unfrozen, no holdover |
| The leak quadruples, and the compressor runs nonstop for the last 2.5 days | 288 (true 80), with no flag |
| The leak triples while the room's probe is out for 6 days, and the probe comes back | 289 (true 106), with the probe's faults but no flag |
| The leak triples 6 hours before the log ends | 206 (true 106) |
| The thermostat goes up to 7.5 °C on the last day | 240 (true 66) |
| A weak compressor has only got back to 7.0 °C, 36 hours after an outage | 288, as if from 5.5 °C |
| The log ends in an outage, with the inside at 18 °C | 289, with no warning |
| The room already reaches 42 °C | 289 for a 35 °C room, with no warning |
| One unit's log ends 6 months before another's | Ranked as usual. Only "Fitted up to" shows it |
| `--repaired` names a unit that "warmed faster" and wasn't mended | 288, from a later outage |
| A sound unit's sensor has 0.2 °C of noise | 20 of 40 such units got no holdover |

### What I tried that held
- 2,000 simulated units with a steady leak, varied in thermostat, room, noise, doors and logging interval.
  None was promised more than the truth, with or without `--measured`.
- 2,000 repairs, against deleting the earlier rows. The 1,000 with no door, gap or stuck sensor at the
  repair gave the same report. Six of the rest got a clearly longer holdover. I read five, and each had a
  sensor stuck across the repair, as NOTES.md allows.
- A byte order mark, CRLF, Latin-1, decimal commas, odd numbers, times and names, bad options, and files
  that were empty, cut short, doubled, linked or piped. Each was read correctly or refused with a message.
- Two years of one-minute readings, 60 days of ten-second ones, and 3,000 repaired units. Each took under
  4 seconds. Nothing panicked.

## 2027-01-07, of 3b163e0
Holdovers are in minutes, in a 35 °C room unless it says otherwise. Each bug's log comes from this script,
with the bug's own calls added at the end.

```python
import datetime as dt, math
def log(unit, tau, lag=1, later_tau=None, outage_hours=4, end=20 * 1440 - 1):
    air, probe, state = 4.5, 4.5, "off"  # tau is in hours, and lag and end are in minutes
    for m in range(end + 1):
        room = 24 - 4 * math.cos(math.tau * (m - 180) / 1440)
        if 0 <= m - 14820 < 60 * outage_hours: state = "outage"
        elif air >= 5.5: state = "on"
        elif air <= 3.5 or state == "outage": state = "off"
        when = dt.datetime(2026, 3, 1) + dt.timedelta(minutes=m)
        if m % 10 == 0: print(f"{unit},{when:%F %R},{probe:.1f},{room:.1f},{state},closed")
        if later_tau and m == 19 * 1440: tau = later_tau
        air += ((room - air) / tau - 4 * (state == "on")) / 60
        probe += (air - probe) / lag
print("unit,time,inside_c,room_c,compressor,door")
```

### Bug 1: a sound, steady unit with a slow probe is promised far too long
**Input:** `log("Slow", 30, lag=20); log("Quick", 45)`, and no options. Slow's probe lags the air by 20
minutes, as one in a glycol vial may. Nothing changes in the 20 days, and there's no noise or door opening.

**The right answer** for Slow is at most 179, or no holdover. From the top of its cycle, its air passes 8 °C
after 159 minutes, and its own probe does after 179. It shouldn't be ranked after Quick, whose true holdover
is 239. Rules 4 and 6 in NOTES.md say so. README.md says that a slow probe wasn't tried, but offers
`--measured` for one, and only warns that the probe gets to 8 °C later than the air.

**It gets 263,** with or without `--measured`, and its check reassures:

```text
Rank  Unit   Minutes    Holdover  Fitted up to  Outage checks
   1  Quick      214  3 h 34 min  2026-03-20    1 matched
   2  Slow       263  4 h 23 min  2026-03-20    1 stayed colder
```

- I moved the outage through the day's 24 hours. At 19 of them Slow got no holdover, and at the other 5
  it got 191 to 263, so every promise was too long.
- A lag of 10 minutes, with twice the cooling, got up to 212 (true 169). With an 8-hour outage, a time
  constant of 60 hours and a lag of 20 minutes got up to 450 (true 339).
- A quick probe, with cooling that takes about 15 minutes to build up and fade, got up to 186 (true 159).

### Bug 2: an hour more of the log undoes a leak that had been counted for a whole day
**Input:** `log("Failed", 126, later_tau=63, outage_hours=12, end=20 * 1440 + 70)`, and no options. The leak
doubles as 20 March begins, and the log ends at 01:10 on the 21st. The readings are only rounded to 0.1 °C.

**The right answer** is at most the true 334, which is 60 × 63 × ln(29.5 / 27). README.md says that a jump is
fully counted once it has lasted a whole usable day, and that no estimate was too long for a leak that
"doubled at least a day before the end". Its gap for a last day under 15% above the fit doesn't apply, since
this one is about 27% above.

**It gets 402,** though it's flagged. Without the 8 rows of the 21st, it gets 306.

- With 0.04 °C of noise and a time constant that fell from 110 to 55 hours, 12 of 60 logs that ended at
  01:20 got too long, as did 2 at 02:00, 1 at 06:00 and none at midnight. With a leak that grew 40%, it was
  22, 18, 3 and none. None did once the jump had lasted two whole days.

### For the owner to decide
I saw each of these, and the last review lists none. The first two are the worst. They come from README.md's
rule that a failing compressor only counts after an unbroken 2 hours.

| Case | What the report gave |
|-|-|
| A compressor has cooled nothing for 6 days, and one row in every 90 minutes says `off`, as if it trips. The door is shut, and the inside is at 22 °C | 282, ranked after a sound unit, with no flag or fault |
| The compressor is dead for 2.5 days, the inside is at 17 °C, and the room's value is blank once in 2 hours | 284, and only a fault for the blanks |
| Ice draws off heat in proportion to the inside's temperature, with `--hot-day 43` and no `--measured` | 260 (true 112), "1 matched". README.md warns only that the model is too short for ice |
| The probe lags an hour, and the leak is steady for 180 days | 11 of 120 such units were flagged, by 33% to 293% |
| The leak doubles halfway through 28 days, and the inside read -40 °C for 2 hours in the first half | 25 of 100 such units lost their flag, with no fault. For a single such reading, 5 did |
| `--measured`, with two exports 5 months apart. The first ends on an outage's day, and the leak triples between them | 119 (true 106), flagged. So the last review's bug doesn't need the seal to fail soon after |
| A real 4-day outage "warmed faster", and one reading on its fourth day is 0 °C | 273, and a fault that says "with the inside still cold". Without that reading, no holdover |

### What I tried that held
- 120 steady units with quick probes, over 180 days of changing seasons, with doors, noise and `--measured`.
  None was flagged, or promised too long.
- Lone CRs, repeated or unnamed columns, short rows, names that are long or begin with `#`, stray rows from
  1970 or 2062, the calendar's ends, and odd options. Each was read as documented, or refused with a message.
- 3 years of one-minute readings with 2,191 stuck spells took 6 seconds, and 50 units with 36,550 spells
  took 4. Two weeks of one-second readings took 9. Nothing panicked.
