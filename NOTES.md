# Notes

## Open questions about the spec
- **How is an outage recorded?** The spec lists no power signal, and a resting compressor looks like
  a short power cut. So the compressor's state has a third value, `outage`. One is never guessed.
- **How hot is a hot day, and how cold is cold?** The room is taken to be 35 °C, which an option
  changes. Holdover ends at 8 °C, the top of the usual range for vaccines.
- **How long is "just after" a door opening?** It's taken to be 30 minutes from the closing.
- **What if the model fails its check?** If a unit warmed faster than predicted in any outage, it
  gets no holdover. If it stayed colder, as an ice-lined unit may, it still gets one.

## Rules that must always hold
1. A reading taken while the door was open, or just after it closed, never enters the fit.
2. The outages that check the model never enter its fit.
3. No holdover is promised for a unit with no recorded outage.
4. Holdover errs on the short side, and is rounded down to whole minutes.
5. A stuck sensor is reported as a fault, and never passes for a fridge that stays cold.
6. Every unit in the logs is in the report, and the one that would warm up first is ranked first.
