# Notes

## Open questions
- **What do the files look like?** SPEC.md gives no formats. Both are taken to be CSV, and the
  timetable's times to be when each train passes the meter.
- **Did a train with no event of its own pass with its neighbor, or not run?** Sound alone can't
  always tell. It's listed as shared if it was due close to the neighbor, and otherwise as missing.
  Either way the neighbor's event is left out of the comparisons.

## Rules that must always hold
1. Decibels are averaged as energy, at every zoom, and every reading on the screen counts once.
2. A train is never given more than one event.
3. Trains are paired in order, and never with an event that's far from their time.
4. An event with two trains in it is never used to compare single trains.
5. Every timetabled train is listed exactly once, as matched, shared or missing.
6. Other noises stay out of the trains' figures.
