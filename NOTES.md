# Notes

A train is *due* at its timetabled time, and *expected* at that time plus its delay. A cancelled train
takes no part in the rules about other trains.

## Rules that must always hold
1. Decibels are averaged as energy, at every zoom. Each reading counts once, and no tenth of a second counts
   twice.
2. Every timetabled train is listed exactly once, as matched, shared or missing. It has one event at most,
   and none if it's cancelled.
3. Trains are paired in the order in which they're expected, and never with an event that's outside the
   window or under their type's quietest peak.
4. No train is compared if its event holds another train, if another was expected within 30 s of it, or if
   its event is too long for its type.
5. Other noises stay out of the trains' figures.
6. Every reading counts in exactly one of the three lines under "All sound", so that they add up to it
   as energy.
7. A saved correction is never lost, or put on another train or event. Opening the same files again
   gives the same outcomes and figures, at the same settings. With the same timetable, a correction stays
   on its train whatever the log's offset or the shift.
8. A shift never changes which events are found, their peaks, SELs or lengths, or "All sound".
9. After the first reading, deleting the rows of lost readings changes no figure of a log that opens.
10. In the train list, two presses of `x`, after any other key, leave every outcome and saved correction
    as it was.

## Other rules
These are the ones that neither SPEC.md nor README.md gives.

### The log
- It has exactly two columns. It may have a header, blank lines and lines that begin with `#`. Its first row
  is a header unless its first cell begins with a digit, after any byte-order mark, spaces or double quotes.
- A level is from 0 to 200 dB, and is rounded to a hundredth.
- Each time has to be later than the row before, to the millisecond. Any further digits are ignored.
- A lost reading's time is checked like any other. Apart from that, its row counts for nothing.
- A log with no readings is refused, and one with a single reading opens. The rate is judged before any
  rounding or dropping.
- Times are rounded to a tenth of a second, counting from the first reading, and afresh from each one that's
  250 ms or more after the one before. The shift is added after offsets are read and times are rounded.
- If the log's first time has no UTC offset, a time that has one is refused, in any file.

### The timetable
- Its rows and columns may be in any order. Other columns are ignored, and may share a name.
- It's refused if it names time, train or type twice, whatever the capitals, or has the same train twice at
  the same time.
- Trains that are due at the same time are listed in the order of their rows. Trains that are expected at
  the same time are taken to pass in the list's order.

### Events
- The background is the median of the five minutes on each side. So a noise that lasts over about five
  minutes becomes background.
- An event lasts while it's half of `--rise` above the background. A pause of up to 2 s doesn't end it.
- An event's ends are cut off 20 dB below its peak. An end that lasts a minute can hold another event,
  but only from where the sound stops falling, which is when it goes 20 s without losing another 1 dB.
- The ends of a train's event are its approach and fading, apart from an end in which another event is found.
- Another noise is mixed into an event if over a quarter of its energy comes before or after the part that's
  within 10 dB of its peak.

### Quietest peaks
- An event exactly at a type's quietest peak is allowed. Trains with no type count as one type.
- A type with under five peaks has a limit 12 dB under the median peak of all trains, or of the quietest
  type that has five peaks, whichever is lower.
- `{` and `}` move no limit if one would leave 0 to 200 dB. Once the limits have been moved, a change to the
  window doesn't work them out again. Unless `--min-peak` set them, a correction does, with the window at
  which they were first moved, and then moves them as far as the keys have in all, or as far as they can go.
- An event is "too quiet for a train" only if it's under the lowest limit. A missing train's details give
  its own.

### Pairing and comparing
- As many trains are paired as can be, and then with the least total time from their events.
- A train that's left over shares a neighbor's event if it could have that event, and was expected within
  30 s of it or of the neighbor. Otherwise it's missing, as it is if the meter was off. Its neighbors are the
  nearest paired trains on each side, so one that's itself left over doesn't count.
- Another train that's expected within 30 s, or exactly 30 s away, keeps a train out of the comparison
  whatever became of that other train, and whatever the window.
- A type's median length is that of all its trains that are now matched, compared or not. Of two middle
  lengths, it's the longer.

### The screen and the keys
- Lateness is measured to the event's peak. A missing train is marked where it's expected, even if it's
  cancelled.
- Each line under "All sound" is an Leq over all the readings, and says "none" if it holds nothing.
- The shift is given unless it's 0, beside the comparison's first heading and under the chart's other messages.
- A day that's shifted or delayed out of the years 0 to 9999 is shown as the nearest day inside them.
- Between two presses of `x`, even a key that does nothing counts as a key. A resize doesn't, nor does a
  terminal code that isn't read as a key.
- `d` starts with an empty field, and goes on asking after it refuses an answer.
- `g` drops a fraction of a second toward zero. While a train is picked up, the other keys still act on
  whatever is selected.
- Esc closes `d`'s question if that's open, or else puts down a train that's picked up, or else opens the chart.
- The exit code is 0 after `q`, 2 for a bad file or option or if `q` can't save, 1 with no terminal, and
  130 after Ctrl-C. Ctrl-C and signals try a failed save again too, and say if it fails, but keep their codes.

### The corrections file
- It has exactly the columns time, train, action and seconds, in that order, so a file that's empty or has
  only blank rows is refused. Blank rows, even above the header, spaces around a cell, and capitals in the
  header or an action are ignored.
- A struck-out row names no train, and any other row names one. Only a delay has seconds, and it has to
  have them. A delay of 0 does nothing.
- Times are read as the timetable's are, and are compared and saved to the nearest tenth of a second.
- If a row's time and a train's both have offsets, they fit when they're the same instant. Otherwise their
  dates and times have to agree as they're written. A row that would fit two trains fits nothing.
- A row is repeated if an earlier one has the same action for the same train or event, even if they fit
  nothing. Two such rows for a train have the same time only if both have offsets, or neither has.
- A train's new row has its time as the timetable gives it, with the same offset or none. If that would fit
  two trains, it has the time on the log's clock, with the offset of the log's first time, as a new
  struck-out row always does.
- A save changes only the rows for what has changed since the last one, and taking a correction back removes
  its row, however that was written. The other rows stay as they were written, even by another viewer or an
  editor, whose changes show when the file is next opened. Of two changes to one row, the later stands.
- A save fails if the file would now be refused, or if a new row's time would be written outside the years
  0 to 9999.
