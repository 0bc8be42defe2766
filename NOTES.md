# Notes

## Rules that must always hold
1. Decibels are averaged as energy, at every zoom, and every reading on the screen counts once.
2. A train is never given more than one event.
3. Trains are paired in order, and never with an event that's far from their time.
4. An event with two trains in it is never used to compare single trains.
5. Every timetabled train is listed exactly once, as matched, shared or missing.
6. Other noises stay out of the trains' figures.
7. No train is given an event that's under its own type's quietest peak.
8. Every reading counts in exactly one of the three lines under "All sound", so that they add up to it
   as energy.
9. No train is compared if another was due within 30 s of it, or if its event is too long for its type.
10. No tenth of a second counts twice in any figure.
11. A saved correction is never lost, or put on another train or event. Opening the same files again
    gives the same outcomes and figures, at the same settings. With the same timetable, a correction stays
    on its train whatever the log's offset or the shift.
12. A cancelled train never has an event.
13. A shift never changes which events are found, their peaks, SELs or lengths, or "All sound". A shift
    of 0 changes nothing.
14. After the first reading, deleting rows whose levels are blank or 0 changes no figure of a log that opens.
15. In the train list, two presses of `x`, after any other key, leave every outcome and saved correction
    as it was.

Here and below, a train is due at its timetabled time plus its delay, and a cancelled train isn't due.

## Other rules
Files
- The log has exactly two columns. It may have a header, blank lines and lines that begin with `#`.
  Its first row is a header unless its first cell begins with a digit, after any byte-order mark, spaces
  or double quotes.
- A blank level or a missing row is a gap. It's left out of every mean, and never counts as silence.
  Here and below, a level that rounds to 0.00 is blank.
- A level is from 0 to 200 dB, and is rounded to a hundredth. Times are rounded to a tenth of a second,
  counting from the first reading, and afresh from each one that's 250 ms or more after the one before.
  A row with a blank level has no part in that, though its own time is checked like any other.
- Where rows fall in the same tenth, the loudest level is that tenth's one reading, and the others are
  dropped. A blank never replaces a level, and a tenth that no row falls in is a gap.
- The log is refused if it has no readings, or at a time that's no later than the row before, to the
  millisecond. Any digits after the milliseconds are ignored.
- It's also refused unless at least half of the steps from one reading to the next are from 80 to 120 ms,
  before any rounding or dropping. A row with a blank level isn't a reading. A single reading is accepted.
- Times may have a UTC offset, and are shown at the offset of the log's first time. If that has none,
  a time that has one is refused.
- A time with no offset is taken to be on the log's clock, even if that's UTC. Once the log's offset has
  changed, as when summer time ends, such a time is refused, in the log or anywhere in the timetable.
- The timetable's rows and columns may be in any order. Other columns are ignored, and may share a name.
  It's refused if it names time, train or type twice, whatever the capitals, or has the same train twice at
  the same time.
- The list is in order of timetabled time, and then of the rows. Trains that are due at the same time are
  taken to pass in the list's order.
- The exit code is 0 after `q`, 2 for a bad file or option or if `q` can't save, 1 with no terminal, and
  130 after Ctrl-C.

The shift
- `--shift` adds whole seconds, from -86400 to 86400, to every reading's time, in a log or the demo.
  That's after UTC offsets are read and times are rounded. Timetabled times and delays aren't shifted.
- Every page, the pairing, lateness and `g` go by the shifted times.
- Unless it's 0, the comparison page gives it beside its first heading, and the chart gives it under its
  other messages while nothing is selected.
- A day that's shifted or delayed out of the years 0 to 9999 is shown as the nearest day inside them.

Events
- The background is the median of the five minutes on each side. So a noise that lasts over about five
  minutes becomes background.
- An event peaks at least 10 dB above the background (`--rise`), and lasts while it's half that far
  above. A pause of up to 2 s doesn't end it.
- A sound that falls 10 dB and rises 10 dB again is two events.
- An event's ends are cut off 20 dB below its peak. An end that lasts a minute can hold another event,
  but only from where the sound stops falling, which is when it goes 20 s without losing another 1 dB.

Trains
- A train can be matched to an event, or share it, only if that lasts from 3 s to 2 min and reaches
  the quietest peak of the train's type. An event exactly at that limit is allowed.
- By default, a type that has five peaks has a limit 12 dB under its own median peak. Any other type's
  is 12 dB under the median peak of all trains, or of the quietest type that has five peaks, whichever
  is lower. Trains with no type count as one type.
- For those medians, a train's peak is that of the loudest event of a train's length in its window,
  even if that's struck out.
- `--min-peak` sets one limit for all types. `{` and `}` move every limit by 1 dB, or none if one would
  leave 0 to 200 dB. From then on, a change to the window doesn't work the limits out again.
- A correction does work the default limits out again, with the window at which they were first moved,
  and moves them as far as before, or as far as they can go.
- The foot of the screen shows the lowest limit, and an event is "too quiet for a train" only if it's
  under that one. A missing train's details give its own limit.
- A train has to be due within 90 s (`--window`) of its event's start or end. Its lateness is
  measured to the peak.
- As many trains are paired as can be, and then with the least total time from their events.
- A train that's left over shares a neighbor's event if it was due within 30 s of that event or that
  neighbor, and within the window. Otherwise it's missing, as it is if the meter was off. Its neighbors
  are the nearest paired trains on each side, so one that's itself left over doesn't count.
- A matched train isn't compared if a shared or missing train was due within the window of its event,
  if the event meets a gap or an end of the log, or if over a quarter of the event's energy comes
  before or after the part that's within 10 dB of its peak.
- Nor is it compared if any other train is due within 30 s of it, whatever became of that train and
  whatever the window. Exactly 30 s is within.
- Nor is it compared if its event lasts more than twice its type's median length. That's the median of
  the events of all the type's trains that are now matched, compared or not, and of two middle lengths
  it's the longer. A type with under five matched trains has no such limit, nor do trains with no type.
- Nor is it compared if it's left out by hand, which affects nothing else.
- A train's details give the first of those reasons that applies, in the order above.
- The trains' Leq takes in every matched or shared event, once. "Trains' approach and fading" takes in
  what was cut off their ends, once, and "Other noises and background" has the rest. Each is an Leq
  over all the readings, and says "none" if it holds nothing.
- An end in which another event is found isn't approach or fading. But if that event is a train's, its
  own ends are.

Corrections
- A train's delay, cancellation and leaving out are independent. A delay is whole seconds from -86400 to
  86400, and overrides no other rule. The list's times, and lateness, go by the timetabled time.
- A cancelled train is listed and counted as missing, and is marked at its time plus its delay.
- In the train list, any key between two presses of `x` makes the second a new strike-out, even a key that
  does nothing. A resize doesn't, nor does a terminal code that isn't read as a key.
- `d` starts with an empty field, and goes on asking after it refuses an answer.
- `g` drops a fraction of a second toward zero. While a train is picked up, Esc only puts it down, and
  the other keys still act on whatever is selected.

The corrections file
- It has exactly the columns time, train, action and seconds, in that order, so a file that's empty or has
  only blank rows is refused. Blank rows, even above the header, spaces around a cell, and capitals in the
  header or an action are ignored.
- A struck-out row names no train, and any other row names one. Only a delay has seconds, and it has to
  have them. A delay of 0 does nothing.
- The same action twice is refused even if it fits nothing. Two such rows for a train have the same time
  only if both have offsets, or neither has.
- A struck-out row has the time of the event's peak before any shift, so it fits that event at every shift.
  Whoever writes one by hand has to take the shift off the screen's time.
- A train whose own time would fit two trains is saved on the log's clock, with the log's offset.
- A train's time is compared and saved to the nearest tenth of a second. A new struck-out row's time has
  the offset of the log's first time, if that has one. Other rows keep their times as they were written.
- A save changes only the rows for what she has changed since the last one. What another viewer or an
  editor did to the other rows is kept, and shows when the file is next opened. If the file has gone, it's
  made again in full. If it would now be refused, the save fails.
- A save also fails if a new row's time would be written outside the years 0 to 9999.
- A failed save is tried again at the next change, and at the end. Ctrl-C and signals try it too, and
  say if it fails, but keep their own exit codes.
- The count of rows that fit nothing is on the chart whenever nothing is selected, unless it's 0.
- The window and the quietest peaks are never saved, and without `--corrections` nothing is.
