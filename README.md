# Train Noise Strip Chart

A full-screen terminal viewer for a week of sound levels, logged ten times a second beside a railway.
It finds the events that rise above the background, pairs them in order with the timetable's trains,
and keeps other noises out of the trains' figures.

```
   90 dB ┤                        ▅█████▅  ·███▅
         │                       ▄███████▆▃█████▃
   80 dB ┤                     ·▅████████████████▄·
         └─────────────────────────┴12:34:00─────────────────────┴12:34:30──────
 shared ◆                     ━━━━━━━━━━━━━━━◆━━━━━━ EX 1234 + DS 1234
◆ EX 1234 (Express) shared, due Thu 7 Jan 12:34:00, 10 s late
  Peak 92.7 dB at 12:34:10.9  SEL 101.6 dB in 20.3 s  43 dB over background
  Not compared: the figures are for EX 1234 + DS 1234
```

## Running it

    stet build
    tmp/main --demo               # a made-up week
    tmp/main log.csv trains.csv   # your own; --help lists the options
    tmp/main log.csv trains.csv --corrections fixes.csv   # keeps your corrections
    tmp/main log.csv trains.csv --shift -120              # the meter's clock was two minutes fast

A week loads in about half a second, and takes about 150 MB. The log has a time and a level in dB on
each line:

    time,level
    2027-01-04 06:30:12.5,61.3
    2027-01-04 06:30:12.6,61.9

A level that's blank, or that rounds to 0.00, is a lost reading. It's a gap, and never counts as silence.

At least half of the steps from one reading to the next have to be from 80 to 120 ms, or the log is
refused. Times are rounded to a tenth of a second. Where several readings fall in one tenth, the loudest
is kept, and the others are dropped with no warning. A blank level never replaces one. Dropping
happens now and then if the readings come too fast for the clock that stamps them. If they come too
slowly, a tenth is now and then a gap, and a train that meets one isn't compared.

The tenths are counted from the first reading, and afresh from each one that comes 250 ms or more after the
reading before it. A skip of under 250 ms can still lose readings. If it leaves the meter half a tenth out
of step, and the times waver, up to half of them are dropped until the next longer gap. To mend that, delete
the two readings after the skip.

A meter that steadily logs every 80 or 120 ms opens too, but its figures are off:

- At 80 ms, a fifth of the readings are dropped, each the quieter of two. Peaks are right, and so is a
  steady sound's energy. The SEL and Leq of a sound that flutters come out high, by up to about 1 dB.
- At 120 ms, every sixth tenth is a gap, so trains are matched but none is compared. Every SEL is about
  0.8 dB low. Peaks and Leqs are right, though the Leqs are said to cover only five sixths of the time.

The timetable says when each train should pass the meter. The column `type` is optional:

    time,train,type
    2027-01-04 06:30:00,EX 630,Express

Times may end in a UTC offset, such as `+01:00`. If the clocks change during the log, give one on every
time in both files.

| Key | What it does |
|-|-|
| ← →, ↑ ↓ | Move, and zoom from the whole record to single readings |
| `n` `p`, Enter, `0` | Select the next or previous mark, zoom to its passage, show everything |
| `1` `2` `3` `4` | Open the chart, the trains, the other noises, the comparison of types |
| `x` | Strike out an event as not a train, or put it back |
| `d`, `g`, `c`, `e` | Correct the selected train (see below) |
| `?`, `q` | List all the keys, quit |

In the train list, `x` straight after an `x` that struck out an event puts that event back. Once any other
key has been pressed, put it back on the chart or in the list of other noises.

The marks are ● matched, ◆ shared, ✗ missing and ? other noise. Leq is an energy mean, and SEL is an
event's total energy. Each type of train has its own quietest peak, by default 12 dB under its
median. The comparison page divides all the sound between the trains, their approach and fading, and
other noises and background. NOTES.md says how events are found and paired.

## If the meter's clock is out

`--shift SECONDS` adds that many seconds to the time of every reading. A clock that was two minutes fast
needs `--shift -120`, and one that was 45 s slow needs `--shift 45`. It takes whole seconds from -86400
to 86400, and works with `--demo` too. It can't mend a clock that drifts, since every reading moves by
the same amount.

- Every page, the pairing, lateness and `g` go by the shifted times. The comparison page says "Log
  shifted by -120 s", and so does the chart while nothing is selected.
- The same events are found, with the same peaks, SELs and lengths, and "All sound" doesn't change.
- UTC offsets are read first, and the shift is added afterward. The log file is untouched.
- The timetable and the trains' delays aren't shifted. So settle the shift before you use `g`, and remove
  any delays that only made up for the clock.

## Correcting trains

These keys act on the selected train, on the chart or in the train list. The list flags a corrected
train with `*`, and its details give each of its corrections, which are independent.

| Key | What it does |
|-|-|
| `d` | Asks for its delay, in whole seconds from -86400 to 86400. Enter accepts, blank or 0 removes it, and Esc changes nothing. |
| `g` | Picks it up. Select any event, on the chart or in either list, and press `g` again to delay the train to that event's peak. Esc puts it down. With no event, or a delay out of range, it stays picked up. |
| `c` | Marks it cancelled, or takes that back. It's listed and counted as missing, and the others are paired and compared as if it weren't in the timetable. |
| `e` | Leaves it out of the comparison, or takes that back. Nothing else changes. |

A delayed train is expected at its timetabled time plus its delay. Its marks go by that, and so does
every rule about when a train is due, including the trains' order. The list's order and times, and
lateness, still go by the timetable. A delay overrides no rule, so even after `g` a train stays missing
if the event is too quiet for it, or is struck out.

### Keeping corrections

`--corrections FILE` reads the corrections and struck-out events at the start, and saves after every
change to them. The file is made at the first change. Without the option, nothing is written. The shift,
the window and the quietest peaks aren't saved. You can also prepare the file yourself, with its rows in
any order:

    time,train,action,seconds
    2027-01-04 06:10:00.0,,struck out,
    2027-01-04 06:20:00.0,E2,left out,
    2027-01-04 07:40:00.0,R5,cancelled,
    2027-01-04 07:50:00.0,E6,delay,240

A train goes by its timetabled time and name, and an event by the tenth of a second at which it peaks.
Times are read as the timetable's are. An event's time is the log's own, before any shift, so it stays
struck out whatever the shift. With `--shift -120`, an event that's shown at 06:08:00.0 is 06:10:00.0 here.

- A train's new row has its time as the timetable gives it, with the same offset or none. If that would
  fit another train too, it has the time on the log's clock.
- If a row's time and a train's both have offsets, they fit when they're the same instant. Otherwise their
  dates and times have to agree as written, whatever the log's clock.
- A row that fits no train or event, or would fit two trains, does nothing, and is kept. The opening screen
  counts them.
- Taking a correction back removes its row, however it was written.
- A wrong header, a bad row, or the same action twice for one train or event is refused, with its line
  and exit code 2.
- If a save fails, the old file stays whole, and the screen says "Not saved" until one succeeds. The next
  change tries again, and so does `q`, which exits with 2 if it fails.
- A save keeps what another viewer or an editor has done to the other rows, which shows when the file is
  next opened. If two viewers change the same row, the later one's stands.

## Doubtful passages

A matched train keeps its mark and its own figures, but isn't compared if its event may hold something
else. Its details say why. Two of the reasons are rules of thumb:

- Another train was due within 30 s, so they may have passed together or changed places.
- It lasts over twice the median length of its type's matched trains, as it may if an aircraft is in it.

Both rules also leave out some good passages, such as those of two trains that passed cleanly 25 s apart,
or a slow train's. These still get past them:

- trains that were due over 30 s apart, and changed places, or passed together with a lorry nearby for
  one of them to take. Striking the lorry out keeps their event out of the comparison
- a loud noise in an event that's no more than twice the usual length. An aircraft that stays 5 dB under a
  train, and doubles its length, adds at least 1.2 dB to its SEL. Striking the event out keeps it out
- a long event, if the train has no type, if under five of its type are matched, or if half of those are
  long too
- a noise that's taken for a train, or a train that passes with another when it's later than the window
  or isn't in the timetable (see below)

## Limits of the pairing

| Limit | What can go wrong | Remedy |
|-|-|-|
| A type whose trains mostly don't run takes its quietest peak from other noises. | Cars are matched and compared in place of the absent trains, with no warning, and the real ones may be left out as too long. A type of 88 dB can show as 60 dB. | Cancel the absent trains with `c`, or strike the cars out. |
| A type needs five peaks for a limit of its own, and a cancelled train has none. | After one of five 78 dB freights is cancelled, the limit comes from the 92 dB expresses, and the other four are missing. | `{` or `--min-peak`, which change every type's limit. |
| A train is only looked for within the window. | One that's later is missing, and counts as other noise. A wider window pairs more trains wrongly. | Give it its delay, with `d` or `g`. |
| A type's median peak comes from the loudest event of a train's length in each window, whoever made it. | If a 78 dB regional always follows a 92 dB express by a minute, its limit is 80 dB, and every one is missing. A very wide window does the same to any quieter type. | `{` or `--min-peak`, which change every type's limit. |
| Striking out never moves a limit. | A lone train of 84 dB near a noise of 99 dB stays too quiet after the noise is struck out. | The same. |
| No train is looked for inside an event that's too long or too short. | A train is missing, and counts as other noise, if it passes during a noise of over two minutes that's within 20 dB of it, or under a short horn that's over 20 dB louder. | None. |
| A louder type has no first call on an event. | An express is due just before a regional, and a lorry passes just ahead of both. If the regional takes the lorry, the express can't have the later event without breaking the order, so it's missing. | Strike the lorry out. |
| A timetable with no offsets is on the log's clock, even if that's UTC. | With a log in UTC and a timetable in local time, every train is out by the difference, and may take another's passage. | Give offsets in both files, write the timetable on the log's clock, or add the difference with `--shift`. |

## Other limits

| Limit | What can go wrong | Remedy |
|-|-|-|
| The log's rate is judged by its steps, not its time. | A log that's mostly at one reading a second can open. Trains in that part aren't compared, but their SELs are listed 10 dB low, and the Leqs count that part too little. | Cut the slow part out of the log. |
| The background needs the quiet between trains. | A log that's only kept around each train has no events, and every train is missing. | Log all the time. |
| A dip of 10 dB splits an event. | Half of a train is compared, about 3 dB low. | Leave it out with `e`. |
| A pause of up to 2 s doesn't end an event. | A bird that chirps every 2 s can make a train part of a long noise, so that it's missing, or can lengthen one that's compared. | Leave a lengthened train out with `e`. |
| A hum that's too quiet to be an event can be a train's fading. | It counts there however long it lasts, so "Other noises and background" is low. | None. |
| Times are shown at the log's first offset. | After the clocks change, they're an hour from the timetable's, and no page says so. | None. |
| A deleted corrections file is made again from one viewer's rows. | What another viewer had saved can be lost. | Don't delete it while a viewer has it open. |
| A wide window needs memory. | `--window 86400` took 2.5 GB on a week with 54,000 noises of a train's length. | Keep the window narrow, and give late trains their delays. |

## What level and time can't show

The viewer goes by level and time alone. A noise that reaches a type's quietest peak can still be taken
for a train of that type, and has to be struck out with `x`. Nor can the viewer tell:

- that two trains which were due close together changed places. If they're due at the same time, it
  takes them in the order of the timetable's rows
- that the sounds on each side of a gap of over 2 s are one train. One of them becomes an other noise
- that a train's event also holds an untimetabled train, a train that's later than the window, or a
  noise that comes within 10 dB of its peak. A quieter one can add about 1.25 dB to the SEL unnoticed
- whether a train with no event of its own passed with its neighbor or didn't run. It's listed as shared
  if it was due close to the neighbor and the event is loud enough for its type, and otherwise as missing
- a quieter noise from a train's approach or fading, if it runs on from the train and either lasts under a
  minute or only falls away from it

## How each rule is checked

The rules are those in NOTES.md, where a train is due at its timetabled time plus its delay, and a
cancelled one isn't due.

The proofs cover the analysis. These jobs around it are only tested, and a slip in one could still put a
wrong answer on the screen:

- reading the files and the options, and which key does what
- finding the background, where each event and its approach and fading start and end, and that no event
  is overlooked
- turning decibels into energy and back
- drawing the chart, the marks, the lists and the figures

| Rule | Proved | Only tested |
|-|-|-|
| 1. Energy at every zoom | The total energy and the peak of any stretch of time, or of any event, are exactly those of its readings. Each instant is in exactly one column of the chart. No reading of 0.00 dB is taken from a log. | |
| 2. One event at most | A train can't be given more than one event. | |
| 3. In order, and near | A train that's due later never has an earlier event, and a train's event is within the window of when it's due. No one-to-one pairing that keeps the rules would leave fewer trains missing. | That the trains are as near to their times as can be, and that they aren't listed as shared when each could have an event of its own. |
| 4. No two trains in a comparison | No other train is listed in a compared train's event. Every matched train is compared, once, unless one of the reasons in NOTES.md applies, such as a missing reading. Each type's figures come from its own compared trains alone, and those for all trains from all of them. | Noticing that a second train really was in an event. "Doubtful passages" says when that fails. |
| 5. Each train listed once | Whatever keys are pressed, each train is matched, shared or missing, just once. A matched train is the only one listed in its event, and a shared one isn't. Each train has one mark of the right kind, at its event or else when it's due. The top line's counts of trains are right, and add up to the timetable. | Choosing between shared and missing. |
| 6. Other noises kept out | No train is given an event that's too short, too long, too quiet or struck out. The other noises are exactly the events with no train, and each is listed, marked and counted once. None of them overlaps a train's event, approach or fading. | Noticing a noise inside a train's event. "What level and time can't show" says when a noise still counts as a train. |
| 7. Each type's own limit | No train is matched to, or shares, an event under its type's quietest peak. Those limits are the ones that were set, or else are 12 dB under the medians, as NOTES.md says. Moving them moves every type's by the same amount. | When a move is refused, and that moved limits are worked out again after a correction. |
| 8. Three lines that add up | Under "All sound", the trains' line has exactly the readings in the events with a train, the second line has those in their approach and fading, and the third has the rest. Their energies add up to exactly the whole record's. | |
| 9. No doubtful passages | No compared train had another due within 30 s, or lasts over twice its type's median length, where the type has one. Those medians are always of the trains that are now matched. The two rules leave out no other train. | Which reason is given where several apply. |
| 10. No tenth counts twice | The readings that are kept are in order, with one at most in each tenth of a second. | Which tenth a row falls in, which readings are kept or dropped, and which logs are refused. |
| 11. No correction lost or moved | Turning the corrections and struck-out events into rows, and back again, loses, adds and moves none of them. That holds even at another shift, but only for the same log, timetable and `--rise`. The time that's chosen for a train's row fits that train alone, and any such time still does with the same timetable and another log. Changing some rows leaves the others alone. | Working out which rows to change, and writing and reading the file and its times. That saving and opening allow for the shift. Failed saves, several viewers at once, and that the figures are the same on reopening. That a timetable with the same train twice at one time is refused, which the proof relies on. |
| 12. No event for a cancelled train | A cancelled train is always missing. | That the other trains' answers are those of a timetable without it. |
| 13. The same events at any shift | Every reading and event moves by exactly the shift, and none comes or goes. Each event keeps its peak, SEL and length, and "All sound" is the same. A shift of 0 leaves them all as they were. | That the shift is the one that `--shift` asks for, and that the timetable and the delays stay where they are. |
| 14. Blank rows change no figure | | All of it, on drawn logs. |
| 15. A second `x` undoes the first | | All of it, on drawn keys. |

Rule 11 can fail if the timetable, the readings or `--rise` change. If the timetable's offsets are added or
changed afterward, a row with an offset can still move to another train of the same name, with no warning.
So change the rows' times along with the timetable's. At another `--rise`, a struck-out event can become
part of a louder one, which isn't struck out. Its row is kept, and the opening screen counts it.

Two things are checked as the program runs, and not proved: that the text of each save reads back as the
same rows, and that no number overflows and no index is out of range.

The whole analysis is tested on made-up days whose real passages are known. They include hard ones, with
trains that are later than the window, and lorries and aircraft that are loud enough for a regional.
test/week.stet gives the built program a full week. It has not been tried on a real meter's log.
