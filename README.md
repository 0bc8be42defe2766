# Train Noise Strip Chart

This is a full-screen terminal viewer for a week of sound levels, logged ten times a second beside a
railway. It finds the events that rise above the background, and pairs them in order with the timetable's
trains. You can then read each passage's peak and total sound energy, and compare the types of train, with
other noises kept out of their figures.

## Reading a record

### A first example

Build the program, and open its made-up week. These screens are from a terminal of 80 columns by 24 rows.

    stet build
    tmp/main --demo

It opens on a chart of the whole week. Press Home to go to the start, `t` to select the first matched train,
and Enter to zoom to its passage.

```
 1 Chart  2 Trains  3 Noises  4 Compare  ? Help         ● 848  ◆ 88  ✗ 16  ? 122
         │                                 ·▁▁▁▁
   90 dB ┤                               ·▄█████▆▁
         │                              ▃▇████████▄·
   80 dB ┤                           ·▃▆████████████▅▂
         │                        ▁▃▆█████████████████▇▄▂·
   70 dB ┤                    ▁▃▅▇████████████████████████▆▄▂·
   60 dB ┤               ·▂▄▅▇████████████████████████████████▆▄▃▁·
         │         ·▁▂▄▅▇██████████████████████████████████████████▆▅▃▂
   50 dB ┤    ▁▂▃▅▇█████████████████████████████████████████████████████▇▆▄▃▁·
         │▅▆▇█████████████████████████████████████████████████████████████████▇▆
   40 dB ┤██████████████████████████████████████████████████████████████████████
         │██████████████████████████████████████████████████████████████████████
   30 dB ┤██████████████████████████████████████████████████████████████████████
         └──┴06:04:10───────────┴06:04:20───────────┴06:04:30───────────┴───────
matched ●                          ━━━━━━━━━━●━━━━━━━━━━━ EX 0604
 shared ◆
missing ✗
  noise ?
Mon 4 Jan 06:04:26.5 +0.5 s  Leq 91.4 dB  max 91.7  background 40.2
● EX 0604 (Express) matched, due Mon 4 Jan 06:04:00, 26 s late
  Peak 91.7 dB at 06:04:26.5  SEL 96.7 dB in 10.7 s  52 dB over background
  Against the mean of 350 trains of its type: peak +0.3 dB, SEL +0.3 dB
←→ move  ↑↓ zoom  n/p next  Enter passage  0 whole  q quit       ±90 s  ≥71.4 dB
```

This express peaked at 91.7 dB, and its SEL was 96.7 dB. An SEL is an event's total energy, given as the
level that would hold it in one second. Each bar is the Leq of its column, which is the energy mean.

The four rows under the chart hold the marks, and the top line counts them. A matched train has an event to
itself, a shared train's event holds another train too, and a missing train has none. A noise is an event
that has no train.

Now press `4` to compare the types. This page also divides all the sound between the trains and the rest.

```
 1 Chart  2 Trains  3 Noises  4 Compare  ? Help         ● 848  ◆ 88  ✗ 16  ? 122
Leq over 7 days of readings
  All sound                     69.0 dB
  Trains, matched or shared     69.0 dB
  Trains' approach and fading   47.8 dB
  Other noises and background   46.9 dB
────────────────────────────────────────────────────────────────────────────────
Trains that were heard alone and clearly (means are energy means)
Type                   Trains  Compared  Mean peak  Top peak  Mean SEL   Length
All trains                952       700    90.3 dB   94.9 dB   96.3 dB   11.6 s
Double set                238       115    92.7 dB   94.9 dB  100.3 dB     14 s
Express                   476       350    91.4 dB   94.7 dB   96.4 dB   10.4 s
Regional                  238       235    83.5 dB   86.2 dB   90.0 dB   12.3 s
```

| Key | What it does |
|-|-|
| ← → | These move along the chart. |
| ↑ ↓ `0` | These zoom in, zoom out and show the whole record. |
| `n` `p` | These select the next and the previous mark. |
| `t` `s` `m` `o` | These select the next matched, shared or missing train, or the next other noise. |
| Enter | This zooms to the selected passage. |
| `1` `2` `3` `4` | These open the chart, the train list, the list of other noises and the comparison. |
| `?` `q` | These list all the keys, and quit. |

### Your own files

The log has a time and a level in dB on each line, such as `2027-01-04 06:30:12.5,61.3`. The timetable says
when each train is due at the meter, and its column `type` is optional. These commands make a minute's log
and a timetable, and open them. Press Enter to see the train, which has a peak of 85.0 dB and an SEL of 95.0 dB.

    awk 'BEGIN { for (i = 0; i < 600; i++)
      printf "2027-01-04 06:30:%04.1f,%d\n", i / 10, (i >= 200 && i < 300 ? 85 : 40) }' > tmp/log.csv
    printf 'time,train,type\n2027-01-04 06:30:00,EX 630,Express\n' > tmp/trains.csv
    tmp/main tmp/log.csv tmp/trains.csv

A level that's blank, or that rounds to 0.00, is a lost reading. Like a missing row, it's a gap, and never
counts as silence. Times may end in a UTC offset, such as `+01:00`. If the clocks change during the log,
every time in every file needs one. A week loads in about half a second, and takes about 150 MB.

### Which events are trains

An event has to peak 10 dB above the background, which `--rise` changes. A train can have an event only if
all of these are true:

- The event lasts from 3 s to 2 min.
- The train is expected within 90 s of the event's start or end. That's the *window*, which `[`, `]` and
  `--window` change. A train is *expected* at its timetabled time, plus any delay that you give it.
- The event reaches the *quietest peak* of the train's type, which is 12 dB under that type's median peak.
  The keys `{` and `}` move every type's by 1 dB, and `--min-peak` sets one for all types.

The foot of the screen shows the window and the lowest of the quietest peaks.

### Which trains are compared

Only matched trains are compared. One that's in doubt keeps its mark and its own figures, but is left out,
and its details give the first of these reasons that applies:

1. A shared or missing train was expected within the window of its event, and may be in it.
2. Its event meets a gap, or an end of the log.
3. Another noise is mixed into its event.
4. Another train was expected within 30 s of it, so they may have passed together or changed places.
5. It lasts over twice the median length of its type's matched trains, as it may if an aircraft is in it.
6. You have left it out by hand.

## Making corrections

These keys act on what's selected, on the chart or in a list. The train list flags a corrected train with
`*`, and its details give each of its corrections, which are independent.

| Key | What it does |
|-|-|
| `x` | This strikes out an event as not a train, or puts it back. In the train list, only the very next key can put it back. After that, do it on the chart or in the list of other noises. |
| `d` | This asks for the train's delay, in whole seconds from -86400 to 86400. Enter accepts it, a blank or 0 removes it, and Esc changes nothing. |
| `g` | This picks the train up. Select any event, and press `g` again to delay the train to that event's peak. With no event, or a delay that's out of range, it stays picked up. Esc puts it down. |
| `c` | This cancels the train, or takes that back. It's listed and counted as missing, and the others are paired and compared as if it weren't in the timetable. |
| `e` | This leaves the train out of the comparison, or takes that back. Nothing else changes. |

The marks and the pairing, including the trains' order, go by when a train is expected. The list's order and
times, and lateness, go by the timetable. A delay overrides no other rule, so even after `g` a train stays
missing if the event is too quiet for it, or is struck out.

### Keeping them

With `--corrections FILE`, the viewer reads the corrections and struck-out events at the start, and saves
after every change to them. It makes the file at the first change. Without the option it writes nothing, and
it never saves the shift, the window or the quietest peaks. You can also write the file yourself, with its
rows in any order:

    time,train,action,seconds
    2027-01-04 06:10:00.0,,struck out,
    2027-01-04 06:20:00.0,E2,left out,
    2027-01-04 07:40:00.0,R5,cancelled,
    2027-01-04 07:50:00.0,E6,delay,240

A train goes by its timetabled time and its name. An event goes by the tenth of a second at which it peaks
in the log, before any shift, so it stays struck out whatever the shift.

A row that fits no train or event does nothing and is kept, and the chart counts such rows while nothing is
selected. A bad or repeated row is refused, with its line. If a save fails, the old file stays whole, and the
screen says "Not saved" until one succeeds. The next change tries again, and so does `q`.

### If the meter's clock is out

`--shift SECONDS` adds whole seconds, from -86400 to 86400, to the time of every reading in a log or the
demo. A clock that was two minutes fast needs `--shift -120`. An event at 06:10:00.0 in the log and in the
corrections file is then shown at 06:08:00.0.

Every page, the pairing, lateness and `g` go by the shifted times. The comparison page says "Log shifted by
-120 s", and so does the chart while nothing is selected. The timetable and the trains' delays aren't
shifted, so settle the shift before you use `g`, and remove any delays that only made up for the clock.

## Limits

### The log and its times

| What can go wrong | Remedy |
|-|-|
| A log is refused unless at least half of the steps between its readings are from 80 to 120 ms. | Log every 100 ms. |
| If several readings fall in one tenth of a second, only the loudest is kept, with no warning. A meter that logs every 80 ms loses a fifth of them, and the SEL and Leq of a sound that flutters are up to about 1 dB high. | Log every 100 ms. |
| If the readings come too slowly, some tenths are gaps. A meter that logs every 120 ms has no train compared, and its SELs are about 0.8 dB low, though its peaks and Leqs are right. | Log every 100 ms. |
| A log that's mostly at one reading a second can open. The trains in that part aren't compared, their SELs are listed 10 dB low, and the Leqs count that part too little. | Cut the slow part out. |
| A skip of under 250 ms can leave the meter half a tenth out of step. If its times waver, up to half of the readings are then dropped until the next longer gap. | Delete the two readings after the skip. |
| A log that's only kept around each train has no background to rise above, so every train is missing. | Log all the time. |
| A timetable with no offsets is taken to be on the log's clock. If it's in local time and the log is in UTC, every train is out by the difference, and may take another's passage. | Give offsets in both files, write the timetable on the log's clock, or add the difference with `--shift`. |
| Times are shown at the log's first offset. After the clocks change, they're an hour from the timetable's, and no page says so. | There is none. |
| A shift can't mend a clock that drifts, since it moves every reading by the same amount. | There is none. |

### Telling sounds apart

The viewer goes by level and time alone.

| What can go wrong | Remedy |
|-|-|
| A noise that reaches a type's quietest peak can be taken for a train of that type. | Strike it out. |
| A compared event may also hold a noise, an untimetabled train, or a train that's later than the window. A noise that stays over 10 dB under the peak can add about 1.25 dB to the SEL unnoticed, and a louder one can add more. | Leave the train out with `e`, or give the late one its delay. |
| A long event is still compared if its train has no type, if under five of its type are matched, or if half of those are long too. | Leave the train out with `e`. |
| Some good passages aren't compared, such as a slow train's, or those of two trains that passed cleanly 25 s apart. | Read their figures in the train list. |
| A dip of 10 dB splits a passage into two events, and half of it is compared, about 3 dB low. | Leave the train out with `e`. |
| A gap of over 2 s splits a passage too, and one part becomes an other noise. | There is none. |
| A bird that chirps every 2 s can lengthen a train's event, or make it part of a long noise, so that the train is missing. | Leave a lengthened train out with `e`. |
| A train is missing, and counts as other noise, if it passes during a noise of over two minutes that's within 20 dB of it, or under a short horn that's over 20 dB louder. | There is none. |
| A quieter noise that runs on from a train counts as its approach or fading if it lasts under a minute, only falls away, or is too quiet to be an event. "Other noises and background" is then low. | There is none. |

### Pairing trains with events

| What can go wrong | Remedy |
|-|-|
| A train that's later than the window is missing, and counts as other noise. A wider window pairs more trains wrongly, and needs memory: `--window 86400` took 2.5 GB on a week with 54,000 noises of a train's length. | Give the train its delay, with `d` or `g`. |
| Two trains that changed places get each other's events. If they were expected over 30 s apart, they're compared that way too. | Give them their delays. |
| If two trains that were expected over 30 s apart pass together, one may take a nearby lorry, and both are compared. | Strike the lorry out. |
| A train with no event of its own may have passed with its neighbor, or may not have run. It's listed as shared if it was expected close to the neighbor and the event is loud enough, and otherwise as missing. | Cancel it, or give it its delay. |
| If an express is expected just before a regional, and a lorry passes just ahead of both, the regional may take the lorry. The express can't then have the later event without breaking the order, so it's missing. | Strike the lorry out. |
| A type whose trains mostly don't run takes its quietest peak from other noises. Cars are then compared in their place, and the real trains may be left out as too long, so a type of 88 dB can show as 60 dB. | Cancel the absent trains, or strike the cars out. |
| A type needs five peaks for a quietest peak of its own, and a cancelled train has none. Cancelling one of five 78 dB freights among 92 dB expresses leaves the other four missing. | Use `{` or `--min-peak`. |
| A type's median comes from the loudest event of a train's length in each window, even if that's another train's or is struck out. A 78 dB regional that always follows a 92 dB express by a minute is missing, and so is a lone 84 dB train near a 99 dB noise. | Use `{` or `--min-peak`. |

### Saved corrections

| What can go wrong | Remedy |
|-|-|
| If the timetable or the readings change, a row may no longer fit. If the timetable's offsets are added or changed, a row with an offset can move to another train of the same name, with no warning. | Change the rows' times along with the files'. |
| At another `--rise`, a struck-out event can become part of a louder one, so that its row fits nothing. | Keep the same `--rise`, or strike out the new event. |
| A file that's deleted is made again from one viewer's rows, so what another viewer had saved can be lost. | Don't delete it while a viewer has it open. |

## What is proved, and what is only tested

`stet prove` proves the rules below for every input, and `stet test --scripts` runs the tests. Some jobs around
those rules are only tested, so a slip in one could still put a wrong answer on the screen. They are reading
the files, options and keys, finding the background and the events and their ends, turning decibels into energy
and back, and drawing the pages.

- **Energy.** No tenth of a second has two readings, and none is 0.00 dB. The energy and the peak of any
  stretch of time, or of any event, are exactly those of its readings. Each instant is in exactly one column
  of the chart, and each reading is in the right one of the three lines under "All sound", which add up to
  it. Choosing which readings to keep is only tested, and so is the rule that blank rows change no figure.
- **The train list.** Each train is matched, shared or missing, has one event at most, and is marked and
  counted once. A matched train is the only one listed in its event, a shared one isn't, and a cancelled one
  is missing. The choice between shared and missing is only tested, and so is the rule that the others are
  treated as if a cancelled train weren't timetabled.
- **Pairing.** A train that's expected later never has an earlier event. No train has an event that's outside
  the window, too short, too long, struck out or under its type's quietest peak. No one-to-one pairing that
  keeps these rules would leave fewer trains missing. It's only tested that the trains are as near to their
  times as can be, and aren't listed as shared when each could have an event of its own.
- **Quietest peaks.** Until you set or move them, they're 12 dB under the medians, or 0 dB if that's higher.
  Moving them moves every type's alike. Refusing a move, and working moved ones out again after a
  correction, are only tested.
- **Other noises.** These are exactly the events with no train. Each is listed, marked and counted once, and
  none overlaps a train's event, approach or fading.
- **The comparison.** A matched train is compared, once, exactly when none of the six reasons above applies,
  and no other train is. Each type's figures come from its own compared trains alone. Noticing that a noise
  or a second train really was in an event is only tested, and so is which reason is given.
- **Saving.** Turning the corrections and struck-out events into rows and back loses, adds and moves none of
  them, at any shift, if the log, the timetable and `--rise` are the same. The time that's chosen for a new
  row fits its own train or event alone, and a train's still does with another log. Changing some rows leaves
  the others alone. The rest is only tested: choosing the rows to change, passing on the shift, the file's
  text, failed saves, several viewers at once, and refusing a timetable that has the same train twice at one
  time, which the proofs rely on.
- **The shift.** Every reading and event moves by exactly the shift, and none comes or goes. Each event keeps
  its peak, SEL and length, and "All sound" is the same. It's only tested that the timetable and the delays
  stay where they are.

Two things aren't proved, but are checked as the program runs: that the text of each save reads back as the
same rows, and that no number overflows and no index is out of range.

The whole analysis is tested on made-up days whose real passages are known. They include hard ones, with
trains that are later than the window, and lorries and aircraft that are loud enough for a regional. Scripts
give the built program a full week, and check the two screens above. It has not been tried on a real meter's
log.
