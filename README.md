# Train Noise Strip Chart

A full-screen terminal viewer for a week of sound levels, logged ten times a second beside a railway.
It finds the events that rise above the background, pairs them in order with the timetable's trains,
and keeps other noises out of the trains' figures.

```
   90 dB ┤                        ▅█████▅  ·███▅
         │                       ▄███████▆▃█████▃
   80 dB ┤                     ·▅████████████████▄·
         └─────────────────────────┴12:34:00─────────────────────┴12:34:30──────
 shared ◆                     ━━━━━━━━━━━━━━━◆━━━━━━ EX 1234 + DS 1234
◆ EX 1234 (Express) shared, due Thu 7 Jan 12:34:00, 10 s late
  Peak 92.7 dB at 12:34:10.9  SEL 101.6 dB in 20.3 s  43 dB over background
  Not compared: the figures are for EX 1234 + DS 1234
```

## Running it

    stet build
    tmp/main --demo               # a made-up week
    tmp/main log.csv trains.csv   # your own; --help lists the options

A week loads in about half a second, and takes about 150 MB. The log has a time and a level in dB on
each line:

    time,level
    2027-01-04 06:30:12.5,61.3
    2027-01-04 06:30:12.6,61.9

The timetable says when each train should pass the meter. The column `type` is optional:

    time,train,type
    2027-01-04 06:30:00,EX 630,Express

| Key | What it does |
|-|-|
| ← →, ↑ ↓ | Move, and zoom from the whole record to single readings |
| `n` `p`, Enter, `0` | Select the next or previous mark, zoom to its passage, show everything |
| `1` `2` `3` `4` | Open the chart, the trains, the other noises, the comparison of types |
| `x` | Strike out an event as not a train, or put it back |
| `?`, `q` | List all the keys, quit |

The marks are ● matched, ◆ shared, ✗ missing and ? other noise. Leq is an energy mean, and SEL is an
event's total energy. Each type of train has its own quietest peak, by default 12 dB under its
median. The comparison page divides all the sound between the trains, their approach and fading, and
other noises and background. NOTES.md says how events are found and paired.

## What level and time can't show

The viewer goes by level and time alone. A noise that reaches a type's quietest peak can still be taken
for a train of that type, and has to be struck out with `x`. Nor can it tell:

- that two trains which were due close together changed places
- that a train's event also holds an untimetabled train, a train that's later than the window, or a
  noise that comes within 10 dB of its peak. A quieter one is noticed once it adds about 1.25 dB to the SEL
- whether a train with no event of its own passed with its neighbor or didn't run. It's listed as shared
  if it was due close to the neighbor and the event is loud enough for its type, and otherwise as missing
- a quieter noise from a train's approach or fading, if it runs on from the train and lasts under a minute

## How each rule is checked

The rules are those in NOTES.md.

| Rule | Proved | Only tested |
|-|-|-|
| 1. Energy at every zoom | The count, total energy and peak of any stretch of time are exactly those of its readings. Each instant is in exactly one column. | Turning decibels into energy and back, and drawing the columns. |
| 2. One event at most | A train's outcome can hold only one event. | |
| 3. In order, and near | A later train never has an earlier event, and a train's event is within the window of its time. | That as many trains are paired as can be, as near to their times as can be (against a search of every pairing). |
| 4. No two trains in a comparison | The passages that go into the comparison are exactly the clear, matched ones, once each, and no other train is listed in their events. | Telling that a second train was in an event, and working out the means. |
| 5. Each train listed once | The analysis has each of the timetable's trains once, with one outcome. A matched train is the only one listed in its event, and a shared one isn't. | Choosing between shared and missing, and drawing the list. |
| 6. Other noises kept out | No train is given an event that's too short, too long, too quiet or struck out. The other noises are exactly the events with no train. | Finding the background, the events and the quietest peaks, and noticing a noise inside a train's event. |
| 7. Each type's own limit | No train is matched to, or shares, an event under the limit that's set for its type. Moving the limits moves every type's by the same amount. | Working the limits out from the medians, the option and the keys that set them, and showing them. |
| 8. Three lines that add up | The three lines' counts of readings and their energies add up to exactly the whole record's. | Finding an event's ends, which line each reading goes in, and showing the lines. |

Reading the files and the keys are only tested. The whole analysis is tested on made-up days whose
real passages are known, and test/week.stet gives the built program a full week. It has not been
tried on a real meter's log. That the readings are in order, that the trains' events and their ends
don't overlap, and that no number overflows, is checked at run time.
