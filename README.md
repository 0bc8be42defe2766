# Train Noise Strip Chart

A full-screen terminal viewer for a week of sound levels, logged ten times a second beside a railway.
It finds the events that rise above the background, pairs them in order with the timetable's trains,
and keeps other noises out of the trains' figures.

```
   90 dB ┤                        ▅█████▅  ·███▅
         │                       ▄███████▆▃█████▃
   80 dB ┤                     ·▅████████████████▄·
         └─────────────────────────┴12:34:00─────────────────────┴12:34:30──────
 shared ◆                     ━━━━━━━━━━━━━━━◆━━━━━━ EX 1234 + DS 1234
◆ EX 1234 (Express) shared, due Thu 7 Jan 12:34:00, 10 s late
  Peak 92.7 dB at 12:34:10.9  SEL 101.6 dB in 20.3 s  43 dB over background
  Not compared: the figures are for EX 1234 + DS 1234
```

## Running it

    stet build
    tmp/main --demo               # a made-up week
    tmp/main log.csv trains.csv   # your own; --help lists the options

A week loads in about half a second, and takes about 150 MB. The log has a time and a level in dB on
each line:

    time,level
    2027-01-04 06:30:12.5,61.3
    2027-01-04 06:30:12.6,61.9

The timetable says when each train should pass the meter. The column `type` is optional:

    time,train,type
    2027-01-04 06:30:00,EX 630,Express

Times may end in a UTC offset, such as `+01:00`. If the clocks change during the log, give one on every
time in both files.

| Key | What it does |
|-|-|
| ← →, ↑ ↓ | Move, and zoom from the whole record to single readings |
| `n` `p`, Enter, `0` | Select the next or previous mark, zoom to its passage, show everything |
| `1` `2` `3` `4` | Open the chart, the trains, the other noises, the comparison of types |
| `x` | Strike out an event as not a train, or put it back |
| `?`, `q` | List all the keys, quit |

The marks are ● matched, ◆ shared, ✗ missing and ? other noise. Leq is an energy mean, and SEL is an
event's total energy. Each type of train has its own quietest peak, by default 12 dB under its
median. The comparison page divides all the sound between the trains, their approach and fading, and
other noises and background. NOTES.md says how events are found and paired.

## What level and time can't show

The viewer goes by level and time alone. A noise that reaches a type's quietest peak can still be taken
for a train of that type, and has to be struck out with `x`. Until it is, an event that the train really
shared can be compared as a single train's. Nor can the viewer tell:

- that two trains which were due close together changed places. If they're due at the same time, it
  takes them in the order of the timetable's rows
- a train from a noise of over two minutes that's within 20 dB of it, or from a horn that's 20 dB
  louder. The train is then missing
- that the sounds on each side of a gap of over 2 s are one train. One of them becomes an other noise
- that a train's event also holds an untimetabled train, a train that's later than the window, or a
  noise that comes within 10 dB of its peak. A quieter one can add about 1.25 dB to the SEL unnoticed
- whether a train with no event of its own passed with its neighbor or didn't run. It's listed as shared
  if it was due close to the neighbor and the event is loud enough for its type, and otherwise as missing
- a quieter noise from a train's approach or fading, if it runs on from the train and either lasts under a
  minute or only falls away from it

## How each rule is checked

The rules are those in NOTES.md.

| Rule | Proved | Only tested |
|-|-|-|
| 1. Energy at every zoom | The count, total energy and peak of any stretch of time are exactly those of its readings, and so are an event's energy and peak. Each instant is in exactly one column. | Turning decibels into energy and back, and drawing the columns. |
| 2. One event at most | A train's outcome can hold only one event. | |
| 3. In order, and near | A later train never has an earlier event, and a train's event is within the window of its time. No one-to-one pairing that keeps the rules would leave fewer trains missing. | That the trains are as near to their times as can be (against a search of every pairing), and that they aren't listed as shared when each could have an event of its own. |
| 4. No two trains in a comparison | The passages that go into the comparison are exactly the clear, matched ones, once each, and no other train is listed in their events. Each type's count, top peak, mean length and energy means come from its own such passages alone, and those for all trains from all of them. An event is marked incomplete exactly when a reading is missing in it or next to it. | Telling that a second train was in an event, and showing the figures. |
| 5. Each train listed once | The analysis has each of the timetable's trains once, with one outcome, whatever keys are pressed. A matched train is the only one listed in its event, and a shared one isn't. Each train has one mark, of its outcome's kind, at its event or else at its time. The top line's counts are those of the outcomes, and add up to the timetable. | Choosing between shared and missing, and drawing the list, the marks and the top line. |
| 6. Other noises kept out | No train is given an event that's too short, too long, too quiet or struck out. The other noises are exactly the events with no train, and each is listed, marked and counted once. None of them overlaps a train's event or its ends. | Finding the background, where events start and end, that none is overlooked, and noticing a noise inside a train's event (with the limits above). |
| 7. Each type's own limit | No train is matched to, or shares, an event under its type's limit. The limits are the ones that were set, or else are 12 dB under the medians, as NOTES.md says. Moving the limits moves every type's by the same amount. | The option and the keys that set them, when a move is refused, and showing them. |
| 8. Three lines that add up | Events and their ends never overlap. The trains' line has exactly the readings in the events with a train, the second line has those in their ends, and the third has the rest. Their counts and energies add up to exactly the whole record's. | Finding an event's ends, and the page that asks for the lines and shows them. |

Reading the files is only tested, apart from a proof that a log's readings come out in order. Which key
does what is only tested. The whole analysis is tested on made-up days whose real passages are known,
including hard ones, with trains that are later than the window, and lorries and aircraft that are loud
enough for a regional. test/week.stet gives the built program a full week. It has not been tried on a
real meter's log. That no number overflows and no index is out of range is checked at run time.
