# Reviews

## 2027-01-08, at a6af282

Everything here was seen in the built program, on a terminal. Dates are 2027-01-04, and the background is
40 dB. "The ten trains" are E1 to E5 (Express, 92 dB) and R1 to R5 (Regional, 83 dB), due every ten
minutes from 06:10 to 07:40, and each heard for 10 s from its due time.

### What was tried
- `--shift` at its limits and at the window's edges, with `g` and with strike-outs. At four shifts, a noisy
  log of 40 passages drew the same screens as one whose times were rewritten, apart from the message.
- Files that were cut short, doubled or piped, or had byte-order marks, CR LF or odd train names.
- A corrections file that was behind a link, was an input, or was emptied, moved or spoiled while in use.
  Two viewers at different shifts. Signals and a closed terminal after a failed save.
- Over 13,000 random keys on screens from 1 by 1 to 200 by 60, with years 0 and 9999, one reading and no
  trains. Nothing panicked, and reopening gave the same comparison page.
- The demo week with extreme options, which took at most 0.7 s and 380 MB.
- The gaps that README.md and NOTES.md name (see below).

### Bugs, worst first

**1. A saved correction moves to another train, with no warning, when a file's UTC offset changes.**
- Input: the timetable has RE1 at 07:10, 08:10 and 09:10, with no offsets. The log's times end in `+00:00`,
  and it has 83 dB for 10 s at 06:10, 07:10 and 08:10. Open them with `--shift 3600 --corrections c.csv`,
  as README.md advises, and press `2`, `c`, `q` to cancel the 07:10. Then open the same timetable and c.csv
  with no shift, and with the same readings written in local time, from `07:00:00.0+01:00`.
- Right: the 07:10 is still cancelled, or at least the row is reported as fitting nothing. Rule 11 says
  that a correction is never put on another train, and the timetable hasn't changed.
- Seen: the 08:10 is cancelled, the 07:10 is matched and compared, and there's no message. The saved row is
  `2027-01-04 07:10:00.0+00:00,RE1,cancelled,`. The cancellation also moves to the second train if she keeps
  the first log, and swaps the shift for README.md's other remedy, `+01:00` on the timetable's times.

**2. After a gap of blank levels, a good log can lose a quarter of its readings, and no train is compared.**
- Input: the ten trains, and a log with a row every 100 ms from 06:00:00.000. The levels from 06:01:00.000
  to 06:01:04.900 are blank. The readings start again at 06:01:05.050, and go on every 100 ms until 08:00,
  each stamped up to 2 ms early or late at random.
- Right: 2 h of readings, 10 trains compared, and SEL 102.0 dB for E1. NOTES.md says that a blank level or
  a missing row is a gap, and that times are rounded afresh after each gap of over a second. The program
  does give those figures if the 50 blank rows are deleted.
- Seen: "Leq over 1.5 h of readings", 0 trains compared ("readings are missing"), and SEL 100.6 dB for E1.
  If every second time is 1 ms early instead (05.050, 05.149, 05.250, …), it's 1 h and 99.0 dB.

**3. Some files that NOTES.md allows are refused.** This is minor, since each refusal gives the line. All
three should open, and all three exit with 2.

| Input | NOTES.md says | Seen, for line 1 |
|-|-|-|
| A log headed `Time (UTC+1),LAeq` or `time_iso8601,level` | It may have a header. | "expected a time and a level" |
| A timetable with the columns `time,train,type,note,note` | Other columns are ignored. | "two columns have the same name" |
| A corrections file with `,,,` or a line of spaces above its header | Blank rows are ignored. | "the first line has to be time,train,action,seconds" |

### Gaps for the owner to decide

These follow the rules as they're written, but could hurt a user. README.md doesn't spell out these ones:
- **A short skip does what bug 2 does.** With one step of 350 ms in place of the blanks, and every second
  time 1 ms early after it, half of the readings are dropped and no train is compared.
- **A log that's mostly at one reading a second can open.** With 12 min at 100 ms and then 108 min at 1 s,
  the later trains aren't compared, but the list gives their SELs 10 dB low. "All sound" is 72.3 dB, not 70.9.
- **A train with a 10 dB dip is two events, and half of it is compared.** For 4 s at 92 dB, 6 s at 82 and
  4 s at 92, the SEL that's compared is 98.1 dB, where the whole passage has 101.3.
- **A hum beside a train counts as its fading, even if it lasts over a minute.** 230 s of 49 dB after each
  of the ten trains puts 43.1 dB in that line, and leaves 38.7 dB in "Other noises and background".
- **A deleted corrections file can come back incomplete.** A and B have it open, A cancels a train, the file
  is deleted, and B saves. A's next save and its `q` succeed, but its cancellation is no longer in the file.

README.md or NOTES.md names these. In the first five, a wrong figure is compared with no warning:
- A horn of 107 dB for 1 s in one of six expresses raises their mean peak from 92.0 to 99.9 dB.
- An express that's 200 s late and passes with a regional is compared as that regional. The six regionals'
  mean SEL goes from 93.0 to 96.7 dB.
- An express and a regional that are due 40 s apart and change places are each compared as the other.
- If those two pass together and a lorry follows, their event and the lorry are both compared, though
  SPEC.md says that an event with two trains is left out.
- A 72 dB lorry that's on time is compared as a regional whose own 83 dB passage is 40 s late. An aircraft
  that doubles a regional's length at 78 dB adds 1.2 dB to its SEL.
- A log in UTC with an hourly timetable in local time gives each train the next one's passage, "on time".
- A train is missing inside 3 min of noise that's 19 dB quieter, or under a 1 s horn that's 21 dB louder.
- So is every 78 dB regional that follows an express by a minute, a lone 84 dB train beside a struck-out
  99 dB noise, and an express whose neighbor takes a lorry.
- A 3 s gap makes the rest of a train an other noise, and 50 s of 70 dB after an express counts as fading.
- A delay that was saved before `--shift` was used counts on top of it, and its train goes missing.
- Under a shift, a struck-out row that's written by hand with the screen's time does nothing. The opening
  screen counts it. This is the open question in NOTES.md.

## 2027-01-08, at 176ddfc

A second look, where the review above didn't go. The code is the same, so its three bugs are still open.
Everything here was seen in the built program, on a terminal, with the same date, background and ten trains.

### What was tried
- The cursor's Leq, maximum and gap warning after each of 4,200 random moves and zooms, with resizes, on 12
  noisy logs with gaps. All agreed with sums worked out separately from the files.
- 1,000 random crowded timetables against an exhaustive search. The pairing always had the most trains and
  the least total time. The choice between shared and missing showed the bug below.
- Pasted, typed-ahead and odd answers to `d`, Ctrl-C and Ctrl-Z in its prompt, and keys pressed twice.
- Four viewers correcting one file at once, 60 kills during bursts of saves, and a write that failed part-way.
  No saved row was lost.
- Odd levels and blank rows, terminal codes in names, and corrections in a log where the clocks change.
- A 30-day log (2.3 s to open), a week with 69,000 noises (1 s), and a year's timetable of 175,000 trains
  (3 s, and 2 to 3 s for each correction).

### Bugs

**1. A train that's due just after a shared train is listed as missing, where NOTES.md has it shared.** This
is minor, since only its mark and the counts change.
- Input: 92 dB for 10 s from 06:10:00, and the Expresses A, B and C, due at 06:10:05, 06:10:38 and 06:10:43.
- Right: all three are shared. NOTES.md says that a left-over train shares a neighbor's event if it was due
  within 30 s of that neighbor, and within the window. C is due 5 s after B, and 33 s after B's event ends.
  If a neighbor that's itself left over isn't meant to count, NOTES.md and README.md should say so.
- Seen: A and B are shared, and C is missing, with "No event within 90 s was left for this train". If A is
  cancelled, C does share the event with B.

### Gaps for the owner to decide

These follow the rules as they're written, but could hurt a user. The worst is first.
- **If most of a type's trains don't run, cars can replace it in the comparison.** To the ten trains, add
  five of type Freight, due every ten minutes from 06:15. Two run, at 88 dB for 20 s. A 60 dB car is heard
  for 5 s, 40 s after each of the other three is due. The type's limit falls to 48 dB, so the cars are
  matched, and the two real trains are then left out as too long. Freight's mean peak is 60.0 dB, not 88.0,
  and its mean SEL 67.0 dB, not 101.0, with no warning. Striking out the cars mends it. README.md only
  warns of a limit that comes out too high.
- **Cancelling one train can make the rest of its type missing.** With ten expresses at 92 dB and five
  freights at 78 dB for 20 s, all 15 are compared. After `c` on one freight, the other four are missing,
  since four peaks give no limit of their own. "Other noises and background" goes from 39.9 to 59.5 dB.
- **A meter that writes 0 for a lost reading gives low figures, which are compared.** With 0.00 from
  06:10:02.0 to 06:10:06.9, E1 is compared with SEL 96.8 dB, not 102.0. A blank level would be a gap.
- **A log that's only kept around each train opens, and has no events.** With readings from 3 s before
  each of the ten trains to 3 s after it, the trains become the background, and all ten are missing.
- **A bird can hide a train.** A chirp of 64 dB for 0.1 s, every 2 s for 15 min, never becomes background.
  It makes the 83 dB R2 part of a 13 min noise, so R2 is missing. R1, near its start, is still compared,
  and takes the regionals' mean length from 10 s to 35 s.
- **In the train list, a second `x` doesn't undo the first.** With an 85 dB lorry 40 s after E1, `2`, `x`,
  `x` strikes out both E1's passage and the lorry, and saves both.
- **After the clocks change, every time is shown an hour from the timetable's, and no page says so.** A train
  that's timetabled at `03:40:00+02:00` is listed at 02:40:00 if the log began at `+01:00`.
- **The widest window can take 2.5 GB.** That was a week with 3,360 trains and 54,000 noises of a train's
  length, with `--window 86400 --min-peak 70`. It opened in 4 s.
