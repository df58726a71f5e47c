# Reviews

## 2027-01-09, of c78bfd0
One small bug. I found no wrong time, no panic, and no loss of work beyond what NOTES.md names.

### What I tried
All of it was with the built program, in a terminal.
- **Times.** 12,848 cells of signs, on random areas with closures, closing times, dusk and margins,
  some at either end of the day. All agreed with a separate search that goes forward in time.
- **Keys.** 60 sessions of 600 random keys, with resizing, each undone back to the area that it began
  with. Bursts such as close, print and quit; a paste; long routes; long and wide names.
- **Files.** Empty, cut short, doubled, nested, and with repeated or bad fields. Reached by a link or a
  pipe, and removed, or changed and put back, while open. Signs aimed at the area through a link. Two
  planners at once, and a closed terminal.
- **Size.** With 2,000 junctions, 388 villages and 2,195 lifts, printing takes 2.3 s. Saving and the
  warning of a changed file each come within a second, even with a key held down.

### Bugs
**1. Gates that read alike give different times, if their names differ only in a way that can't be
seen.** Open this file, where the second lift's name ends in a space, and press `g`:

```json
{"junctions": [
  {"name": "Top", "x": 2, "y": 0, "altitude": 2000},
  {"name": "Vale", "x": 1, "y": 3, "altitude": 1000, "village": true},
  {"name": "Low", "x": 3, "y": 4, "altitude": 800},
  {"name": "Far", "x": 5, "y": 4, "altitude": 700}],
 "lifts": [
  {"name": "Chair", "from": "Low", "to": "Top", "closes": "16:00", "queue_minutes": 7, "ride_minutes": 10},
  {"name": "Chair ", "from": "Far", "to": "Top", "closes": "16:00", "queue_minutes": 25, "ride_minutes": 10}],
 "runs": [
  {"name": "Long", "from": "Top", "to": "Vale", "difficulty": "blue", "minutes": 33},
  {"name": "Short", "from": "Top", "to": "Vale", "difficulty": "red", "minutes": 9}]}
```

- **The right answer:** rows that can be told apart, since NOTES.md says that "two gates that read
  alike never give different times". When both are named "Chair", each row has its ends, ride and queue.
- **What it did:** it showed just these rows. Taking the first for the lift at Far is 18 minutes too late.

      Chair                16:00   don't ride  15:52       15:52       15:52
      Chair                16:00   don't ride  15:34       15:34       15:34

- It's the same for "Flégère" with its accents encoded in the two usual ways, and for "Top lift" beside
  a copy that has a no-break space. That one needs no editing by hand: I pasted it into the lift's form.
- Closed runs have the same trouble. Name both runs "Vale run", one with a no-break space. Whichever is
  closed, the sign ends "Closed runs: Vale run.", though blue is "don't ride" for one and 15:50 for the
  other.

### For the owner to decide
These are documented or look deliberate, but each could hurt someone. The worst is first.
1. **A lift that closes after midnight gives a dangerous sign, with no warning.** Day chair (closes
   16:00) leads to Night gondola (closes 00:45), which leads home. Each has a queue of 5 and a ride of
   10. Day chair's sign says to join its queue by 00:20, meaning that morning. A skier would read that
   as tonight, and the last safe minute is 15:54. Should such a time be refused, or taken as that
   night's? A dusk of "4:30" is likewise taken as 04:30 without a question.
2. **`p` replaces whatever `--signs` names, even another area.** With the two paths swapped, as in
   `--signs resort.json signs.txt`, the map is empty, and `x` and then `p` destroy resort.json.
3. **Two villages can read alike on a sign.** A file with "Vale" and "Vale " printed two rows headed
   "Vale", one with 15:50 and one with 15:20.
4. **Old signs stay when there are no new ones.** Print, delete the only lift, and press `p` again. The
   screen says that there are no signs, and gate-signs.txt still has that lift's.
5. **Alt-D in a form deletes the selected junction,** with its lifts and runs, since it's read as Esc
   and then `d`. In many text fields it deletes a word. The screen says what happened, and offers `u`.
6. **An edit is lost if the program is killed outright just after it.** A run that was closed 50 ms
   before a `kill -9` was still open in the file.
7. **Signs are rounded down, and not to the nearest five minutes,** which is the open question in
   NOTES.md. I agree with it: rounding up would break SPEC.md's promise about printed times.
