# Reviews

## 2027-01-09, of c78bfd0
One small bug. I found no wrong time, no panic, and no loss of work beyond what NOTES.md names.

### What I tried
All of it was with the built program, in a terminal.
- **Times.** 12,848 cells of signs, on random areas with closures, closing times, dusk and margins,
  some at either end of the day. All agreed with a separate search that goes forward in time.
- **Keys.** 60 sessions of 600 random keys, with resizing, each undone back to the area that it began
  with. Bursts such as close, print and quit; a paste; long routes; long and wide names.
- **Files.** Empty, cut short, doubled, nested, and with repeated or bad fields. Reached by a link or a
  pipe, and removed, or changed and put back, while open. Signs aimed at the area through a link. Two
  planners at once, and a closed terminal.
- **Size.** With 2,000 junctions, 388 villages and 2,195 lifts, printing takes 2.3 s. Saving and the
  warning of a changed file each come within a second, even with a key held down.

### Bugs
**1. Gates that read alike give different times, if their names differ only in a way that can't be
seen.** Open this file, where the second lift's name ends in a space, and press `g`:

```json
{"junctions": [
  {"name": "Top", "x": 2, "y": 0, "altitude": 2000},
  {"name": "Vale", "x": 1, "y": 3, "altitude": 1000, "village": true},
  {"name": "Low", "x": 3, "y": 4, "altitude": 800},
  {"name": "Far", "x": 5, "y": 4, "altitude": 700}],
 "lifts": [
  {"name": "Chair", "from": "Low", "to": "Top", "closes": "16:00", "queue_minutes": 7, "ride_minutes": 10},
  {"name": "Chair ", "from": "Far", "to": "Top", "closes": "16:00", "queue_minutes": 25, "ride_minutes": 10}],
 "runs": [
  {"name": "Long", "from": "Top", "to": "Vale", "difficulty": "blue", "minutes": 33},
  {"name": "Short", "from": "Top", "to": "Vale", "difficulty": "red", "minutes": 9}]}
```

- **The right answer:** rows that can be told apart, since NOTES.md says that "two gates that read
  alike never give different times". When both are named "Chair", each row has its ends, ride and queue.
- **What it did:** it showed just these rows. Taking the first for the lift at Far is 18 minutes too late.

      Chair                16:00   don't ride  15:52       15:52       15:52
      Chair                16:00   don't ride  15:34       15:34       15:34

- It's the same for "Flégère" with its accents encoded in the two usual ways, and for "Top lift" beside
  a copy that has a no-break space. That one needs no editing by hand: I pasted it into the lift's form.
- Closed runs have the same trouble. Name both runs "Vale run", one with a no-break space. Whichever is
  closed, the sign ends "Closed runs: Vale run.", though blue is "don't ride" for one and 15:50 for the
  other.

### For the owner to decide
These are documented or look deliberate, but each could hurt someone. The worst is first.
1. **A lift that closes after midnight gives a dangerous sign, with no warning.** Day chair (closes
   16:00) leads to Night gondola (closes 00:45), which leads home. Each has a queue of 5 and a ride of
   10. Day chair's sign says to join its queue by 00:20, meaning that morning. A skier would read that
   as tonight, and the last safe minute is 15:54. Should such a time be refused, or taken as that
   night's? A dusk of "4:30" is likewise taken as 04:30 without a question.
2. **`p` replaces whatever `--signs` names, even another area.** With the two paths swapped, as in
   `--signs resort.json signs.txt`, the map is empty, and `x` and then `p` destroy resort.json.
3. **Two villages can read alike on a sign.** A file with "Vale" and "Vale " printed two rows headed
   "Vale", one with 15:50 and one with 15:20.
4. **Old signs stay when there are no new ones.** Print, delete the only lift, and press `p` again. The
   screen says that there are no signs, and gate-signs.txt still has that lift's.
5. **Alt-D in a form deletes the selected junction,** with its lifts and runs, since it's read as Esc
   and then `d`. In many text fields it deletes a word. The screen says what happened, and offers `u`.
6. **An edit is lost if the program is killed outright just after it.** A run that was closed 50 ms
   before a `kill -9` was still open in the file.
7. **Signs are rounded down, and not to the nearest five minutes,** which is the open question in
   NOTES.md. I agree with it: rounding up would break SPEC.md's promise about printed times.

## 2027-01-09, second review, of 00a62df
Three bugs, all in how a right answer is shown. I found no wrongly worked-out time, no panic and no
lost work. The code hasn't changed since the review above, so its bug and its seven points still stand.

### What I tried
All of it was with the built program, in a terminal, and in places that the review above left out.
- **The screen, while editing.** 70 sessions drew areas by keys alone, with renaming, moving, deleting,
  closing, undo and restarts. After each of 9,916 steps, home and every label and ▼ agreed with a
  separate model. So did 619 routes' first and last times, 1,456 tables of gates, and 192 saved files.
- **What the screen says and hides.** Every single closure in the example, for both villages. Junctions
  that are next to each other, real resorts' long names, and the end of a long table of gates.
- **Typing.** Function keys, mouse reports and terminals' replies. Answers such as "1.200", "16.30" and
  "4:30pm". Names with control characters, emoji, or right-to-left letters. 16 colors, and none.
- **Files and signals.** A byte-order mark, permissions, hard links, a link that's dangling or pointed
  elsewhere while open, and a folder that's missing or renamed. Ctrl-Z just after an edit, and then
  `fg`, `kill` or a closed terminal. 2,000 edits to an area of 300 junctions took 6 s and 190 MB.

### Bugs
**1. The table of gates says "no time changes" below times that the closure has changed.** Start with a
new file, and press `x`, `v`, Up three times, Right three times, Space twice, `c` and `g`. That closes
the example's red run Gorge, with Roche as home, and the level left at blue.
- **The right answer:** nothing that says the times are the same. The table shows every level, and four
  of its six gates have gone from a time (16:06, 15:47, 15:26, 15:52) to "don't ride" for red and black.
- **What it did:** it showed the new rows, with no mark, and this line below them:

      Gorge is closed: no time changes.

  A planner who believes it leaves the old signs up, and they send red skiers where there's no way home.
- The line is true of blue alone, and doesn't say so. After `3`, the very same rows have "7 junctions cut
  off" below them. The map has the same line, two rows below the times for all four levels.
- The ticket's case 5 shows it too: red goes from 15:46 to 15:37, above "Short is closed: no time changes."

**2. A village with an Arabic or Hebrew name gets its times under the wrong levels on a sign.** Take the
ticket's area (Top, Vale, Low, Chair, Long and Short), and give Vale the name فاريا. Add a green run of
60 minutes from Top to it, set dusk to 16:33, and press `p`.
- **The right answer:** 15:15 under green, 15:40 under blue, and 15:50 under red and black. The table of
  gates has 15:16, 15:43, 15:52 and 15:52.
- **What it did:** the file has the times in that order, but laid out by Unicode's rules for mixed
  directions, as browsers and most editors do, the row runs backward. Here `#####` stands for the name:

      Home village  ● green  ■ blue  ▲ red  ◆ black
      15:50  15:50   15:40    15:15         #####

  A green skier reads 15:40, which is 24 minutes too late. I saw this by passing the sign's lines through
  FriBidi, and not on paper. A viewer that ignores direction shows the times in the right order.

**3. A lift or a run to the junction directly above or below isn't on the map at all.** Start with a new
file. Press `j` and accept its answers, then Down, and `j` for a village. Press `l`, Up and Enter, and
accept the answers. Then do the same with `r`, Down and Enter.
- **The right answer:** some sign of the lift and the run. The help says that `╥` is a lift, `✕` is a
  closed run, and the way home is yellow, and NOTES.md says that the yellow route is the same as the steps.
- **What it did:** this is the whole map, with no line, mark, arrow or yellow. Closing the run adds no `✕`.

       Junction 1
       [any time]
      ⌂ Junction 2
          HOME

  The times do allow for both, and each is listed under "Ways out" when the cursor is at its start.

### For the owner to decide
1. **Moving a changed file away lets stale signs be printed.** With the area open, change Chair's closing
   time in the file from 16:00 to 15:00, and the screen warns of it. Rename the file, and the warning
   goes. `p` then prints from the old area, and writes that area back under the old name. NOTES.md allows
   this ("until the file is put back or removed"), but it's close to what rule 7 forbids.
2. **The map may not say which village is home.** At 80 columns, Serre Chevalier 1350 and Serre Chevalier
   1400 are both "Home: Serre Chevalier …", and side by side both are labeled "⌂ Serre C…". Only the place
   of HOME differs. The table of gates has the whole name.
3. **A route that's too long for the screen scrolls only by Page Up and Page Down,** which neither the help
   nor the line of keys mentions. Down and End do nothing. It takes seven lifts, each with a run, at 24 rows.
