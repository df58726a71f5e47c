# Last Lift Home

Draw a ski area's lifts and runs in the terminal, and see the latest time that a skier of each
ability can leave any junction and still get home. Places with no way back are shaded. Close a run to
see what that changes, and print a sign with the warning times for each lift gate.

    stet build
    tmp/main resort.json

The file is made if it's new, and each change is saved as you go. The terminal should have at least
80 columns and 24 rows. Press `?` for all of the keys and symbols.

If something else changes the file while it's open, the screen says so, and no signs are printed. Quit
and reopen it to see the changes.

If the area can't be saved when the program ends, it's kept in the current folder as
unsaved-areas/1.json, or the next free number. Open that like any other area.

**To look around,** press `x` on the empty map for an example area.
- `v` chooses the home village, and `1` to `4` the level, from green to black.
- The arrows and Tab move the cursor, and Enter shows the quickest way home from a junction, for
  a skier who leaves at its time.
- Space selects a lift or a run that leaves the junction, and `c` closes that run or opens it. Times
  that a closure has changed are marked ▼. A line counts them for the chosen level and village, and
  below the table of gates it counts that village's changed gates, for all four levels.
- `g` lists the gates' warning times, and `p` prints the signs to gate-signs.txt. To choose another
  file, run `tmp/main --signs signs.txt resort.json`.
- `p` makes a new file, or replaces an empty one or earlier signs, which begin with a row of 72 `=`.
  It leaves any other file alone, and one that it can't read, and says "Not printed:" and why.

**The signs' warning times are rounded down** to a five-minute mark, so 15:42 and 15:44 are both
printed as 15:40. They're never rounded up, since a gate's time is already the last safe minute.
Rounding comes last, after closures, closing times, dusk and the margin. The rest of a sign, and
everything on the screen, is to the minute.

**A name in Arabic, Hebrew or another right-to-left script** is printed between invisible marks. In a
viewer that follows Unicode's rules for mixed directions, the name reads in its own direction, and the
parts of its line stay in left-to-right order. The columns also line up where direction is ignored.

**Each lift and run has a mark and an arrow** at its middle. If a label or another mark would hide
them, as between a junction and the one directly below it, they're put beside the labels. That takes two
free cells side by side, before the next junction to the left or right, or the edge of the screen. Where
wide labels or many links leave none, the mark stays hidden, with its yellow or ✕. The link still counts,
and is listed under "Ways out". Move a junction to make room.

**To draw,** press `j` to place a junction, and answer `y` to make it a village. On a junction, press
`l` for a lift or `r` for a run, go to the other end, and press Enter. `e` edits, `m` moves, `d`
deletes and `u` undoes. The file is JSON that can be edited by hand, as in src/example.json.

**Lifts or runs may share a name.** The table of gates then gives each lift's ends, ride and queue,
and a sign gives a closed run's ends, difficulty and minutes. Names count as shared if they differ only
in spaces at either end, in the kind or length of a space between words, or in how an accent is
encoded. Other look-alikes aren't caught, such as a Cyrillic "а" for a Latin "a", a zero-width
character, or junctions named "Vale" and "Vale ".

**To plan the end of the day,** there are three settings, and every time allows for all of them.
- **A run's closing time** is when patrol ropes off its top. Starting down in that minute is too late,
  but a skier who has started may finish. It's the last question in the run's form. `c` closes the run
  all day instead, and only that is marked ▼.
- **Dusk** is when every run has to be finished, and finishing in that minute is in time. Lifts are
  still ridden after it. Press `t` to set it.
- **The margin** is how many minutes a skier may lose, in total and anywhere on the way, and still get
  home. It's 0 to 120, and `t` sets it too. A route's steps are timed with no delay.

Answer `none` to clear a run's closing time or dusk. In the file, a run may have `"closes": "16:20"`,
and the area `"dusk": "17:00"` and `"margin_minutes": 10`. A junction says "any time" only if there's no
dusk, and it has a way home with no lift and no run that has a closing time.

No lift can run past midnight: a closing time or a dusk of 00:30 is taken as that morning's.

## What's proved
These hold for every area, village and level. src/journey.stet says what "gets home" means. The
proofs are about the answers that the code works out, and don't rule out a crash in place of an
answer. Turning keys into edits, and answers into words and pictures on the screen or a sign, is only
tested.

**The times**
- A skier who leaves a junction by its time, follows its route, and loses no more than the margin
  anywhere on the way, gets home. They board every lift and start every run before it closes, finish
  every run by dusk, and take only runs that are open, downhill and within their level.
- No later time would do: a skier who leaves later, and loses the whole margin at the start, can't get
  home by any route. Where there's "no way", that's so at every time of day.
- Every lift's gate has a warning time for each level, and the same two rules hold for joining its
  queue by that time, before it's rounded.
- Closing a run, setting a closing time or a dusk, making either earlier, or raising the margin makes
  no junction's time and no warning time later, rounded or not.
- A time counts as changed (▼) exactly when today's closed runs make it earlier than with every run
  open.
- The searches for the times and for a route both end.

**The route**
- For a skier who leaves at a junction's time, no other route that keeps the whole margin gets home
  sooner, queues included. From an "any time" junction, the route is the quickest that uses only runs
  with no closing time.
- Each step is timed with every queue, ride and run before it. For a skier who leaves at the
  junction's time, every step meets its closing time, and every run meets dusk, with the whole margin
  to spare. That the screen lists the steps for this route and this time is only tested.

**The signs and the shade**
- If there's a village, every lift has a sign, with a row for each village and a column for each level.
- A skier who joins the queue by the time on the sign, and loses no more than the margin anywhere on
  the way, gets home.
- A sign says "don't ride" exactly where the table of gates does. Otherwise its time is on a
  five-minute mark, and is the table's or up to four minutes before it. The two share their wording,
  so it's only tested that they don't both give too early a time, or a needless "don't ride".
- The shade covers the middle of each junction in sight that has no way home, and no part of the spot
  of one that has a way.

**The area**
- No edit or file can give an area a run that doesn't go downhill, a lift that ends where it starts,
  or two junctions with exactly the same name or spot.
- An edit is refused only if it would break that rule, and then it changes nothing.
- An edit leaves the rest of the area alone, except that a deleted junction's lifts and runs go too.
- Every change to the area is kept for undo, and an undo brings back the area from before the latest.

**The files**
- The JSON that's written for any area reads back with the same dusk, margin, junctions, lifts and
  runs, the lifts first. Getting it onto the disk and back is only tested.
- Before each printing, the program looks at the area's file, and writes no signs if it holds anything
  but what the session remembers reading or saving. That it remembers rightly is only tested, and a
  change in the instant between the look and the writing isn't seen.
- Before each printing, it also makes sure that the area's file exists, and that the signs are going
  to a different file.
- Before each printing, it reads the start of the signs' file, and writes only if that passes for
  signs or is empty. Reading that start and recognizing signs are only tested, and here too a change in
  the instant before the writing isn't seen.
- Only the code for reading the area, saving it or a copy of it, and printing the signs can use files.
  That opening an area leaves its file alone, and that a save spares someone else's changes, are only
  tested.

## What's only tested
- **What's shown and printed.** On random areas of six junctions, with and without closing times, dusk
  and a margin, the map's labels, marks and shade, the rows below it, the table of gates, the line
  about closures, a route's steps and the signs are compared with a plain search of every route
  (src/model.tests). The yellow route is compared with the steps. The runs' colors, the keys and the
  forms are tried on examples.
- **Shared names.** Lifts, or closed runs, that share a name are checked to be told apart wherever it
  matters, with random spaces and encodings of accents.
- **Marks beside labels.** Each link's mark, arrow and yellow are read off the map, for junctions that
  are close together in any direction, with names of any length.
- **Right-to-left names.** Signs with random names are laid out by ICU, if that's installed, and
  the order of every line is checked (test/directions.py).
- **Which village is home.** It's proved to be a village, and tested to be the one that was chosen.
- **Saving,** with a full disk, crashes, signals, a closed terminal, a file that's edited by hand or
  removed, and two planners at once. So is keeping a copy of an area that can't be saved, and refusing
  a bad file and leaving it alone.
- **What printing replaces,** on random files that are signs or nearly so, and on a file that can't be
  read, a folder and a device.
- **Changes from outside.** The warning, and whether `p` prints, are checked after every sequence of
  three edits, printings, pauses and changes to the file, and after saves that fail.
- **Size.** The built program is run on an area of 2,000 junctions and 6,000 lifts and runs.
