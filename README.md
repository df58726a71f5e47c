# Last Lift Home

This program helps a ski resort's planner keep skiers from ending the day in the wrong valley. You draw
the area's lifts and runs in the terminal. The program labels each junction with the latest time that a
skier can leave it and still get home, and shades the places that have no way back. You can close a run
to see what that changes, and print a sign with the warning times for each lift's gate.

## From an empty map to a printed sign
Build the program and start it on a new file, in a terminal of at least 80 columns and 24 rows.

    stet build
    tmp/main resort.json

The screen says "An empty map". Follow these steps to draw three junctions, a lift and a run. In a form,
type each answer and press Enter after it. An Enter by itself keeps the answer that's suggested.

1. Press `j` to place a junction. Answer `Top` and `2000`, and press Enter once more. Top appears, with
   "2000 m" below it.
2. Press Down, Down, Left and `j`. Answer `Vale`, `1000` and `y`, which makes it a village. Vale is
   labeled "HOME".
3. Press Down, Right, Right and `j`. Answer `Low` and `800`, and press Enter once more. Top and Low are
   shaded and say "no way", since nothing leads home yet.
4. Press `l` to start a lift from Low, then Tab to go to Top, and Enter. Answer `Chair`, `16:00`, `7`
   and `10`, which are its name, closing time, queue and ride. A line joins Low to Top.
5. Press `r` to start a run from Top, then Tab to go to Vale, and Enter. Answer `Long`, `blue` and `33`,
   and press Enter once more. The shade goes, and the map shows that Low has to be left by 15:52.

                    Top
                 any time
             ■↙⠔⠋⠁    ⠹⢦⡀
            ⣠⠊         ⠈⠳⣆
       ⌂ Vale            ⠈╥↖
       [HOME]              ⠈⠷⣄
                             ⠙⢶Low
                              15:52

6. Press Down, Right, Right and Enter to see the way home from Low.

       Leave Low by 15:52.
       15:52  ╥ Chair to Top, 10 min
                queue 7 min, board at 15:59, closes 16:00
       16:09  ■ Long to Vale, 33 min
       16:42  Home at Vale.

7. Press Enter to go back to the map, and `p` to print. The screen says "The signs are in
   gate-signs.txt." Press `q` to quit. Your area is in resort.json, and gate-signs.txt has this sign.

       ========================================================================
       Chair, closes at 16:00
       Low to Top, 10 min, queue 7 min

       To ride this lift and still get home, join the queue no later than:

       Home village  ● green     ■ blue  ▲ red  ◆ black
       Vale          don't ride  15:50   15:50  15:50

       These times are for a day with every run open.

A green skier is told not to ride, since the only run home is blue. For the others, 15:52 is rounded
down to 15:50.

## Using the program
Press `?` for all of the keys and symbols. To try a larger area, press `x` on an empty map.

### Drawing and looking around
- The arrows and Tab move the cursor, and Space selects a lift or a run that leaves its junction.
- `e` edits what's selected, `d` deletes it, `m` moves a junction and `u` undoes a change.
- `v` chooses the home village, and `1` to `4` choose the skier's level, from green to black.
- Enter shows the quickest way home from a junction, for a skier who leaves at its time. Page Up and
  Page Down scroll a long route.
- `c` closes the selected run for the day, or opens it again. Times that a closure has changed are
  marked ▼. A line below the map counts them for the chosen level and village, and below the table of
  gates it counts that village's changed gates, for all four levels.

### Planning the end of the day
There are three settings, and every time allows for all of them.
- A run's closing time is when patrol ropes off its top. Starting down in that minute is too late, but a
  skier who has started may finish. It's the last question in the run's form, and the times that it
  changes aren't marked ▼.
- Dusk is when every run has to be finished, and finishing in that minute is in time. Lifts are still
  ridden after it. Press `t` to set it.
- The margin is how many minutes a skier may lose, in total and anywhere on the way, and still get
  home. It's 0 to 120, and `t` sets it too. A route's steps are timed with no delay.

Answer `none` to clear a run's closing time or dusk. A junction says "any time" only if there's no dusk,
and it has a way home with no lift and no run that has a closing time.

### Printing the signs
`g` shows the table of gates, which has each lift's warning times. `p` prints the signs to
gate-signs.txt. To choose another file, run `tmp/main --signs signs.txt resort.json`.

A sign's warning times are rounded down to a five-minute mark, and never up, since a gate's time is
already the last safe minute. Rounding comes after closures, closing times, dusk and the margin. The rest
of a sign, and everything on the screen, is to the minute.

`p` makes a new file, or replaces an empty one or earlier signs, which begin with a row of 72 `=`. It
leaves any other file alone, and one that it can't read, and says "Not printed:" and why.

Lifts or runs may share a name. The table of gates then gives each lift's ends, ride and queue, and a
sign gives a closed run's ends, difficulty and minutes. Names count as shared if they differ only in
spaces at either end, in the kind or length of a space between words, or in how an accent is encoded.

A name in Arabic, Hebrew or another right-to-left script is printed between invisible marks. In a viewer
that follows Unicode's rules for mixed directions, the name reads in its own direction, and the parts of
its line stay in left-to-right order. The columns also line up where direction is ignored.

### The area's file
The file is made if it's new, and each change is saved as you go. It's JSON that you can edit by hand,
as in src/example.json. A run may also have `"closes": "16:20"`, and the area may have `"dusk": "17:00"`
and `"margin_minutes": 10`.

If something else changes the file while it's open, the screen says so, and no signs are printed. Quit
and reopen it to see the changes.

If the area can't be saved when the program ends, it's kept in the current folder as
unsaved-areas/1.json, or the next free number. Open that like any other area.

## Limits
- **No lift can run past midnight, and one that does makes a misleading sign.** A closing time or a dusk
  of 00:45 is taken as that morning's, with no warning. In the example above, replace Long with a lift
  called Night gondola, which closes at 00:45 and has a queue of 5 and a ride of 10. The table of gates
  then gives 00:22 for Chair and 00:39 for Night gondola, and their signs say 00:20 and 00:35. All of
  these are that morning's. A skier would read Chair's 00:20 as tonight, though Chair closes at 16:00.
- Old signs stay when there's nothing left to print. Without a lift or a village, `p` says that there
  are no signs, and leaves their file as it was.
- Once a changed file is moved away, the warning goes and `p` prints the session's own area, without
  those changes. It also saves that area under the old name.
- `p` looks at the area's file and the signs' file before it writes. It doesn't see a change that's made
  to either in the instant between the look and the writing.
- An edit can be lost if the program is killed outright. Unsaved work is also lost if the terminal is
  closed when no copy can be made, as on a full disk.
- Some names that look alike aren't caught, such as those with a Cyrillic "а" for a Latin "a" or with a
  zero-width character, or junctions named "Vale" and "Vale ".
- The screen has no marks of direction, so a terminal may reorder a row with a right-to-left name.
- A crowded map can hide the mark and the arrow at the middle of a lift or a run. If a label or another
  mark would cover them, they're put beside the labels. That takes two free cells side by side, before
  the next junction to the left or right, or the edge of the screen. Where there are none, the mark
  stays hidden, with its yellow or ✕. The link still counts, and is listed under "Ways out". Move a
  junction to make room.

## What's proved
The rules in this section hold for every area, village and level. src/journey.stet says what "gets
home" means. The proofs are about the answers that the code works out, and don't rule out a crash in
place of an answer. Turning keys into edits, and answers into words and pictures on the screen or a
sign, is only tested.

**The times**
- A skier who leaves a junction by its time, follows its route, and loses no more than the margin
  anywhere on the way, gets home. They board every lift and start every run before it closes, finish
  every run by dusk, and take only runs that are open, downhill and within their level.
- No later time would do: a skier who leaves later, and loses the whole margin at the start, can't get
  home by any route. Where there's "no way", that's so at every time of day.
- Every lift's gate has a warning time for each level. Before it's rounded, that's the last minute at
  which a skier can join the queue, ride the lift and get home with the whole margin kept.
- Closing a run, setting a closing time or a dusk, making either earlier, or raising the margin makes
  no junction's time and no warning time later, rounded or not.
- A time counts as changed (▼) exactly when today's closed runs make it earlier than with every run
  open.
- The searches for the times and for a route both end.

**The route**
- For a skier who leaves at a junction's time, no other route that keeps the whole margin gets home
  sooner, queues included. From an "any time" junction, the route is the quickest that uses only runs
  with no closing time.
- Each step is timed with every queue, ride and run before it. For a skier who leaves at the
  junction's time, every step meets its closing time, and every run meets dusk, with the whole margin
  to spare. That the screen lists the steps for this route and this time is only tested.

**The signs and the shade**
- If there's a village, every lift has a sign, with a row for each village and a column for each level.
- A skier who joins the queue by the time on the sign, and loses no more than the margin anywhere on
  the way, gets home.
- A sign says "don't ride" exactly where the table of gates does. Otherwise its time is on a
  five-minute mark, and is the table's or up to four minutes before it. The two share their wording,
  so it's only tested that they don't both give too early a time, or a needless "don't ride".
- The shade covers the middle of each junction in sight that has no way home, and no part of the spot
  of one that has a way.

**The area**
- No edit or file can give an area a run that doesn't go downhill, a lift that ends where it starts,
  or two junctions with exactly the same name or spot.
- An edit is refused only if it would break that rule, and then it changes nothing.
- An edit leaves the rest of the area alone, except that a deleted junction's lifts and runs go too.
- Every change to the area is kept for undo, and an undo brings back the area from before the latest.

**The files**
- The JSON that's written for any area reads back with the same dusk, margin, junctions, lifts and
  runs, the lifts first. Getting it onto the disk and back is only tested.
- Before each printing, the program looks at the area's file, and writes no signs if it holds anything
  but what the session remembers reading or saving. That it remembers rightly is only tested, and a
  change in the instant between the look and the writing isn't seen.
- Before each printing, it also makes sure that the area's file exists, and that the signs are going
  to a different file.
- Before each printing, it reads the start of the signs' file, and writes only if that passes for
  signs or is empty. Reading that start and recognizing signs are only tested, and here too a change in
  the instant before the writing isn't seen.
- Only the code for reading the area, saving it or a copy of it, and printing the signs can use files.
  That opening an area leaves its file alone, and that a save spares someone else's changes, are only
  tested.

## What's only tested
- What's shown and printed is compared with a plain search of every route (src/model.tests), on random
  areas of six junctions, with and without closing times, dusk and a margin. That covers the map's
  labels, marks and shade, the rows below it, the table of gates, the line about closures, a route's
  steps and the signs. The yellow route is compared with the steps.
- The runs' colors, the keys and the forms are tried on examples, including the one above.
- Lifts, or closed runs, that share a name are checked to be told apart wherever it matters, with random
  spaces and encodings of accents.
- Each link's mark, arrow and yellow are read off the map, for junctions that are close together in any
  direction, with names of any length.
- Signs with random right-to-left names are laid out by ICU, if that's installed, and the order of every
  line is checked (test/directions.py).
- Home is proved to be a village, but only tested to be the one that was chosen.
- Saving is tried with a full disk, crashes, signals, a closed terminal, a file that's edited by hand or
  removed, and two planners at once. Tests also cover keeping a copy of an area that can't be saved, and
  refusing a bad file and leaving it alone.
- What printing replaces is tried on random files that are signs or nearly so, and on a file that can't
  be read, a folder and a device.
- The warning of a change from outside, and whether `p` prints, are checked after every sequence of
  three edits, printings, pauses and changes to the file, and after saves that fail.
- The built program is run on an area of 2,000 junctions and 6,000 lifts and runs.

To check all of this, run `stet prove --thorough` and `stet test --thorough --scripts`.
