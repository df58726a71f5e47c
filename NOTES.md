# Notes

## Open questions about the spec
None.

## Rules that must always hold
1. If I leave a junction by the time shown, follow the route shown, and lose no more than the margin
   anywhere on the way, I get home. If I join a lift's queue by the time on its sign, I can ride it and
   get home in the same way. I board every lift and start every run before it closes, and finish every
   run by dusk. I'm never sent up a run, down a closed one, or down one that's above my level.
2. The time on the screen is the last for which some route promises that, and a place is shaded only
   if none does at any time of day.
3. If I leave at the time shown, no route that keeps the whole margin gets me home sooner than the
   one shown. At an "any time" junction, no route on runs without closing times does.
4. Closing a run, setting a closing time or dusk where there was none, making either earlier, or
   raising the margin never makes any time later.
5. What the screen says of a closure is true of everything that it says it counts.
6. A sign gives what the table of gates does for the same village and level: "don't ride" exactly
   where the table says so, and otherwise its time rounded down to end in 0 or 5. Each stands under
   its own level, whatever the names.
7. The area that I drew isn't lost or damaged: it reads back as I left it, and a file that the
   program can't read is left alone.
8. Signs are never printed from an area whose file something else has changed, and the program's own
   saves are never taken for such a change.
9. Printing never replaces anything but signs or an empty file.

## Other rules
These are the ones that neither SPEC.md nor README.md gives.

### Times and routes
- Times are whole minutes of one day, 00:00 to 23:59. A way home that would mean leaving before
  00:00, once the margin is taken off, counts as none. So if there's a margin, a route that says that
  nobody can get home names it. Lifts and runs have no opening time.
- Boarding in the closing minute is too late. A lift that closes at 16:30 takes its last rider at
  16:29, so with a queue of 10 minutes its gate has to be reached by 16:19.
- A lift's queue is the same all day, and a run takes the same time at every level.
- Home is always home, whatever the hour.
- The steps from an "any time" junction don't mention the margin. Of routes that get home in the same
  minute, any may be shown. The yellow route on the map is the same as the steps.

### Drawing
- A lift goes one way, up, down or level. One that can be ridden both ways is drawn twice.
- "Downhill" goes by the junctions' altitudes, from -500 to 9000 m, and not by where they are on the
  map. A run between equal altitudes is refused, and so is a change of altitude that would make one.
- The map has 1,999 spots each way.
- Undo reaches back to the start of the session.
- Alt with a letter is read as Esc and then that letter. So Alt-D in a form cancels it, and deletes
  what's selected.
- A dusk or a margin that's set on the empty map is kept when `x` brings in the example.

### The screen and the signs
- A session starts with the first village and blue. Home only moves if another village is chosen, or
  if an edit or an undo adds or removes a village.
- The header and the map shorten a long name, so two villages can read alike there.
- The effect of closures is measured against a day with every run open, with the same closing times,
  dusk and margin. A run that's reopened keeps its closing time.
- A gate counts as changed if any of its four times has, to the minute. If the line about closures is
  too long, the run's name and the village's share the room that the rest leaves.
- "Off the runs by 17:00." and "Times keep 10 min in hand." share a row of their own on the map and the
  table of gates, and the line just above each sign's last. With neither, there's no such row or line.
- A sign has its lift's ends, ride and queue, and names the closed runs that it allows for. It says
  "don't ride" if that lift leads to no way home, even where another way leaves from its foot.
- Two gates that read alike never give different times, apart from the look-alikes that README.md
  names. Upper and lower case make different names.
- A closed run's name counts as shared if any other run has it, open or closed. Its details on a sign
  include any closing time: "Vale run (Top to Vale, red, 9 min, closes 16:05)".

### Files
- Closures are saved with the area. A file lists the lifts before the runs, so they come first among
  the ways out once it's reopened.
- A file leaves out a closing time or a dusk that's none, and a margin of 0. Only a form takes "none".
- A file with an unknown field, or one that breaks a rule of the area, is refused with the reason.
- The file counts as changed when it exists, and holds other bytes than this session last read or
  saved. Within two seconds the map and the table of gates warn of that, until the file is put back or
  removed. "Not saved" takes the warning's place.
- While the area's file is there but can't be read, `p` writes nothing and says why, and the warning
  stays as it was. A pipe can't be read again.
- The program doesn't write over a changed file. From the next edit it shows "Not saved", as it does
  for any save that fails, and keeps trying. A file that's been removed is made again by the next save.
- A session that changed the area checks the file again at the end. If the area isn't there and can't
  be saved, it's printed on standard output as well as kept. The exit code is then 1, unless a signal
  ended the program.
- A file holds signs if its first line is exactly 72 `=`, which LF, CR LF or the file's end may follow.
  A byte-order mark may come first. `p` doesn't write to a pipe or a device, such as a printer's.
