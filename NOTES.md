# Notes

## Open questions about the spec
None.

## Rules that must always hold
1. If I leave at the time shown, or earlier, follow the route shown, and lose no more than the margin
   anywhere on the way, I get home. I board every lift and start every run before it closes, and
   finish every run by dusk.
2. I'm never sent up a run, down a closed one, or down one that's above my level.
3. The time on the screen is the last for which some route promises that, and a place is shaded only
   if none does at any time of day.
4. Closing a run, setting a closing time or dusk where there was none, making either earlier, or
   raising the margin never makes any time later.
5. If I join a lift's queue by the time on its sign, I can ride it and still get home, as in rule 1.
6. The area that I drew isn't lost or damaged: it reads back as I left it, and a file that the
   program can't read is left alone.
7. Signs are never printed from an area whose file something else has changed, and the program's own
   saves are never taken for such a change.
8. If I leave at the time shown, no route that keeps the whole margin gets me home sooner than the
   one shown. At an "any time" junction, no route on runs without closing times does.
9. Every warning time on a sign is that gate's time in the table of gates, for the same village and
   level, rounded down so that it ends in 0 or 5.
10. A sign says "don't ride" exactly where the table of gates does.
11. What the screen says of a closure is true of everything that it says it counts.
12. Printing never replaces anything but signs or an empty file.
13. Each time on a sign stands under its own level, whatever the names.

## Other rules
- Times are whole minutes of one day, 00:00 to 23:59. A way home that would mean leaving before
  00:00, once the margin is taken off, counts as none. So if there's a margin, a route that says that
  nobody can get home names it. Lifts and runs have no opening time.
- No lift runs past midnight. A closing time or a dusk of 00:30 is that morning's.
- Boarding in the closing minute is too late. A lift that closes at 16:30 takes its last rider at
  16:29, so with a queue of 10 minutes its gate has to be reached by 16:19.
- A gate's time is the last minute to join its queue, ride it, and still get home. That can be long
  before the lift closes.
- A sign rounds that time down to a five-minute mark, after everything else has been allowed for, so
  00:04 is printed as 00:00. The rest of a sign, and all of the screen, is to the minute.
- Starting down a run in its closing minute is too late, but a skier who has started may finish.
  Finishing a run in the minute of dusk is in time. Lifts are still ridden after dusk.
- The margin counts once, however many lifts and runs there are. The steps are timed with no delay.
- "Any time" needs a route with no lift and no run that has a closing time, in an area with no dusk.
  Home is always home, whatever the hour.
- From an "any time" junction the route takes no lift and no run that has a closing time, even a
  quicker one, and its steps don't mention the margin. Of routes that get home in the same minute, any
  may be shown. The yellow route on the map is the same as the steps.
- A lift's queue is the same all day, and a run takes the same time at every level.
- A lift goes one way, up, down or level. One that can be ridden both ways is drawn twice.
- "Downhill" goes by the junctions' altitudes, from -500 to 9000 m, and not by where they are on the
  map. A run between equal altitudes is refused, and so is a change of altitude that would make one.
- No two junctions share a name or a spot. Only exactly the same name is refused, so a file can have
  both "Vale" and "Vale ". The map has 1,999 spots each way.
- Lifts and runs may share a name, as README.md defines that. Upper and lower case count as different.
  A sign has its lift's ends, ride and queue, and so does the table of gates where a name is shared. So
  two gates that read alike never give different times, apart from the look-alikes that README.md names.
- A file lists the lifts before the runs, so they come first among the ways out once it's reopened.
- Deleting a junction deletes its lifts and runs. Undo reaches back to the start of the session.
- Closures are saved with the area, and their effect is measured against a day with every run open,
  with the same closing times, dusk and margin. A run that's reopened keeps its closing time.
- The line about closures counts junctions on the map, for the level and village that it names. Below
  the table it counts that village's gates, and a gate has changed if any of its four times has, to the
  minute. If the line is too long, the run's name and the village's share the room that the rest leaves.
- The chosen village and level aren't saved: a session starts with the first village and blue.
- A dusk or a margin that's set on the empty map is kept when `x` brings in the example.
- "Off the runs by 17:00." and "Times keep 10 min in hand." share a row of their own on the map and the
  table of gates, and the line just above each sign's last. With neither, there's no such row or line.
- Home only moves if another village is chosen, or if an edit or an undo adds or removes a village.
- A gate's sign covers every village and level, and names the closed runs that it allows for. It says
  "don't ride" if that lift leads to no way home, even where another way leaves from its foot.
- If any other run, open or closed, shares a closed run's name, a sign adds its ends, difficulty and
  minutes, and any closing time: "Vale run (Top to Vale, red, 9 min, closes 16:05)". The line below
  the map gives just the name.
- The file counts as changed when it exists, and holds other bytes than this session last read or
  saved. The program doesn't load the changes. Within two seconds the map and the table of gates warn
  of them, until the file is put back or removed. "Not saved" takes the warning's place.
- `p` looks at the file each time. If it's changed, or is there but can't be read, `p` writes nothing
  and says why. A pipe can't be read again. While the file can't be read, the warning stays as it was.
- A file holds signs if its first line is exactly 72 `=`, which LF, CR LF or the file's end may follow.
  A byte-order mark may come first. `p` doesn't write to a pipe or a device, such as a printer's.
- The program doesn't write over a changed file. From the next edit it shows "Not saved", as it does
  for any save that fails, and keeps trying. A file that's been removed is made again by the next
  save, or by printing the signs.
- A session that changed the area checks the file again at the end. If the area isn't there and can't
  be saved, it's kept in unsaved-areas/ and printed on standard output. The exit code is then 1,
  unless a signal ended the program. Unsaved work is still lost if the program is killed outright, or
  if the terminal is closed when no copy can be made, as on a full disk.
- A file leaves out a closing time or a dusk that's none, and a margin of 0. Only a form takes "none".
- A file with an unknown field, or one that breaks a rule above, is refused with the reason.
