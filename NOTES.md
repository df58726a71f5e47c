# Notes

## Open questions about the spec
None.

## Rules that must always hold
1. If I leave at the time shown, or earlier, and follow the route shown, I get home. I'm through
   the queue of every lift on the way before it closes.
2. I'm never sent up a run, down a closed one, or down one that's above my level.
3. The time shown is the last one that works, and a place is shaded only if there's no way home
   from it at any time of day.
4. Closing a run never makes any time later.
5. If I join a lift's queue by the time on its sign, I can ride it and still get home.
6. The area that I drew isn't lost or damaged: it reads back as I left it, and a file that the
   program can't read is left alone.
7. Signs are never printed from an area whose file something else has changed, and the program's own
   saves are never taken for such a change.
8. If I leave at the time shown, no route gets me home sooner than the one shown. At an "any time"
   junction, no route on runs alone does.

## Other rules
- Times are whole minutes of one day, 00:00 to 23:59. A way home that would mean leaving before
  00:00 counts as none. Lifts have no opening time.
- No lift runs past midnight. A closing time of 00:30 is that morning's.
- Boarding in the closing minute is too late. A lift that closes at 16:30 takes its last rider at
  16:29, so with a queue of 10 minutes its gate has to be reached by 16:19.
- A gate's time is the last minute to join its queue, ride it, and still get home. That can be long
  before the lift closes.
- There's no time by which everyone must be home. So a junction from which the skier can get home on
  runs alone is labeled "any time".
- From an "any time" junction the route takes no lift, even a quicker one. Of routes that get home in
  the same minute, any may be shown. The yellow route on the map is the same as the steps.
- A lift's queue is the same all day, and a run takes the same time at every level.
- A lift goes one way, up, down or level. One that can be ridden both ways is drawn twice.
- "Downhill" goes by the junctions' altitudes, from -500 to 9000 m, and not by where they are on the
  map. A run between equal altitudes is refused, and so is a change of altitude that would make one.
- No two junctions share a name or a spot. Only exactly the same name is refused, so a file can have
  both "Vale" and "Vale ". The map has 1,999 spots each way.
- Lifts and runs may share a name, but two gates that read alike never give different times. A sign
  has its lift's ends, ride and queue, and so does the table of gates where a name is shared.
- A file lists the lifts before the runs, so they come first among the ways out once it's reopened.
- Deleting a junction deletes its lifts and runs. Undo reaches back to the start of the session.
- Closures are saved with the area, and their effect is measured against a day with every run open.
  The chosen village and level aren't saved: a session starts with the first village and blue.
- Home only moves if another village is chosen, or if an edit or an undo adds or removes a village.
- A gate's sign covers every village and level, and names the closed runs that it allows for. It says
  "don't ride" if that lift leads to no way home, even where another way leaves from its foot.
- If any other run, open or closed, has a closed run's name, a sign adds its ends, difficulty and
  minutes: "Vale run (Top to Vale, red, 9 min)". The line below the map gives just the name.
- The file counts as changed when it exists, and holds other bytes than this session last read or
  saved. The program doesn't load the changes. Within two seconds the map and the table of gates warn
  of them, until the file is put back or removed. "Not saved" takes the warning's place.
- `p` looks at the file each time. If it's changed, or is there but can't be read, `p` writes nothing
  and says why. A pipe can't be read again. While the file can't be read, the warning stays as it was.
- The program doesn't write over a changed file. From the next edit it shows "Not saved", as it does
  for any save that fails, and keeps trying. A file that's been removed is made again by the next
  save, or by printing the signs.
- A session that changed the area checks the file again at the end. If the area isn't there and can't
  be saved, it's kept in unsaved-areas/ and printed on standard output. The exit code is then 1,
  unless a signal ended the program. Unsaved work is still lost if the program is killed outright, or
  if the terminal is closed when no copy can be made, as on a full disk.
- A file with an unknown field, or one that breaks a rule above, is refused with the reason.
