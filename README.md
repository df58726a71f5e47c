# Last Lift Home

Draw a ski area's lifts and runs in the terminal, and see the latest time that a skier of each
ability can leave any junction and still get home. Places with no way back are shaded. Close a run to
see what that changes, and print a sign with the warning times for each lift gate.

    stet build
    tmp/main resort.json

The file is made if it's new, and each change is saved as you go. The terminal should have at least
80 columns and 24 rows. Press `?` for all of the keys and symbols.

**To look around,** press `x` on the empty map for an example area.
- `v` chooses the home village, and `1` to `4` the level, from green to black.
- The arrows and Tab move the cursor, and Enter shows the way home from a junction.
- Space selects a lift or a run that leaves the junction, and `c` closes that run or opens it. Times
  that a closure has changed are marked ▼.
- `g` lists the gates' warning times, and `p` prints the signs to gate-signs.txt, replacing what was
  there. To choose another file, run `tmp/main --signs signs.txt resort.json`.

**To draw,** press `j` to place a junction, and answer `y` to make it a village. On a junction, press
`l` for a lift or `r` for a run, go to the other end, and press Enter. `e` edits, `m` moves, `d`
deletes and `u` undoes. The file is JSON that can be edited by hand, as in src/example.json.

## What's proved
These hold for every area, village and level. src/journey.stet says what "gets home" means.
- A skier who leaves a junction by its time, and follows its route, gets home. They're through every
  queue before that lift closes, and take only runs that are open, downhill and within their level.
- After that time no route gets them home, and where there's "no way" none does at any time.
- The same two things hold of the warning time for joining each lift's queue.
- Closing a run makes no junction's time and no warning time later.
- No edit or file can give an area a run that doesn't go downhill.
- The search for the times ends, and no route goes round in a circle.

## What's only tested
The proofs are about the times and routes as they're worked out. Putting them on the map, in the
shading, in a route's steps and on the signs is only tested. So are the keys, the forms, undo, and
reading and saving the file, which is tried with a full disk, crashes and two planners at once. The
times are also compared with a plain search of every route on random areas, and the built program is
run on an area of 2,000 junctions and 6,000 lifts and runs.
