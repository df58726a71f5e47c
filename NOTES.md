# Notes

## Open questions about the spec
- **Is boarding in the closing minute "before it closes"?** We say no, which is the safer reading.
  A lift that closes at 16:30 takes its last rider at 16:29, so with a queue of 10 minutes its gate
  has to be reached by 16:19.
- **Is there a time by which everyone must be home?** The spec gives closing times only to lifts.
  So a junction from which the skier can get home on runs alone is labeled "any time", and darkness
  and the patrol's last sweep aren't counted.
- **What is a gate's warning time?** We take it to be the last minute to join that lift's queue,
  ride it, and still get home. That can be long before the lift closes.

## Rules that must always hold
1. If I leave at the time shown, or earlier, and follow the route shown, I get home. I'm through
   the queue of every lift on the way before it closes.
2. I'm never sent up a run, down a closed one, or down one that's above my level.
3. The time shown is the last one that works, and a place is shaded only if there's no way home
   from it at any time of day.
4. Closing a run never makes any time later.
5. If I join a lift's queue by the time on its sign, I can ride it and still get home.
6. The area that I drew isn't lost or damaged: it reads back as I left it, and a file that the
   program can't read is left alone.

## Other rules
- Times are whole minutes of one day, 00:00 to 23:59. A way home that would mean leaving before
  00:00 counts as none. Lifts have no opening time.
