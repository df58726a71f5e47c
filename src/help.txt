arrows  move the cursor           j  place a junction or a village
Tab     go to the next junction   l  draw a lift from this junction
Space   select a lift or a run    r  draw a run down from this junction
        that leaves from here     e  edit what's selected
Enter   show the route home       m  move this junction
v       choose the home village   d  delete what's selected
1 to 4  choose the skier's level  c  close the selected run, or open it
g       list the gates' times     t  set dusk and the margin
p       print the gates' signs    u  undo    q  quit (changes are saved)

15:47     the last safe time to leave, with every queue allowed for
any time  no dusk, and the way home has no lift and no run that closes
░ no way  there's no way home at this level that keeps the margin
▼         a closed run has made this time earlier
closes    a lift has to be boarded, or a run started, before then (e)
dusk      every run has to be finished by then, but lifts go on (t)
margin    minutes a skier may lose, in total, and still get home (t)
signs     warning times are rounded down to a five-minute mark (p)
⌂ village   ╥ lift   ● green  ■ blue  ▲ red  ◆ black   ✕ closed run
A dotted run is closed or too hard. The way home is marked in yellow.
