arrows  move the cursor           j  place a junction or a village
Tab     go to the next junction   l  draw a lift from this junction
Space   select a lift or a run    r  draw a run down from this junction
        that leaves from here     e  edit what's selected
Enter   show the route home       m  move this junction
v       choose the home village   d  delete what's selected
1 to 4  choose the skier's level  c  close the selected run, or open it
g       list the gates' times     u  undo
p       print the gates' signs    q  quit (changes are saved)

15:47     the last safe time to leave, with every queue allowed for
any time  no lift is needed to get home
░ no way  there's no way home at this level
▼         a closed run has made this time earlier

⌂ village   ╥ lift   ● green  ■ blue  ▲ red  ◆ black   ✕ closed run
A dotted run is closed or too hard. The way home is marked in yellow.
