== The cast ==
Actor  On stage  Roles
Anke       7:50  Guard, Queen
Bo         7:30  Thief

No casting that works shares the stage time more evenly.

== Anke ==
Enter  From   Exit  To     As     In    Scene
 0:00  left   4:00  left   Guard  coat  The gate
         > change WITH THE DRESSER at left (4:00 to 4:35), walk to right (0:30), 0:05 to spare
 5:10  right  9:00  right  Queen  gown  The ball

== Bo ==
Enter  From    Exit  To     As     In    Scene
 1:00  right   4:30  right  Thief  coat  The gate
         > change (1:50), walk to left (0:30), 1:10 to spare
 8:00  left   12:00  left   Thief  gown  The ball

== The dresser ==
From  Until  Side  Actor  Change        To spare  Alone
4:00   4:35  left  Anke   coat to gown      0:05  1:10 late
