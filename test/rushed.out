The play can't be cast with 2 actors. These scenes are why.

== The gate + The ball ==
Enter  From   Exit  To     As     In    Scene
 0:00  left   4:00  left   Guard  coat  The gate
 1:00  right  4:30  right  Thief  coat  The gate
 5:04  right  9:00  right  Queen  gown  The ball

At 1:00, 2 characters are on stage together: Guard and Thief.
Only Bo will play Thief.
Only Anke will play Queen.

Change and walk    At   Gap  Alone  With dresser
Guard to Queen   4:00  1:04   2:20          1:05  0:01 short
Thief to Queen   4:30  0:34   1:50          0:35  0:01 short

You need 1 more actor. Run again with --hire 1 for the plan.
