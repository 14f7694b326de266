sides left, right
walk left to right: 0:30

costume coat: on 0:40 off 0:20, with dresser on 0:15 off 0:05
costume gown: on 1:30 off 0:40, with dresser on 0:30 off 0:10

character Guard: coat
character Thief: coat
character Queen: gown

actor Anke: Guard, Queen
actor Bo: anyone but Queen

scene The gate
  Guard: 0:00 left to 4:00 left
  Thief: 1:00 right to 4:30 right

scene The ball
  Queen: 5:10 right to 9:00 right
  Thief: 8:00 left to 12:00 left, in gown
