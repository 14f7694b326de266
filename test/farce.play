# A generated farce for 31 characters and 6 actors, whose costumes take so long that nearly every
# change needs the dresser. One hire is enough, but a casting with seven is far harder to find.
sides left, right
walk left to right: 0:39
costume k0: on 9:44 off 5:20, with dresser on 1:36 off 0:54
costume k1: on 12:56 off 3:56, with dresser on 0:56 off 0:16
costume k2: on 7:20 off 5:24, with dresser on 0:30 off 0:36
costume k3: on 6:36 off 2:44, with dresser on 0:24 off 0:16
costume k4: on 10:00 off 3:36, with dresser on 1:40 off 0:28
costume k5: on 7:56 off 5:28, with dresser on 1:08 off 0:56
costume k6: on 8:56 off 3:36, with dresser on 1:24 off 0:28
costume k7: on 10:24 off 4:44, with dresser on 1:10 off 0:18
character C0: k0
character C1: k1
character C2: k2
character C3: k3
character C4: k4
character C5: k5
character C6: k6
character C7: k7
character C8: k0
character C9: k1
character C10: k2
character C11: k3
character C12: k4
character C13: k5
character C14: k6
character C15: k7
character C16: k0
character C17: k1
character C18: k2
character C19: k3
character C20: k4
character C21: k5
character C22: k6
character C23: k7
character C24: k0
character C25: k1
character C26: k2
character C27: k3
character C28: k4
character C29: k5
character C30: k6
actor A0: anyone
actor A1: anyone but C2, C14, C9, C17, C16, C7
actor A2: anyone but C16, C21
actor A3: anyone but C23, C9, C19
actor A4: anyone but C4, C28, C24, C1, C29
actor A5: anyone but C30, C19, C12, C14, C16
scene S1
  C11: 0:18 right to 0:55 left
  C21: 0:13 right to 0:51 right
scene S2
  C21: 1:45 right to 2:30 left
  C22: 1:55 left to 2:37 left
scene S3
  C27: 3:34 left to 4:01 left
  C22: 3:26 left to 4:11 left
scene S4
  C11: 4:58 left to 6:47 right
  C23: 4:48 left to 6:28 right
scene S5
  C27: 8:05 right to 8:37 left
  C21: 7:54 left to 8:53 right
scene S6
  C8: 9:34 left to 10:23 right
  C30: 9:55 right to 10:40 right
  C21: 9:48 right to 10:40 right
scene S7
  C4: 11:23 left to 12:10 right
  C17: 11:00 left to 12:17 right
scene S8
  C26: 13:26 right to 14:02 right
  C15: 13:19 right to 13:50 left
  C28: 13:24 left to 13:59 left
  C6: 13:19 left to 14:02 left
scene S9
  C7: 15:00 right to 16:19 right
  C20: 15:20 right to 16:19 left
  C11: 15:04 right to 16:10 right
scene S10
  C19: 17:40 left to 18:16 left
  C25: 17:44 right to 18:16 left
scene S11
  C9: 18:50 left to 20:05 right
  C18: 19:11 left to 20:17 left
  C3: 18:50 right to 19:56 right
  C10: 18:50 right to 20:17 left
scene S12
  C14: 20:28 left to 21:54 right
  C5: 20:55 right to 22:10 right
  C0: 20:39 left to 21:49 left
  C27: 20:28 right to 21:48 right
scene S13
  C2: 23:04 right to 24:46 left
  C16: 23:04 left to 24:27 left
scene S14
  C9: 25:56 left to 27:15 left
  C11: 25:44 left to 26:58 right
  C23: 25:44 left to 27:15 right
scene S15
  C12: 27:34 left to 28:48 right
  C29: 27:40 right to 28:55 right
  C4: 27:41 right to 29:05 right
scene S16
  C24: 30:22 left to 31:59 right
  C1: 30:22 left to 31:59 left
  C13: 30:22 left to 31:51 right
