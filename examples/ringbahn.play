# Ringbahn: one night's lap of Berlin, for thirty-one characters and six actors.

sides left, right, house
walk left to right: 0:25   # behind the backdrop
walk left to house: 0:50   # through the foyer
walk right to house: 1:05

costume street: on 0:30 off 0:15, with dresser on 0:15 off 0:05
costume raincoat: on 0:20 off 0:10
costume uniform: on 1:10 off 0:30, with dresser on 0:25 off 0:10
costume overalls: on 0:50 off 0:30, with dresser on 0:20 off 0:10
costume suit: on 1:30 off 0:40, with dresser on 0:35 off 0:15
costume wedding dress: on 3:00 off 1:20, with dresser on 0:50 off 0:20
costume club gear: on 1:40 off 1:00, with dresser on 0:40 off 0:20
costume fur: on 2:00 off 0:50, with dresser on 0:35 off 0:15
costume wings: on 2:30 off 1:00, with dresser on 0:40 off 0:15
costume 1961: on 1:20 off 0:35, with dresser on 0:30 off 0:10
costume apron: on 0:25 off 0:10, with dresser on 0:10 off 0:05

character Mira: raincoat
character Driver: uniform
character Busker: street
character Bottle Collector: overalls
character Tourist: street
character Inspector: uniform
character Trainee: uniform
character Fare Dodger: street
character Bride: wedding dress
character Groom: suit
character Aunt Gül: suit
character Kebab Seller: apron
character Fox: fur
character Pilot: 1961
character Kite Flyer: street
character Landlord: suit
character Tenant: street
character Estate Agent: suit
character Marlene: club gear
character Bouncer: club gear
character Raver: club gear
character Night Nurse: apron
character Sleeper: street
character Boar: fur
character Track Worker: overalls
character Border Guard: uniform
character Young Oma: 1961
character Tunneller: 1961
character Angel: wings
character Baker: apron
character Cleaner: overalls

actor Anke: Mira, Young Oma, Night Nurse, Tenant
actor Bo: anyone but Mira, Busker, Marlene
actor Cem: anyone but Mira, Bride, Kebab Seller, Border Guard
actor Dascha: anyone but Boar, Fox
actor Emeka: anyone but Mira, Bouncer, Fare Dodger
actor Jördis: anyone but Mira, Angel, Busker

scene 1. Ostkreuz
  Driver: 0:00 left to 2:30 left
  Bottle Collector: 0:20 right to 5:40 right
  Mira: 1:00 house to 7:00 left
  Busker: 2:00 right to 6:30 house
  Tourist: 3:10 left to 6:50 right

scene 2. Treptower Park
  Mira: 7:20 left to 14:00 right
  Fare Dodger: 7:20 right to 12:10 house
  Inspector: 8:00 left to 13:40 left
  Trainee: 8:00 right to 13:50 left

scene 3. Sonnenallee
  Kebab Seller: 14:20 right to 21:00 right
  Groom: 14:30 house to 20:30 left
  Mira: 14:40 right to 21:00 left
  Bride: 15:10 left to 20:30 left
  Aunt Gül: 16:00 left to 20:00 right

scene 4. Tempelhof
  Fox: 21:20 left to 24:00 right
  Mira: 21:40 left to 28:30 right
  Kite Flyer: 22:00 right to 25:30 left
  Pilot: 23:30 house to 28:10 left

scene 5. Schöneberg
  Tenant: 28:50 right to 35:00 right
  Estate Agent: 28:50 left to 34:20 left
  Landlord: 29:40 left to 34:40 left
  Bottle Collector: 32:00 right to 33:30 house

scene 6. Bundesplatz
  Bouncer: 35:20 left to 41:30 left
  Mira: 35:30 house to 42:00 right
  Raver: 36:10 right to 41:00 house
  Marlene: 37:00 left to 42:00 left
  Tourist: 38:00 right to 40:00 right

scene 7. Westkreuz
  Sleeper: 42:20 right to 49:00 right
  Mira: 42:30 right to 49:00 left
  Night Nurse: 42:50 left to 48:00 left
  Inspector: 45:00 left to 47:30 right

scene 8. Jungfernheide
  Driver: 49:20 left to 55:00 left
  Track Worker: 49:40 right to 55:20 right
  Boar: 50:30 house to 54:00 right
  Mira: 51:00 left to 55:30 left
  Fox: 52:30 right to 54:00 right

scene 9. Gesundbrunnen
  Young Oma: 55:50 right to 64:00 right
  Mira: 56:00 left to 64:00 left
  Border Guard: 56:00 left to 62:00 left
  Tunneller: 56:30 right to 63:30 right

scene 10. Schönhauser Allee
  Mira: 64:20 left to 71:00 right
  Angel: 64:50 right to 70:30 left
  Bride: 66:00 left to 69:00 house
  Busker: 67:00 house to 71:00 right

scene 11. Ostkreuz again
  Cleaner: 71:20 left to 77:00 left
  Baker: 71:30 right to 76:00 right
  Mira: 71:40 right to 78:00 house
  Driver: 74:00 left to 78:00 left
  Fox: 77:10 right to 78:30 left
