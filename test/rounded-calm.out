3 Birch Lane: booked
  money      holds 1,300.00 from Utility, 1,450.50 from County
  materials  holds 10 loft roll
  installer  holds Ana on 2027-02-01
12 Alder Road: booked
  money      holds 1,500.00 from Utility, 2,700.00 from County
  materials  holds 10 loft roll
  installer  holds Ana on 2027-02-02
9 Fern Court: booked
  money      holds 100.00 from Utility, 99.99 from County
  materials  holds 10 loft roll
  installer  holds Ana on 2027-02-03
5 Hazel Row: booked
  money      holds 199.98 from County
  materials  holds 10 loft roll
  installer  holds Ana on 2027-02-04
2 Ivy Way: booked
  money      holds 0.00 from Utility
  materials  holds 10 loft roll
  installer  holds Ana on 2027-02-05

Budget             Supplied      Held      Left
County            12,000.00  4,450.47  7,549.53
Utility            5,000.00  2,900.00  2,100.00

Material           Supplied      Held      Left
loft roll                60        50        10

Installer's days   Supplied      Held      Left
Ana                       5         5         0

Settled after 4.322s, with 5 jobs booked and 0 undone.
30 messages sent, 0 lost, 0 repeated. 0 crashes.
