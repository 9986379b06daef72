12 Alder Road: booked
  money      holds 4,200.00 from County
  materials  holds 14 loft roll, 6 draft strip
  installer  holds Ana on 2027-02-01
3 Birch Lane: booked
  money      holds 2,750.50 from Winter fund
  materials  holds 12 cavity fill
  installer  holds Ana on 2027-02-03
48 Cedar Close: undone, because the grant office refused
  money      refused: only 7,800.00 from County left
  materials  not asked for
  installer  not asked for
7 Dale View: undone, because the depot refused
  money      released 3,100.00 from Winter fund
  materials  refused: only 8 cavity fill left
  installer  not asked for
21 Elm Street: undone, because the scheduler refused
  money      released 3,600.00 from County
  materials  released 12 loft roll
  installer  refused: no installer free on the job's days
9 Fern Court: booked
  money      holds 1,850.00 from County
  materials  holds 8 loft roll, 10 draft strip
  installer  holds Ben on 2027-02-10

Budget             Supplied      Held      Left
County            12,000.00  6,050.00  5,950.00
Winter fund        6,000.00  2,750.50  3,249.50

Material           Supplied      Held      Left
loft roll                40        22        18
cavity fill              20        12         8
draft strip              30        16        14

Installer's days   Supplied      Held      Left
Ana                       2         2         0
Ben                       2         1         1

Settled after 5.338s, with 3 jobs booked and 3 undone.
36 messages sent, 0 lost, 0 repeated. 0 crashes.
