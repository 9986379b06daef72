12 Alder Road: booked
  money      holds 1,500.00 from Utility, 2,000.00 from Winter fund, 700.00 from County
  materials  holds 10 loft roll
  installer  holds Ana on 2027-02-01
3 Birch Lane: booked
  money      holds 1,200.00 from Utility, 1,200.00 from Winter fund
  materials  holds 10 loft roll
  installer  holds Ben on 2027-02-01
21 Elm Street: undone, because the scheduler refused
  money      released 1,300.00 from Utility, 1,800.00 from Winter fund, 1,900.00 from County
  materials  released 10 loft roll
  installer  refused: no installer free on the job's days
48 Cedar Close: booked
  money      holds 2,000.00 from County
  materials  holds 10 loft roll
  installer  holds Ben on 2027-02-02
7 Dale View: undone, because the grant office refused
  money      refused: only 7,400.00 of 7,400.01 available: 1,300.00 from Utility, 1,800.00 from Winter fund, 4,300.00 from County
  materials  not asked for
  installer  not asked for
9 Fern Court: booked
  money      holds 1,300.00 from Utility, 1,800.00 from Winter fund, 4,300.00 from County
  materials  holds 10 loft roll
  installer  holds Ana on 2027-02-03
2 Gorse Way: undone, because the grant office refused
  money      refused: only 0.00 of 500.00 available: 0.00 from Utility
  materials  not asked for
  installer  not asked for
5 Hazel Row: undone, because the grant office refused
  money      refused: only 0.00 from County left
  materials  not asked for
  installer  not asked for

Budget            Supplied      Held  Left
County            7,000.00  7,000.00  0.00
Winter fund       5,000.00  5,000.00  0.00
Utility           4,000.00  4,000.00  0.00

Material          Supplied      Held  Left
loft roll               60        40    20

Installer's days  Supplied      Held  Left
Ana                      3         2     1
Ben                      3         2     1

Settled after 7.104s, with 4 jobs booked and 4 undone.
40 messages sent, 0 lost, 0 repeated. 0 crashes.
