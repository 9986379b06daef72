Seconds  Node          Home           Event
  0.000  coordinator                  CRASHES before it can act
  0.838  coordinator                  restarts from what it had saved
  0.860  grant office  21 Elm Street  reserves 1,300.00 from Utility, 1,450.50 from County
  0.860  grant office                 CRASHES before it can send anything
  3.293  grant office                 restarts from what it had saved
  3.915  coordinator   21 Elm Street  moves on to the materials
  3.967  depot         21 Elm Street  refuses: only 20 loft roll left
  4.044  coordinator   21 Elm Street  cancels the money, because the depot refused
  5.122  grant office  21 Elm Street  releases 1,300.00 from Utility, 1,450.50 from County
 11.138  coordinator   21 Elm Street  marks the job UNDONE
 20.063  grant office  7 Dale View    reserves 1,300.00 from Utility, 1,800.00 from County
 20.139  coordinator   7 Dale View    moves on to the materials
 20.203  depot         7 Dale View    reserves 10 loft roll
 20.278  coordinator   7 Dale View    moves on to the installer
 20.330  scheduler     7 Dale View    reserves Ana on 2027-02-01
 21.359  coordinator   7 Dale View    marks the job BOOKED

21 Elm Street: undone, because the depot refused
  money      released 1,300.00 from Utility, 1,450.50 from County
  materials  refused: only 20 loft roll left
  installer  not asked for
7 Dale View: booked
  money      holds 1,300.00 from Utility, 1,800.00 from County
  materials  holds 10 loft roll
  installer  holds Ana on 2027-02-01

Budget            Supplied      Held      Left
County            9,000.00  1,800.00  7,200.00
Utility           1,350.00  1,300.00     50.00

Material          Supplied      Held      Left
loft roll               20        10        10

Installer's days  Supplied      Held      Left
Ana                      5         1         4

Settled after 21.359s, with 1 job booked and 1 undone.
22 messages sent, 5 lost, 2 repeated. 2 crashes.
