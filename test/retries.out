Seconds  Node          Home          Event
  0.000  coordinator   3 Birch Lane  sends #1 to the grant office: reserve 4,000.00 from County (lost)
  1.000  coordinator   3 Birch Lane  sends #2 to the grant office: reserve 4,000.00 from County (lost)
  3.000  coordinator   3 Birch Lane  sends #3 to the grant office: reserve 4,000.00 from County (lost)
  7.000  coordinator   3 Birch Lane  sends #4 to the grant office: reserve 4,000.00 from County (lost)
 15.000  coordinator   3 Birch Lane  cancels the money, because no answer came from the grant office in time
 15.000  coordinator                 CRASHES before it can send anything
 15.213  coordinator                 restarts from what it had saved
 15.213  coordinator   3 Birch Lane  sends #6 to the grant office: cancel (lost)
 16.213  coordinator   3 Birch Lane  sends #7 to the grant office: cancel (lost)
 18.213  coordinator   3 Birch Lane  sends #8 to the grant office: cancel (lost)
 22.213  coordinator   3 Birch Lane  sends #9 to the grant office: cancel
 22.268  grant office  3 Birch Lane  gets #9
 22.268  grant office  3 Birch Lane  saves a cancellation that came ahead of its request
 22.268  grant office  3 Birch Lane  sends #10 to the coordinator: canceled
 22.319  coordinator   3 Birch Lane  gets #10
 22.319  coordinator   3 Birch Lane  marks the job UNDONE

3 Birch Lane: undone, because no answer came from the grant office in time
  money      canceled before any request arrived
  materials  not asked for
  installer  not asked for

Budget             Supplied  Held       Left
County            10,000.00  0.00  10,000.00

Material           Supplied  Held       Left
loft roll                40     0         40
draft strip               5     0          5

Installer's days   Supplied  Held       Left
Ana                       3     0          3

Settled after 22.319s, with 0 jobs booked and 1 undone.
9 messages sent, 7 lost, 0 repeated. 1 crash.
