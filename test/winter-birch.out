Seconds  Node          Home          Event
  1.025  grant office  3 Birch Lane  reserves 2,750.50 from Winter fund
  1.097  coordinator   3 Birch Lane  moves on to the materials
  2.097  coordinator   3 Birch Lane  cancels the materials, because no answer came from the depot in time
  2.138  depot         3 Birch Lane  saves a cancellation that came ahead of its request
  2.138  depot                       CRASHES
  2.167  coordinator   3 Birch Lane  cancels the money, because no answer came from the depot in time
  2.187  grant office  3 Birch Lane  releases 2,750.50 from Winter fund
  2.260  coordinator   3 Birch Lane  marks the job UNDONE
  3.108  coordinator                 CRASHES before it can act
  4.461  depot                       restarts from what it had saved
  6.243  coordinator                 restarts from what it had saved
  6.703  scheduler                   CRASHES before it can send anything
  7.293  coordinator                 CRASHES before it can act
  9.086  depot         3 Birch Lane  ignores late request #5, which is already canceled

3 Birch Lane: undone, because no answer came from the depot in time
  money      released 2,750.50 from Winter fund
  materials  canceled before any request arrived
  installer  not asked for
