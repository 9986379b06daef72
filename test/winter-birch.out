Seconds  Node          Home          Event
  1.060  grant office  3 Birch Lane  reserves 2,750.50 from Winter fund
  1.089  coordinator   3 Birch Lane  moves on to the materials
  2.089  coordinator   3 Birch Lane  cancels the materials, because no answer came from the depot in time
  2.100  coordinator                 CRASHES before it can send anything
  2.119  depot         3 Birch Lane  saves a cancellation that came ahead of its request
  2.999  coordinator                 restarts from what it had saved
  3.095  coordinator   3 Birch Lane  cancels the money, because no answer came from the depot in time
  3.128  grant office  3 Birch Lane  releases 2,750.50 from Winter fund
  3.169  coordinator   3 Birch Lane  marks the job UNDONE
  3.171  depot                       CRASHES before it can act
  6.041  depot                       restarts from what it had saved
  7.202  coordinator                 CRASHES
  7.402  depot         3 Birch Lane  ignores late request #6, which is already canceled

3 Birch Lane: undone, because no answer came from the depot in time
  money      released 2,750.50 from Winter fund
  materials  canceled before any request arrived
  installer  not asked for
