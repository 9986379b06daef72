Seconds  Node          Home          Event
  2.820  grant office  3 Birch Lane  reserves 2,750.50 from Winter fund
  2.820  grant office                CRASHES
  2.894  coordinator   3 Birch Lane  moves on to the materials
  3.894  coordinator   3 Birch Lane  cancels the materials, because no answer came from the depot in time
  4.709  grant office                restarts from what it had saved
  4.942  depot         3 Birch Lane  saves a cancellation that came ahead of its request
  4.979  coordinator   3 Birch Lane  cancels the money, because no answer came from the depot in time
  5.014  grant office  3 Birch Lane  releases 2,750.50 from Winter fund
  5.094  coordinator   3 Birch Lane  marks the job UNDONE
  8.234  depot                       CRASHES before it can send anything
  8.253  depot                       restarts from what it had saved
 12.330  depot         3 Birch Lane  ignores late request #8, which is already canceled

3 Birch Lane: undone, because no answer came from the depot in time
  money      released 2,750.50 from Winter fund
  materials  canceled before any request arrived
  installer  not asked for
