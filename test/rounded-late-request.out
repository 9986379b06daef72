Seconds  Node          Home         Event
  1.000  coordinator                CRASHES before it can act
  1.036  grant office  7 Dale View  reserves 1,300.00 from Utility, 1,450.50 from County
  2.083  scheduler                  restarts from what it had saved
  3.207  coordinator                restarts from what it had saved
  3.509  coordinator   7 Dale View  moves on to the materials
  3.576  depot         7 Dale View  reserves 10 loft roll
  3.601  coordinator   7 Dale View  moves on to the installer
  4.601  coordinator   7 Dale View  cancels the installer, because no answer came from the scheduler in time
  4.638  scheduler     7 Dale View  saves a cancellation that came ahead of its request
  4.691  coordinator                CRASHES before it can act
  6.665  coordinator                restarts from what it had saved
  6.763  scheduler                  CRASHES before it can send anything
  6.971  scheduler                  restarts from what it had saved
  7.831  coordinator   7 Dale View  cancels the materials, because no answer came from the scheduler in time
  7.852  coordinator                CRASHES before it can send anything
  7.889  depot         7 Dale View  releases 10 loft roll
 10.516  coordinator                restarts from what it had saved
 10.582  depot                      CRASHES
 10.884  depot                      restarts from what it had saved
 11.602  coordinator   7 Dale View  cancels the money, because no answer came from the scheduler in time
 11.679  grant office  7 Dale View  releases 1,300.00 from Utility, 1,450.50 from County
 11.679  grant office               CRASHES before it can send anything
 12.602  coordinator                CRASHES before it can send anything
 12.947  coordinator                restarts from what it had saved
 15.572  grant office               restarts from what it had saved
 16.913  scheduler     7 Dale View  ignores late request #14, which is already canceled
 17.528  coordinator                CRASHES before it can send anything
 19.463  coordinator                restarts from what it had saved
 20.463  coordinator                CRASHES
 20.499  grant office               CRASHES before it can send anything
 21.545  grant office               restarts from what it had saved
 22.247  coordinator                restarts from what it had saved
 22.360  coordinator   7 Dale View  marks the job UNDONE
 24.543  coordinator                CRASHES before it can send anything
 26.149  coordinator                restarts from what it had saved

7 Dale View: undone, because no answer came from the scheduler in time
  money      released 1,300.00 from Utility, 1,450.50 from County
  materials  released 10 loft roll
  installer  canceled before any request arrived
