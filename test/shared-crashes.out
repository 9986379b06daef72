Seconds  Node          Home           Event
  0.000  coordinator   21 Elm Street  sends #1 to the grant office: reserve 3,000.00 from Utility, County
  0.000  coordinator   3 Birch Lane   sends #2 to the grant office: reserve 4,000.00 from Utility, County
  0.023  grant office  21 Elm Street  gets #1
  0.023  grant office  21 Elm Street  reserves 1,500.00 from Utility, 1,500.00 from County
  0.023  grant office  21 Elm Street  sends #3 to the coordinator: granted
  0.043  coordinator   21 Elm Street  gets #3
  0.043  coordinator   21 Elm Street  moves on to the materials
  0.043  coordinator   21 Elm Street  sends #4 to the depot: reserve 10 loft roll
  0.059  grant office  3 Birch Lane   gets #2
  0.059  grant office  3 Birch Lane   reserves 500.00 from Utility, 3,500.00 from County
  0.059  grant office  3 Birch Lane   sends #5 to the coordinator: granted
  0.111  depot         21 Elm Street  gets #4
  0.111  depot         21 Elm Street  reserves 10 loft roll
  0.111  depot         21 Elm Street  sends #6 to the coordinator: granted
  0.141  coordinator   21 Elm Street  gets #6
  0.141  coordinator   21 Elm Street  moves on to the installer
  0.141  coordinator   21 Elm Street  sends #7 to the scheduler: book an installer
  0.199  scheduler     21 Elm Street  gets #7
  0.199  scheduler     21 Elm Street  refuses: no installer free on the job's days
  0.199  scheduler     21 Elm Street  sends #8 to the coordinator: refused
  0.267  coordinator   21 Elm Street  gets #8
  0.267  coordinator   21 Elm Street  cancels the materials, because the scheduler refused
  0.267  coordinator   21 Elm Street  sends #9 to the depot: cancel
  0.327  depot         21 Elm Street  gets #9
  0.327  depot         21 Elm Street  releases 10 loft roll
  0.327  depot         21 Elm Street  sends #10 to the coordinator: canceled
  0.404  coordinator   21 Elm Street  gets #10
  0.404  coordinator   21 Elm Street  cancels the money, because the scheduler refused
  0.404  coordinator   21 Elm Street  sends #11 to the grant office: cancel
  0.404  coordinator                  CRASHES
  0.431  grant office  21 Elm Street  gets #11
  0.431  grant office  21 Elm Street  releases 1,500.00 from Utility, 1,500.00 from County
  0.431  grant office                 CRASHES before it can send anything
  1.137  grant office                 restarts from what it had saved
  3.359  coordinator                  restarts from what it had saved
  3.359  coordinator                  CRASHES before it can send anything
  5.971  coordinator                  restarts from what it had saved
  5.971  coordinator   21 Elm Street  sends #14 to the grant office: cancel
  6.021  coordinator   3 Birch Lane   sends #15 to the grant office: reserve 4,000.00 from Utility, County
  6.042  grant office  21 Elm Street  gets #14, which changes nothing
  6.042  grant office  21 Elm Street  sends #16 to the coordinator: canceled
  6.076  coordinator   21 Elm Street  gets #16
  6.076  coordinator   21 Elm Street  marks the job UNDONE
  6.088  grant office  3 Birch Lane   gets #15, which changes nothing
  6.088  grant office  3 Birch Lane   sends #17 to the coordinator: granted
  6.168  coordinator   3 Birch Lane   gets #17
  6.168  coordinator   3 Birch Lane   moves on to the materials
  6.168  coordinator   3 Birch Lane   sends #18 to the depot: reserve 10 loft roll
  6.218  depot         3 Birch Lane   gets #18
  6.218  depot         3 Birch Lane   reserves 10 loft roll
  6.218  depot         3 Birch Lane   sends #19 to the coordinator: granted
  6.245  coordinator   3 Birch Lane   gets #19
  6.245  coordinator   3 Birch Lane   moves on to the installer
  6.245  coordinator   3 Birch Lane   sends #20 to the scheduler: book an installer
  6.309  scheduler     3 Birch Lane   gets #20
  6.309  scheduler     3 Birch Lane   reserves Ana on 2027-02-01
  6.309  scheduler     3 Birch Lane   sends #21 to the coordinator: granted
  6.340  coordinator   3 Birch Lane   gets #21
  6.340  coordinator   3 Birch Lane   marks the job BOOKED
  6.340  coordinator                  CRASHES before it can send anything
  7.556  coordinator   3 Birch Lane   is down, and misses #5
 10.359  coordinator                  restarts from what it had saved

21 Elm Street: undone, because the scheduler refused
  money      released 1,500.00 from Utility, 1,500.00 from County
  materials  released 10 loft roll
  installer  refused: no installer free on the job's days
3 Birch Lane: booked
  money      holds 500.00 from Utility, 3,500.00 from County
  materials  holds 10 loft roll
  installer  holds Ana on 2027-02-01

Budget            Supplied      Held      Left
County            9,000.00  3,500.00  5,500.00
Utility           2,000.00    500.00  1,500.00

Material          Supplied      Held      Left
loft roll               20        10        10

Installer's days  Supplied      Held      Left
Ana                      2         1         1

Settled after 10.359s, with 1 job booked and 1 undone.
19 messages sent, 1 lost, 0 repeated. 4 crashes.
