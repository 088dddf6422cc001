# Reviews

## 2027-01-08, at ee00aff
No bug was found.

### Tried
- About 860 drawn days through the routes, with some 14,700 accepted calls to ask for less among plans, cancellations and changes to pipes and plots. They included both changes of the clocks, and both ends of a day. They ran on a copy whose clock could be set. A separate model ran water through whichever schedule was in force in each minute. It found no overloaded pipe, dry start, changed past or lost liter, and no cut that moved a neighbor's watering.
- On the built server: strangers and technicians lowering a request, malformed bodies, huge numbers, odd names and dates, repeated idempotency keys, and lowering an order's request before changing the order.
- 40 rounds of eight cuts, two plans and a change to a pipe, all at once. The lowest accepted figure always held.
- The largest day, with up to 60 cuts at once. About half got 503, and none of those was saved. Killing the server while it planned for a tighter pipe left the old limit and schedule.

### For the owner to decide
README.md or NOTES.md names the first three. Unless it says otherwise, the farm is the ticket's: main carries 100 and fills in 10 minutes, north carries 60 and fills in 5, and Ana's tunnel and Bea's field each take 60 from north.

1. **Asking for less today can take a neighbor's planned water tomorrow.** On one day, Ana asks for 6 to 7, 3,600, `high`, and 9 to 10, 600. Bea asks for 6 to 7, 1,200, and 9 to 10, 3,600, `high`. Plan: Ana is short by a seventh, and Bea by a quarter. Both ask for 6 to 7, 3,600, on the next day. Plan that: Bea gets it all. Ana now lowers her first request to 1, so she counts as short by 600 of 601. When the next day is planned again, Ana gets all 3,600 and Bea nothing. That follows "Last time's shortfall goes by the new figures", but goes against "My asking for less takes no water from anyone else". Should lowering be able to raise a grower's share?
2. **A grower can be refused even one minute less, and the way round that costs a neighbor water.** This is NOTES.md's open question. Let the tunnel take 40, and let Carmen's plot take 60 from main. Ana asks for 6 to 7, 2,400, Bea for 7 to 8, 3,600, and Carmen for 6 to 7, 3,600. Plan: all are met. Ana gets 409 `needed_for_filling` for 600, and even for 2,360. If a technician cancels her request instead, Carmen loses 300 liters. It was rare on the drawn days, at 47 calls.
3. **The largest day can't be planned again while requests stream in.** `test/largest_day.py 24` got 503 after 60 seconds at "plan again", with up to 20 requests a second for later days. So slow/largest_day.sh still fails on the review's machine. Planning again took 17 seconds when quiet, which is longer than the 15 for which other writes wait, and 46 with just one request every five seconds. Lowering the pump's limit under that trickle took 33.
4. **A pipe counts as full while a turn holds it open, though no plot is watered.** Ana asks for 6 to 7, 3,600, and Bea for 7 to 8, 3,600. Plan, and Ana lowers hers to 2,760. Her watering ends at 06:46, and Bea's turn opens then and waters from 07:00. That's 14 minutes with no watering, where empty pipes take 15 to fill. A first plan does the same. The valves stay open and Bea's flow is reserved, so it looks safe. But NOTES.md says that a pipe is empty after one minute in which no plot is watered through it, and its open question offers counting an open pipe as full as a change. Is this what was meant?

## 2027-01-08, at c86b105
This looked where the last review didn't: who gets water, which pipe is named, orders, and a season's data. It found one bug, which costs nobody water.

### Bug: a request can name a pipe that has room for it
Main carries 150 and fills in 60 minutes. North hangs from main, carries 40 and fills in 0. Ana's plot takes 100 from main, Dan's and Bea's each take 40 from north, and Carmen's takes 40 from main. Nobody was shorted before. They make these `normal` requests in order, for a day that hasn't begun, and it's planned once.

| Grower | Hours | Liters | Fills at | Waters |
|-|-|-|-|-|
| Ana | 7 to 8 | 6,000 | 07:00 | 07:00–08:00 |
| Dan | 6 to 7 | 2,400 | 05:00 | 06:00–07:00 |
| Bea | 6 to 7 | 2,400 | | nothing |
| Carmen | 6 to 7 | 2,400 | 05:00 | 06:00–07:00 |

- **The right answer:** Bea is limited by the `capacity` of north, which Dan fills for her whole hour. Main carries 80 of its 150 from 05:00 to 07:00, so it has room for her 40 throughout. SPEC.md asks for the pipe that limits the request, and NOTES.md counts "not filling that has made way", as Ana's has.
- **What the program did:** it gave `capacity` of main. Planning again with nothing changed gives the same turns, and names north. Raising main to 1,000 then gets Bea nothing, while raising north meets her.
- **With shorter filling times:** let main fill in 15, and move Dan to a pipe below north that carries 40 and fills in 15. Dan asks for 7 to 8 instead. Bea waters 06:00–06:45, when Dan's filling takes north, and is again told main.

README.md says that the tests allow for "turns that may since have made way".

### Tried
- About 1,350 drawn days and 26,000 plans through the routes, on a copy whose clock could be set, with orders, cancellations, cuts and changes as time passed. There was no 500, overloaded pipe or lost liter, and no repeated plan broke rule 11 or 12. Five plans left a request short of room that those ahead didn't use, and each looked like the owner's decision on freed minutes. A rough check of the reasons flagged 144 days. I read six, and one led to the bug.
- Two copies of the built server on one database, with 60 rounds of orders, requests, plans, changes and deletions at once. Each plot that remained had one order and one request. A token that one copy ended or replaced was refused by the other, and both carried on when their database connections were cut.
- A grower and a technician each kept sending a body for 45 seconds after their tokens were ended. Both got 503, and nothing was saved.
- Paging through the lists, bad and strangers' changes to orders, and 48 orders in the same hour that each skip 365 days.
- Six shapes of farm with 1,000 plots and up to 16,000 requests. No plan took over 9 seconds. With 90 days of history copied in by SQL (1.4 million requests), a plan took 13, a cut 1, and a change that planned two days 30.
- The two parts of slow/largest_day.sh that the last review left. `test/largest_schedule.py 24` passed. `test/largest_orders.py 24` got 503 after 60 seconds under its stream of requests, like that review's third case.

### For the owner to decide
Both follow NOTES.md or README.md.

1. **Widening the pipe that's named may give no water at all.** Main carries 100 and north 50. Ana's plot takes 60 from main, and Bea's takes 60 from north. Both ask for 6 to 7, 3,600, Ana first. Bea is told main, since a tie goes to the pipe nearer the pump. With main at 1,000 she still gets nothing, as her plot can never be watered through north. Likewise, the bug's day without Carmen names main, for filling that could have made way. Should a pipe that's too narrow for the plot, or that's full of watering, be named first?
2. **Cancelling a `low` request can short a `high` one that was met without it.** Main carries 100 and fills in 30 minutes, and two plots each take 60 from it. Ana asks for 7 to 8, 3,600, `high`, and is planned to fill from 06:30. At 06:08 Bea asks for 6 to 7, 1,200, `low`. The new plan has Bea fill from 06:10 and water from 06:40, and moves Ana's filling to 07:00. At 06:35 a technician cancels Bea's request, and gets 204. Main has been filling for 25 minutes, but Ana has to fill it afresh from 06:37, and loses 420 liters. This ran on the copy with a clock. A cancellation cost the first request water on four of the drawn days. Should the technician be warned, or Ana take over that filling?
