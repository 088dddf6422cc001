# Reviews

## 2027-01-08, at ee00aff
No bug was found.

### Tried
- About 860 drawn days through the routes, with some 14,700 accepted calls to ask for less among plans, cancellations and changes to pipes and plots. They included both changes of the clocks, and both ends of a day. They ran on a copy whose clock could be set. A separate model ran water through whichever schedule was in force in each minute. It found no overloaded pipe, dry start, changed past or lost liter, and no cut that moved a neighbor's watering.
- On the built server: strangers and technicians lowering a request, malformed bodies, huge numbers, odd names and dates, repeated idempotency keys, and lowering an order's request before changing the order.
- 40 rounds of eight cuts, two plans and a change to a pipe, all at once. The lowest accepted figure always held.
- The largest day, with up to 60 cuts at once. About half got 503, and none of those was saved. Killing the server while it planned for a tighter pipe left the old limit and schedule.

### For the owner to decide
README.md or NOTES.md names the first three. Unless it says otherwise, the farm is the ticket's: main carries 100 and fills in 10 minutes, north carries 60 and fills in 5, and Ana's tunnel and Bea's field each take 60 from north.

1. **Asking for less today can take a neighbor's planned water tomorrow.** On one day, Ana asks for 6 to 7, 3,600, `high`, and 9 to 10, 600. Bea asks for 6 to 7, 1,200, and 9 to 10, 3,600, `high`. Plan: Ana is short by a seventh, and Bea by a quarter. Both ask for 6 to 7, 3,600, on the next day. Plan that: Bea gets it all. Ana now lowers her first request to 1, so she counts as short by 600 of 601. When the next day is planned again, Ana gets all 3,600 and Bea nothing. That follows "Last time's shortfall goes by the new figures", but goes against "My asking for less takes no water from anyone else". Should lowering be able to raise a grower's share?
2. **A grower can be refused even one minute less, and the way round that costs a neighbor water.** This is NOTES.md's open question. Let the tunnel take 40, and let Carmen's plot take 60 from main. Ana asks for 6 to 7, 2,400, Bea for 7 to 8, 3,600, and Carmen for 6 to 7, 3,600. Plan: all are met. Ana gets 409 `needed_for_filling` for 600, and even for 2,360. If a technician cancels her request instead, Carmen loses 300 liters. It was rare on the drawn days, at 47 calls.
3. **The largest day can't be planned again while requests stream in.** `test/largest_day.py 24` got 503 after 60 seconds at "plan again", with up to 20 requests a second for later days. So slow/largest_day.sh still fails on the review's machine. Planning again took 17 seconds when quiet, which is longer than the 15 for which other writes wait, and 46 with just one request every five seconds. Lowering the pump's limit under that trickle took 33.
4. **A pipe counts as full while a turn holds it open, though no plot is watered.** Ana asks for 6 to 7, 3,600, and Bea for 7 to 8, 3,600. Plan, and Ana lowers hers to 2,760. Her watering ends at 06:46, and Bea's turn opens then and waters from 07:00. That's 14 minutes with no watering, where empty pipes take 15 to fill. A first plan does the same. The valves stay open and Bea's flow is reserved, so it looks safe. But NOTES.md says that a pipe is empty after one minute in which no plot is watered through it, and its open question offers counting an open pipe as full as a change. Is this what was meant?
