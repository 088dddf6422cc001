# Notes

## Open questions
There are none.

## Rules that must always hold
1. The combined flow through a pipe never exceeds its limit in any minute.
2. Watering starts only after every pipe above the plot has had time to fill.
3. Scheduled and unmet liters add up exactly to each request.
4. My plot is only watered within the hours that I chose. Once I've asked for less, it gets no more than that.
5. I get all the water that's left by the requests ahead of mine: those that are more urgent, or as urgent and shorted more last time. A turn that one of them counts on to fill its pipes may stay for its sake. Minutes that are freed by asking for less wait for the next plan.
6. If I'm shorted, I'm told which pipe was in the way. A plan doesn't newly blame a pipe that those ahead of me left room in, when they left none in another of mine.
7. My turn is never cut short to fill a pipe that it keeps full, and giving me those minutes takes no water from anyone ahead of me.
8. While the last plan can still run, a new one takes water from me only if a request ahead of mine gains some, and moves my watering only if somebody gains.
9. Once a request is filling, cancelling it takes water from me only if a request ahead of mine gains some.
10. My asking for less takes no planned water from anyone else, and lowering a planned request never makes me count as more shorted.
11. My order makes exactly one request for each day that it covers when planned, or none if my plot already had one in those hours, however plans repeat, race or fail.
12. Changing or deleting my order never changes water that's already planned.
13. No other grower can see or change my plots, requests and orders.
14. A token that's been ended opens nothing.

## Other rules
The owner has decided those that are marked *(decided)*.

### Filling
- Pipes fill one after another from the pump, filling draws the plot's whole flow, and a pipe is empty after one minute in which no plot is watered through it. But a turn that opens while its pipes are full keeps them full for itself until it waters. *(decided)*
- Pipes may fill before the chosen hours, but not before midnight, so rule 7 holds within a day. *(decided)*

### Who is served first
- "Shorted last time" is the share of a grower's liters that went unmet on the last earlier day for which they had a planned request, in millionths, rounded up. A lowered request goes by its new figure, but liters that were cut from its planned watering count as asked for and delivered, unless the cut was saved before the program recorded them. A cancelled request counts for nothing, even its liters that were cut. *(decided)*
- Growers judge their own urgency. Nothing stops one from always saying `high`, or from asking for more than they need so as to count as shorted. *(decided)*

### Placing turns
- A request gets one unbroken turn if any gap holds it, and otherwise the longest gaps.
- New turns are as early as they can be, unless that leaves someone short. Then the planner also tries moving requests with hours to spare, and keeps the better plan. If neither is better, it prefers one in which no turn had to open later. It doesn't search for the best plan of all.
- One plan is better than another if it gives more liters to the highest-ranked request whose liters differ, in the present order of service.
- A request that would be short may use minutes in which another turn was to be filling, if that turn can open later and still start on time. Each turn that's in the way then opens as late as it can, and only its `fills_at` moves.
- If a request's watering frees the minute at which one ahead of it had to stop, that one runs on before anyone else is served, as a second turn that starts when the first ends. Within one plan, it isn't given an earlier start or a separate turn. *(decided)*

### Planning again
- Water that's delivered before a new plan takes over is kept, and a turn that's watering shows as two, which meet at that minute. A turn that's only filling carries on, if the requests ahead of it leave room. It has to fill again if the change is to its plot's pipe or flow, or lengthens the filling time of one of its pipes and the turn isn't kept.
- The last plan's turns keep their watering times and liters, and requests that are new or short get the room that's left. Any that are still short then take water from those behind them. The day is also planned afresh, and that's used only if it's better. So a plan can improve with nothing changed.
- A request that takes water from those behind it is placed anew, where it's least in their way. One that loses room keeps each turn that can still start on time, for as long as it fits, and the rest of it is placed likewise.
- The day is just planned afresh if the last plan's remaining turns would overload a pipe, or water through one that isn't full when opened as planned, or if one's plot has a new pipe or flow.
- So it is if a pipe is lengthened while a turn is filling both it and one above it, and the turn has too little time left to fill all but the first of its pipes again. Earlier filling times aren't recorded, so the upper pipe may have been shortened since the turn opened, and rule 2 comes first. *(decided)*
- Lowering a pipe's limit or lengthening its filling time plans again each day on which it's still to carry water. So does changing a plot's pipe or flow, for each day on which its planned hours aren't over. The days go in order, and the old figures hold until the new plan takes over.
- Planning a day again doesn't change later days that are already planned.

### The reason for a shortfall
- The pipe that's named had no room for the most of the chosen minutes, or failing that, of the filling time before them, counted from the minute when the plan takes over. A tie goes to one whose limit is below the plot's flow, then to the one that watering alone blocked for more of those minutes, and then to the one nearer the pump.
- Only the turns of the requests ahead count, as the saved schedule shows them. If they leave room in every pipe, they count as they stood when the request was served or ran on, and failing that, so do the turns that stay for their sake.
- If every pipe had room, the reason is `filling`. It names the pipe that's slowest to fill, and of equally slow ones, the one nearer the pump.
- If a late plan or a lower flow leaves the hours too short even with the valve open throughout, the reason is `hours`. *(decided)*
- If a new plan gives a request every minute that's left of its hours and it's still short, it keeps the last plan's reason and pipe, even if the plot has since moved, unless its valve is open for the whole of its hours. A last reason of `capacity` is also kept in place of `filling`, if the minutes that it has already missed cost it more water than that filling does.
- Only the last plan's reason is recorded. So a request can go on naming a pipe that was only to be full later, for a request that's since been cancelled. Or it can name one that's in its way for a few more minutes, in place of one that cost it an hour. *(decided)*

### Asking for less, and cancelling
- After a cut, a turn that counted on the lost watering opens earlier by as little as it can, and any turn whose filling is then in the way opens as late as it can. The day's `planned_at` stays. If they can't all fit, the cut is refused. *(decided)*
- `needed_for_filling` comes after every other refusal. Anyone but a request's grower gets 404 for lowering it, whatever fields they send.
- When a cancellation is judged, a request that was pending, or that an order makes in the new plan, counts as gaining, even if it waters at another time of day. *(decided)*

### Requests and orders
- A request is for whole hours of one day, so watering across midnight takes two. An hour that the clocks skip has no minutes, and one that they repeat has 120.
- A request gets 409 `overlap` if its plot has another in those hours, and 422 `too_many_liters` if it's for more than its plot can take in what's left of them.
- An order's chance at a day is the first saved plan that finds it covering that day. Its request keeps its place in the order of service even if the order is then changed or deleted.
- An order may cover no day at all, and skip days outside its range. The limit on `skip_days` counts them as they're sent, with any repeats.
- A change may move an order's `last_day` into the past, as far as its `first_day`, or extend an order that has ended.
- A change to an order may add hours that are over. If today is then planned again, and the order hasn't had its chance, its request is wholly unmet and its grower counts as shorted. *(decided)*
- An order that has several faults is refused for the first of these: a 400, `too_soon`, `too_far_ahead`, `too_many_liters`, `too_many_orders`, `overlap`.

### Accounts and names
- Growers may infer things about the others' requests, though rule 13 keeps the requests themselves hidden. Orders and requests take their ids from one series, whose gaps show how many there are. A grower's own turns and limiting pipe show when shared pipes are busy or full. *(decided)*
- A call that's under way when its token ends may finish, unless it would add an account or change a token. Then it gets 401.
- A new or changed name that's taken gets 409 `name_taken`.
