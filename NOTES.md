# Notes

## Open questions
- **Should a pending request let a cancellation through?** Cancelling a request that's filling is refused only if the highest-ranked request whose liters change would lose some. The new plan also serves requests that were pending, and those that orders make, which count as gaining. So if one of those is ahead of me, I can lose water to the cancellation, even though it waters at another time of day. That meets rule 19 as it's worded. The other way is to leave such requests out of the comparison.

## Rules that must always hold
1. The combined flow through a pipe never exceeds its limit in any minute.
2. Watering starts only after every pipe above the plot has had time to fill.
3. Scheduled and unmet liters add up exactly to each request.
4. My plot is only watered within the hours that I chose.
5. I get all the water that's left by the requests ahead of mine: those that are more urgent, or as urgent and shorted more last time. A turn that one of them counts on to fill its pipes may stay for its sake. Minutes that are freed by asking for less wait for the next plan.
6. If I'm shorted, I'm told which pipe was in the way.
7. No other grower can see or change my plots and requests.
8. My turn is never cut short to fill a pipe that it keeps full.
9. Giving me those minutes takes no water from anyone ahead of me, overloads no pipe, and starts nobody's watering before their pipes are full.
10. A token that's been ended opens nothing.
11. While the last plan can still run, a new one takes water from me only if a request ahead of mine gains some.
12. While it can, my watering times stay as they were unless somebody gains water by a change of plan.
13. My order makes exactly one request for each day that it covers when planned, or none if my plot already had one in those hours, however plans repeat, race or fail.
14. Changing or deleting my order never changes water that's already planned.
15. No other grower can see or change my orders.
16. Once I've asked for less, my plot gets no more than that.
17. My asking for less takes no water from anyone else.
18. Lowering a planned request never makes me count as more shorted.
19. Once a request is filling, cancelling it takes water from me only if a request ahead of mine gains some.
20. A plan doesn't newly blame a pipe that those ahead of me left room in, when they left none in another of mine.

## Other rules
The owner has decided these:
- Pipes fill one after another from the pump, filling draws the plot's whole flow, and a pipe is empty after one minute in which no plot is watered through it. But a turn that opens while its pipes are full keeps them full for itself until it waters, though no plot is watered meanwhile.
- A cut that leaves a neighbor no room to fill its pipes is refused, with `needed_for_filling`.
- "Shorted last time" is the share of a grower's liters that went unmet on the last earlier day for which they had a planned request. It only orders requests of equal urgency.
- For that share alone, liters that were cut from planned watering count as asked for and delivered, however often the day is planned again. Unmet liters that are given up come off both figures, and a pending request goes by its new figure. Cuts that were saved before the program recorded them aren't counted.
- A shortfall that comes from planning late, or from lowering a plot's flow, so that the hours are too short even with the valve open throughout, has the reason `hours` and names no pipe.
- Growers judge their own urgency. Nothing stops one from always saying `high`, or from asking for more than they need so as to count as shorted.
- Minutes that a request frees give no new turn to one ahead of it, within one plan. If that one's turn was cut short in those minutes it runs on, but it isn't given an earlier start or a separate turn.
- Growers may infer things about the others' requests, though rule 7 keeps the requests themselves hidden. Gaps in ids show how many there are, and a grower's own turns and limiting pipe show when shared pipes are busy or full.
- Each day begins with its pipes empty, so rule 8 holds within a day. A plot that asks for 23 to 24 and then 0 to 1 loses its filling time.
- Only the last plan's reason is recorded. So after a new plan, a request can go on naming a pipe that was only to be full later, for a request that's since been cancelled. Or it can name one that's in its way for a few more minutes, in place of one that cost it an hour.
- A tighter pipe whose days can't be planned in a minute isn't saved. It gets 503, and the old figures stay.
- Growers' calls aren't limited.
- Earlier filling times aren't recorded, so in one case a day is planned afresh though its last plan might have run. A pipe is lengthened while a turn is filling both it and one above it, and the turn has too little time left to fill all but the first of its pipes again. The new figures may say that it's in time, but that's false if the upper pipe was shortened after the turn opened, and rule 2 comes first.
- A change to an order may add hours that are over. If today is then planned again, and the order hasn't had its chance, its request is wholly unmet and its grower counts as shorted.

The rest:
- A call that's under way when its token ends may finish, unless it would add an account or change a token. Then it gets 401.
- Shares of unmet liters are compared in millionths, rounded up.
- Days and hours are those of mainland Spain. An hour that the clocks skip has no minutes, and one that they repeat has 120.
- A request is for whole hours of one day, so watering across midnight takes two requests. A plot's requests can't overlap, and one that would gets 409 with the code `overlap`.
- A new or changed name that's taken gets 409 with the code `name_taken`.
- A request for more than its plot can take in what's left of the chosen hours is refused, since no pipe would be to blame.
- After urgency and last time's shortfall, whoever asked first is served first. An order's request counts as asked when the order was created, even if that's since been changed or deleted. Orders and requests take their ids from one series, so each leaves gaps in the other's.
- An order's chance at a day is the first saved plan, by any call, that finds it covering that day. Its request has the order's figures at that time, and its full liters however little time is left.
- An order may cover no day at all, and skip days outside its range. The limit of 366 `skip_days` counts them as they're sent, with any repeats.
- A change may move an order's `last_day` into the past, as far as its `first_day`, or extend an order that has ended.
- An order that has several faults is refused for the first of these: a 400, `too_soon`, `too_far_ahead`, `too_many_liters`, `too_many_orders`, `overlap`.
- A request gets one unbroken turn if any gap holds it, and otherwise the longest gaps. Pipes may fill before the chosen hours, but not before midnight.
- A request that would be short may use minutes in which another turn was to be filling, if that turn can open later and still start on time, because this request or another keeps its pipes full. Each turn that's in the way then opens as late as it can, and only its `fills_at` moves.
- If a request's watering frees the minute at which one ahead of it was cut short, that one runs on before anyone else is served. This shows as a second turn that starts as the first ends.
- The pipe that's named is the one that had no room for the most of the chosen minutes, or failing that, of the filling time before them. A tie goes to one whose limit is below the plot's flow, then to the one that watering alone blocked for more of those minutes, and then to the one nearer the pump. Only the turns of the requests ahead count, as the saved schedule shows them, whoever their filling made way for. If they leave room in every pipe, they count as they stood when the request was served, and failing that, so do the turns that stay for their sake. A new plan counts from the minute when it takes over.
- A new plan takes over at the first whole minute that's over 60 seconds away. Water delivered by then is kept. A turn that's only filling by then carries on, if the requests ahead of it leave room. It has to fill again if the change is to its plot's pipe or flow, or lengthens the filling time of one of its pipes and the turn isn't kept. A turn that's watering shows as two, which meet at that minute.
- One plan is better than another if it gives more liters to the highest-ranked request whose liters differ, in the present order of service.
- When a day is planned again, the last plan's turns keep their watering times and liters, and requests that are new or short get the room that's left. Any that are still short then take water from those behind them. The day is also planned afresh, and that's used only if it's better. So a plan can improve with nothing changed, as when a short request gets a new turn from minutes that were freed in the last.
- A request that takes water from those behind it is placed anew, where it's least in their way. One that loses room keeps each turn that can still start on time, for as long as it fits, and the rest of it is placed likewise.
- There's no plan to beat, and the day is just planned afresh, if the last plan's remaining turns would overload a pipe, or water through one that isn't full when opened as planned, or one's plot has a new pipe or flow.
- If a new plan gives a request every minute that's left of its hours and it's still short, it keeps the last plan's reason and pipe, even if the plot has since moved. But if its valve is open for the whole of its hours, the reason is `hours`. A last reason of `capacity` is also kept in place of `filling`, if the minutes that it has already missed cost it more water than that filling does.
- Planning a day again doesn't change later days that are already planned.
- Lowering a pipe's limit or lengthening its filling time plans again each day on which it's still to carry water. So does changing a plot's pipe or flow, for each day on which its planned hours aren't over. The old figures hold until the new plan takes over.
- New turns are as early as they can be, unless that leaves someone short. Then the planner also tries moving requests with hours to spare, and keeps the better plan. If neither is, it prefers a plan in which no turn had to open later. It doesn't search for the best plan of all.
- When a grower asks for less, a turn that counted on the lost watering to keep its pipes full opens earlier, by as little as it can. Any turn whose filling is then in the way opens as late as it can. Only their `fills_at` moves, and the day's `planned_at` stays. If they can't all fit, the call gets 409 `needed_for_filling`, which comes after every other refusal.
- Anyone but a request's grower gets 404 for lowering it, whatever fields they send.
- Rule 17 is about water that's planned. The next plan goes by the new figures, as if they'd been asked for, apart from last time's shortfall. A request that's cancelled counts for nothing in that, even its liters that were cut.
