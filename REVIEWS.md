# Reviews

## 2027-01-07, at 035e400 (a second look)
**One small bug,** which needs an unusual `TZ`. Nothing went over budget, and no object moved without two signatures.

### Bug: a zone is accepted in which showings can't be ended for an hour each day
- **Input:** Start on a new database with `TZ=UTC+13`, as someone in Tonga might. Approve a showing for next month. Between 12:00 and 13:00 UTC, send `POST /showings/:id/cancel` as a registrar.
- **Right answer:** Either the start is refused, as it is for an unknown zone, or the reply is 200. README.md allows a zone that's a rule, and says that a showing can be ended today or on any later day.
- **What it did:** It started, and replied 400 `a value is invalid` to a request that has no body. Closing early, a new budget and a reading got the same. At 13:30 all four worked.

### What was tried
This went where the review below didn't. All of it ran against the built server, with the database's clock moved by hand where the date mattered.
- Upgrades of databases filled by four older builds (61769e1, 32aa5c5, 0d934ac and 596e51a), with twins, an object over budget, ended showings and a half-signed handover. Two copies started on each at once. Each was then dumped and restored. The replies stayed the same, and reinstating worked.
- Thirteen values of `TZ`, around midnight and changes of the clocks, and 9,500 cancellations, reinstatements and readings raced across twelve midnights.
- 2,161 handovers raced on two copies, while custodians came and went and 336 database connections were killed. Every signature that got 200 was kept, and each object was where its handovers said.
- A collection of 500,000 objects, with 600,000 readings and 300,000 handovers. Each call took under 0.1 s, apart from forecasts: 0.3 s for 10,000 objects and 4 s for 100,000. That last one got 504 until Postgres had analysed the seeded tables. A reading that cancels 5,000 showings took 1.4 s.
- Three SQL writers at read committed racing an approval, `truncate`, one idempotency key sent to both copies at once or to another route, bodies that stall while their token is revoked, and README.md's example.

### More gaps for the owner to decide
Each of these was seen, and none is in the list below. The worst come first.
1. **A custodian's true reading is lost just when it matters.** A budget is 10,000, with 4,000 booked. A custodian's reading of 8,000 gets 409 `light_is_booked`, and only a registrar may `shorten`. Nothing of it is kept for a registrar to see, and another 4,000 was then approved.
2. **Two readings for parts of one day don't add up.** At 100 lux, 8 hours by day and 4 that evening count as 800, not 1,200. Both get 201. That's rule 10, but a custodian has to know to send the day's total.
3. **`TZ=UTC+9` means nine hours behind UTC, and nothing warns of it.** That's how such rules are written. For a museum in Tokyo, the date is then a day behind until 18:00. Cancelling at 17:00 on a showing's first day gave back that day's light.
4. **Budgets and endings have no history.** A registrar set a prior exposure of 9,000 to 0, and a refused request was then approved. No row keeps the old value or who changed it, and the log names neither the object nor the values. Nor does any row say who cancelled, closed or reinstated a showing, or cancelled a handover.
5. **A cancelled showing is still listed as `approved`, with its first dates.** There's no list of showings, so staff who plan from `GET /requests?status=approved` have to fetch each showing to learn that it's off.
6. **More input is ignored than gap 3 below says.** `/approve` with `{"lux": 10}` approved the request at its 50 lux. A misspelt query name is ignored too: `count_waiting_elswhere=true` gave an empty forecast, where the right spelling found an object 3,000 over.
7. **An extension can undo a dimming.** A showing was dimmed from 50 lux to 10, and cancelled that day. A change with only `ends_on` then asked for 50 lux. It still needs an approval.
8. **Some mistakes can't be put right.** No route corrects an object's number or title. A showing that never took place, and that nobody cancelled in time, keeps its 4,000 lux-hours for good.
9. **One curator can block changes to another's showing.** While their change waits, the showing's own curator gets 409 `change_waiting` for a dimming, and 403 for withdrawing it. A registrar can decline it.
10. **The database takes values that the server can't read.** After another program stored a request for 250,000 lux, `GET /requests` and that exhibition's forecast got 500. A budget of `NaN` did the same to `GET /objects`, and to the `PATCH` that would mend it.

## 2027-01-07, at 9ab138f (after reinstating)
**No bug found.**

### What was tried
All of it ran against two copies of the built server on one Postgres, with the database's clock moved by hand.
- About 10,600 random requests, approvals, changes, closings, cancellations, reinstatements, readings, voids and budgets, over 21 months. Each reply's status or code, each lit day and the light left matched a separate day-by-day model. That model remembers which days each showing lost, and doesn't look up its latest approval.
- Reinstatements, approvals and a shortening reading, 19 at once on one object, 30 times. None went over budget or got a 5xx.
- A copy killed in the middle of 300 reinstatements. Each was whole or not made, and every retry under its key got 200.
- A reading that cancels 1,000 showings beside 5,000 other readings (0.34 s), and a showing to 9999-12-31 cancelled and reinstated.
- Strangers and wrong roles, repeats under one key, odd text, numbers, dates and paging, unknown and duplicate fields, one custodian signing both sides, and correcting the zone.

### Gaps for the owner to decide
Each of these was seen. None breaks the spec, but each could hurt a user. The worst come first.
1. **A mistaken cancellation can't be undone if an earlier ending was right.** A budget is 4,000, and a showing has 10 days at 400 a day. A true reading of 400 with `shorten` takes its last day, and then it's cancelled by mistake. Reinstating gets 409 `over_budget`, though the days that the mistake took still fit. It's 409 `clash` if the showing was closed early to give its last days to another. This is the open question in NOTES.md.
2. **Days between a cancellation and its reinstatement count as dark.** After a cancellation by mistake, the object has probably stayed lit. Reinstating three days later left 800 lux-hours free, and another showing was approved for them. The ticket asks for this, but nothing tells the registrar to record a reading for the gap.
3. **Cancel and reinstate ignore a body,** though routes that take one refuse a field that they don't know. `/cancel` with a `last_day` cancels the whole showing, and `/reinstate` with one gives back every lost day. Both get 200.
4. **Numbers that only look alike are different objects.** `1921.4` was registered again with a zero-width space after it, and `Ä1` with a combining accent. So one object can get two budgets.
5. **The administrator can move an object alone,** by replacing two custodians' tokens and signing both sides.
6. **A signature outlives its signer's access.** A handover was completed after its releaser had been taken off the location and had their token revoked.
7. **Requests that are too late to approve still use up an object's 1,000.** Until some are settled, even a change that dims its showing gets 409 `too_many_requests`.
8. **The forecast leaves out other exhibitions' waiting requests unless it's asked.** With a budget of 5,000 and two exhibitions each asking for 4,000, its list is empty. The second approval is where that would show.
9. **Another program can book light that nobody approved,** if it fits the budget. The database took a period at 500 lux and 24 hours, on other days, for a showing approved at 50 and 8.
10. **An `idempotency-key` doesn't hold a refusal or a new token.** An approval that got 409 was approved when it was repeated after the budget was raised. A repeated `POST /accounts/:id/token` makes another token.
