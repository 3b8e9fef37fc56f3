# Reviews

## 2027-01-07, at 9ab138f (after reinstating)
**No bug found.**

### What was tried
All of it ran against two copies of the built server on one Postgres, with the database's clock moved by hand.
- About 10,600 random requests, approvals, changes, closings, cancellations, reinstatements, readings, voids and budgets, over 21 months. Each reply's status or code, each lit day and the light left matched a separate day-by-day model. That model remembers which days each showing lost, and doesn't look up its latest approval.
- Reinstatements, approvals and a shortening reading, 19 at once on one object, 30 times. None went over budget or got a 5xx.
- A copy killed in the middle of 300 reinstatements. Each was whole or not made, and every retry under its key got 200.
- A reading that cancels 1,000 showings beside 5,000 other readings (0.34 s), and a showing to 9999-12-31 cancelled and reinstated.
- Strangers and wrong roles, repeats under one key, odd text, numbers, dates and paging, unknown and duplicate fields, one custodian signing both sides, and correcting the zone.

### Gaps for the owner to decide
Each of these was seen. None breaks the spec, but each could hurt a user. The worst come first.
1. **A mistaken cancellation can't be undone if an earlier ending was right.** A budget is 4,000, and a showing has 10 days at 400 a day. A true reading of 400 with `shorten` takes its last day, and then it's cancelled by mistake. Reinstating gets 409 `over_budget`, though the days that the mistake took still fit. It's 409 `clash` if the showing was closed early to give its last days to another. This is the open question in NOTES.md.
2. **Days between a cancellation and its reinstatement count as dark.** After a cancellation by mistake, the object has probably stayed lit. Reinstating three days later left 800 lux-hours free, and another showing was approved for them. The ticket asks for this, but nothing tells the registrar to record a reading for the gap.
3. **Cancel and reinstate ignore a body,** though routes that take one refuse a field that they don't know. `/cancel` with a `last_day` cancels the whole showing, and `/reinstate` with one gives back every lost day. Both get 200.
4. **Numbers that only look alike are different objects.** `1921.4` was registered again with a zero-width space after it, and `Ä1` with a combining accent. So one object can get two budgets.
5. **The administrator can move an object alone,** by replacing two custodians' tokens and signing both sides.
6. **A signature outlives its signer's access.** A handover was completed after its releaser had been taken off the location and had their token revoked.
7. **Requests that are too late to approve still use up an object's 1,000.** Until some are settled, even a change that dims its showing gets 409 `too_many_requests`.
8. **The forecast leaves out other exhibitions' waiting requests unless it's asked.** With a budget of 5,000 and two exhibitions each asking for 4,000, its list is empty. The second approval is where that would show.
9. **Another program can book light that nobody approved,** if it fits the budget. The database took a period at 500 lux and 24 hours, on other days, for a showing approved at 50 and 8.
10. **An `idempotency-key` doesn't hold a refusal or a new token.** An approval that got 409 was approved when it was repeated after the budget was raised. A repeated `POST /accounts/:id/token` makes another token.
