# Notes

## Open questions about the spec
- **Do "all their other showings" include requests that nobody has approved yet?** We take a showing to be an approved request, as an approval does. A registrar can ask for other exhibitions' waiting requests to be counted too.
- **May an object be shown twice on one day?** The spec doesn't say. An object is in one place at a time, so an approval that overlaps another of its showings is refused.
- **May a budget be set below what is already counted?** Only if no light is booked after today. Otherwise the registrar has to cancel or close those showings first, so that an approval is never left standing over budget.
- **Does a signature stand if its custodian is then taken off the location?** It does, since it records what they did. If it shouldn't, cancel the handover.

## Rules that must always hold
1. No object is booked for more light than its budget has left, counting past exposure and every approved showing, even if two registrars approve at once.
2. Extending or brightening a showing faces the same check as a new request.
3. Light that an object has had is never given back, whether its showing is cancelled, closed early or dimmed.
4. No object is booked for two showings on one day.
5. An object's location changes only after two different people have signed that handover: a custodian of the place it leaves, and one of the place it goes to.
6. Only registrars set budgets, approve and decline, and nobody does anything without a valid token.
