# Notes

## Rules that must always hold
1. No object is booked for more light than its budget has left, counting prior exposure, readings and every approved showing. Approving, extending, brightening and reinstating all face that check, and no reading that counts leaves an object over budget with light still to come. This holds even for calls that are made at the same moment, and whoever writes to the database.
2. No light is approved or reinstated for an object while it has a held reading that isn't void, even at the same moment. But neither that nor being over budget ever stops a showing from being cancelled or closed early.
3. Light that an object has had is never given back, whether its showing is cancelled, closed early or dimmed. Every running copy agrees on the museum's date, so that none takes a lit day for one to come. Voiding a reading corrects the record, and isn't giving light back.
4. A past day counts exactly once, at the greatest of its approved light and its readings that are neither held nor void, in whatever order they came.
5. An object has one showing a day at most.
6. Reinstating gives a showing only days, lux and hours that were approved for it, and changes no day before today.
7. A change never asks for lux or hours other than those it gives, or those last approved.
8. A reading takes days from showings only when a registrar asks, and only as many as it must.
9. A reading is never deleted, and never changes except by being voided once.
10. An object's location changes only after two different people have signed that handover: a custodian of the place it leaves, and one of the place it goes to.
11. Only registrars set budgets, approve, decline, void and reinstate, and nobody does anything without a valid token.
12. No object is registered under a number that another already has, however it's cased or spaced.
13. No call but the health check succeeds with a field or a query name ignored.

## Other rules
- A request may start today. One whose first day passes while it waits can't be approved, and has to be made again.
- A request that's over budget is accepted, and keeps waiting after a refused approval until it's declined or withdrawn.
- A change can't move its showing's start, and can't be approved once the showing is over.
- Any curator may request an object for any exhibition, or ask to change any showing. A showing has one waiting change at most, which closing, cancelling or reinstating withdraws, in the caller's name.
- With no days to give back, reinstating is refused as `nothing_to_reinstate`, whatever the budget.
- Reinstated days that follow straight on from a period with the same terms lengthen that period.
- The forecast covers objects with a waiting request for the exhibition, and adds up all of those requests. It counts other exhibitions' waiting requests only when it's asked to. It leaves out any that it's too late to approve, though they wait until they're declined or withdrawn. A waiting change that would save light frees none.
- A registrar may correct a budget or a prior exposure, but can only put an object over budget that way if no light is booked after today.
- What readings add is on top of prior exposure, and a showing's own `lux_hours` stays what was approved.
- Shortening drops whole days, across all of an object's showings, and never skips a dim late day to drop a bright earlier one. A refusal names the earliest booked day that would go.
- A showing that loses days to a reading has its waiting change withdrawn, in that registrar's name. Voiding the reading doesn't bring that back.
- A reading that adds nothing is judged like any other, so without `shorten` it's refused, or held if it's a custodian's, when its object is already over budget with light booked.
- A held reading stops the approval of any change, even one that dims or ends earlier. Any other refusal comes first, and of several held readings the earliest is named.
- A held reading keeps `"held": true` once it's void. The forecast leaves it out, as every total does.
- A reading can be voided even if its object stays over budget.
- The `accession_number` filter ignores letter case and white space, anywhere in a number, as registering does. A number is shown as it was typed.
- Case pairs one letter with one letter, by Unicode's default rules, so `ß` and `SS` differ, as do Turkish `ı` and `I`. So do numbers that only look alike, such as `Ä` and `A` with a combining accent, or one with a zero-width space.
- An older database may have twins, which are objects with the same number. They stay separate and usable, and the filter finds them all.
- An object has one open handover at most. The two sides sign in either order, and a handover needs no showing.
- A location may have several custodians, and a signature stands after its custodian is taken off the location.
- Once a token has been revoked or replaced, nothing more is saved with it, even by a request that had already begun. Such a request may still finish a read.
- Each person has one account, with one role that doesn't change. The administrator is trusted to keep it so, and to give a token only to its owner, since they could take two custodians' tokens and sign both sides.
- An object may have 1,000 waiting requests, and one curator can use those up. Nobody can then request that object or ask to change its showings, until some are settled.
- A bad input is only refused once the caller's token and role have passed. The first bad one is the `field`, and a missing body is refused for the first field that it needed.
- Lux is a whole number from 1 to 200,000. Hours a day are above 0 and at most 24, and budgets and prior exposures are 0 to 10^12, all with up to two decimal places. A name, a note or a reason has up to 300 characters and no NUL, and a body up to 64 KiB.
