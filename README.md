# Exhibition object loan desk

An HTTP service on Postgres where museum staff request, approve and hand over objects for display, without exceeding each object's lifetime budget of light.

## Running it
Build it with `stet build`, which writes tmp/main. It needs Postgres 14 or later, and creates its own tables. Any number of copies can share the database.

    export ADMIN_TOKEN=$(openssl rand -hex 16)
    TZ=Europe/London kit/bin/with-database tmp/main &

That starts a development database too. To use your own, set `DATABASE_URL` and run tmp/main itself. `TZ` is the museum's time zone (below). `HOST` and `PORT` default to 127.0.0.1 and 8080, and `HOSTS` lists any domain names that it's called by.

Once it's ready, this asks for 10 days at 50 lux and 8 hours a day, which is 1,000 lux-hours too many:

    api() { curl -s "127.0.0.1:8080$3" -X "$2" -H "Authorization: Bearer $1" ${4:+--json "$4"}; echo; }
    hire() {
      id=$(api $ADMIN_TOKEN POST /accounts "{\"name\": \"$1\", \"role\": \"$2\"}" | jq .id)
      api $ADMIN_TOKEN POST /accounts/$id/token | jq -r .token
    }
    rita=$(hire Rita registrar); cora=$(hire Cora curator)

    api $rita POST /locations '{"name": "Store"}'
    api $rita POST /objects '{"accession_number": "1921.4", "title": "Silk robe", "location_id": 1, "budget_lux_hours": 3000}'
    api $cora POST /exhibitions '{"title": "Silk"}'
    api $cora POST /requests '{"object_id": 1, "exhibition_id": 1, "starts_on": "2040-05-01", "ends_on": "2040-05-10", "lux": 50, "hours_per_day": 8}'
    api $rita GET /exhibitions/1/over-budget
    api $rita POST /requests/1/approve          # refused, with the code over_budget
    api $rita PATCH /objects/1/light '{"budget_lux_hours": 4000}'
    api $rita POST /requests/1/approve

### The museum's time zone
The first start with `TZ` set fixes the zone, which is kept in the database. Until then, a copy without `TZ` refuses to start, even on a database from an older build. Afterwards, a copy without `TZ` uses the museum's zone, and one with another `TZ`, compared as written, refuses to start. An empty `TZ` counts as none.

A zone has to be a known name with no digit in it, such as `Asia/Tokyo` or `UTC`. So an offset such as `UTC+9`, `JST-9` or `Etc/GMT+9` is refused, at a start or a correction. If an older build has kept one in the database, no copy starts until it's corrected. The time is the database's, and the zones' rules are built into the program, so a copy's own machine has no say in the date. If the museum's country changes its rules, build with a newer Stet and replace every copy.

To correct the zone, stop every copy, and run this with `DATABASE_URL` set, or through kit/bin/with-database:

    tmp/main correct-zone Europe/Paris

That's refused, with exit code 2, while the date in the new zone is earlier than in the old one. Try again when their dates agree. An old offset has the date that the older build gave it, so `UTC+9` is nine hours behind UTC.

## Routes
Every route but `GET /healthz` needs `Authorization: Bearer TOKEN`. A field with `?` may be left out. A field or a query name that a route doesn't take gets 400, and a route that takes no body accepts only none or `{}`.

An empty filter, such as `?status=`, or a field that's `null` counts as left out wherever it's accepted, and that isn't ignoring it. It isn't accepted for `limit`, `held_readings`, `count_waiting_elsewhere`, a reading's `shorten` or a new object's `prior_lux_hours`, which get 400.

| Route | Who | Body or query |
|-|-|-|
| `POST /accounts` | administrator | `name`, `role` (curator, registrar or custodian) |
| `POST`, `DELETE /accounts/:id/token` | administrator | Replaces or revokes the token |
| `POST /locations` | registrar | `name` |
| `PUT`, `DELETE /locations/:id/custodians/:account_id` | registrar | |
| `POST /objects` | registrar | `accession_number`, `title`, `location_id`, `budget_lux_hours`, `prior_lux_hours?` |
| `PATCH /objects/:id/light` | registrar | `budget_lux_hours?`, `prior_lux_hours?` |
| `POST /objects/:id/readings` | registrar, or a custodian of its location | `starts_on`, `ends_on`, `lux`, `hours_per_day`, `note?`, and for a registrar `shorten?` |
| `POST /readings/:id/void` | registrar | `reason` |
| `POST /exhibitions` | curator | `title` |
| `GET /exhibitions/:id/over-budget` | registrar | `count_waiting_elsewhere?` |
| `POST /requests` | curator | `object_id`, `exhibition_id`, `starts_on`, `ends_on`, `lux`, `hours_per_day` |
| `POST /requests/:id/approve`, `/decline` | registrar | An approved request is a showing with the same id |
| `POST /requests/:id/withdraw` | its curator, or a registrar | |
| `POST /showings/:id/changes` | curator | `ends_on?`, `lux?`, `hours_per_day?`. It makes a request, which `amends` the showing once it's approved |
| `POST /showings/:id/close` | its curator, or a registrar | `last_day` |
| `POST /showings/:id/cancel` | its curator, or a registrar | |
| `POST /showings/:id/reinstate` | registrar | Gives the showing back its lost days |
| `POST /handovers` | registrar, or a custodian at either end | `object_id`, `to_location_id` |
| `POST /handovers/:id/release`, `/receive` | a custodian at that end | The second signature moves the object |
| `POST /handovers/:id/cancel` | registrar, or a custodian at either end | |
| `GET /accounts`, `/locations`, `/exhibitions` | anyone | |
| `GET /objects` | anyone | `location_id?`, `accession_number?`, `held_readings?` |
| `GET /requests` | anyone | `object_id?`, `exhibition_id?`, `status?` |
| `GET /handovers` | anyone | `object_id?`, `status?` |
| `GET /objects/:id`, `/exhibitions/:id`, `/requests/:id`, `/showings/:id`, `/handovers/:id` | anyone | |
| `GET /objects/:id/light` | anyone | Past, extra, booked and remaining light, and each lit period |
| `GET /objects/:id/readings` | anyone | In the order recorded, including held and void ones |

A list is `{"items": […], "next": …}`, with up to 100 items. Pass `next` as `after` for the rest, or `limit` for fewer. The over-budget list comes whole. A refusal is `{"error": …}`, with a `field` for a bad input (400) or a `code` for a conflict (409). A write that's repeated with the same `idempotency-key` header within a day gets its first reply. One that was refused is tried again, and a repeated request for a token makes a new one.

Lux or hours that a change leaves out are those of the showing's latest approval, and an `ends_on` that's left out is the showing's present last day.

A request keeps its own status and dates, whatever becomes of its showing. So an approved request or change also has `showing_stage` (`upcoming`, `on_show`, `over` or `cancelled`) and `showing_last_day`, as its showing now stands. The last day is left out if the showing has no days.

### Meter readings
A reading says how an object was lit on 1 to 366 days before today. Each day counts once, at the greatest of its approved light and its readings that are neither held nor void. What that adds is the object's `extra_lux_hours`, which is part of its past light.

A registrar's reading that would leave its object over budget with light booked after today gets 409 `light_is_booked`. With `"shorten": true` it's saved, and the object loses booked days, latest first, until the rest fits or none is left. The reading's `shortened` lists each showing that lost days, with its new `last_day` if it has one. Voiding the reading doesn't restore them, but a registrar can then reinstate each showing.

A custodian's reading that would do that is saved with `"held": true`. It's listed, but never counts or shortens anything, even once it would fit. Until it's voided, an approval or a reinstatement for its object that would have succeeded gets 409 `reading_held`, which names it. To count that light, a registrar records it again, and then voids the held one. `GET /objects?held_readings=true` lists the objects that are blocked in this way, and `false` lists the rest.

### Reinstating a showing
This undoes cancellations, early closings and a reading's shortening, with no new request or approval. The showing keeps its id, and runs again to the last day of its latest approval, with the lux and hours that those days had. They come back from today on. Any that have passed stay unlit, so a showing may have a gap. A change that's waiting is withdrawn.

With no day to give back, the reply is 409 `nothing_to_reinstate`. If the days no longer fit the budget, or another showing has taken one, it's 409 `over_budget` or `clash`, and none comes back.

## What's proved, and what's only tested
**Proved,** of the code that decides about one object's light (src/ledger.stet, src/meter.stet) and one handover (src/signing.stet):
- After any approval, of a new showing or of a change, prior exposure, extra light and all the showings together are within the budget. A refusal changes nothing.
- A new showing is approved exactly when it fits the budget, doesn't start in the past, and shares no day with another, and the object has no held reading.
- A change is approved exactly when its showing isn't over, and it has a day after today, fits the budget, and takes none of those days from another showing, and the object has no held reading.
- An approved showing has just the days, lux and hours that were asked for, and so does a changed one after today. Every other day stays as it was.
- Reinstating gives a showing the rest of an approval's days, from today on, with that approval's lux and hours. The rest means those after the last day that the showing still has. No other day changes, so none before today does. That these are the very days it lost, on the terms that they had, is only tested.
- Reinstating succeeds exactly when there are days to give back, they all fit the budget, no other showing has any of them, and the object has no held reading. It's refused as `nothing_to_reinstate` exactly when there are none. A refusal changes nothing.
- An approval or a reinstatement is refused as `reading_held` only if it would otherwise have succeeded. While an object has a held reading, no action gives it new light. Finding that reading is only tested.
- No approval, closing, reinstatement, new budget, reading or void puts an object over budget with light still to come. One that's already over is booked no new light. It's never booked twice for one day.
- None of those actions changes a past day's approved light, or takes away or dims what was booked for today.
- A reading raises extra light, and a void lowers it, by exactly the difference that it makes when each day counts once, at the greatest of its approved light and the readings that were found. Their order doesn't matter. Finding them is only tested.
- No reading that's counted leaves an object over budget with light still to come. Without `shorten`, a reading takes no days, and is turned down exactly when it would leave the object so. With `shorten`, a day after today is kept exactly when it fits the budget along with all the light before it.
- A showing can be ended today or on any later day, whatever the budget.
- The forecast finds an object over budget exactly when its total and what the given requests would add come to more than that, and says by how much. It's never given a request that an approval would refuse as too late.
- A signature is accepted exactly when the handover is open, that side is unsigned, and the signer looks after that side's location and didn't sign for the other.

**Proved of every route,** including any that's added later (src/main.stet):
- What's saved of an object's light is what the same transaction loaded for that object, changed within the rules above on the budget, held readings, shared days and the past. The periods to delete, to shorten and to add make exactly that change.
- A change to an object's light goes by the date that the same transaction found, and no copy serves until the check of its zone has passed. What those find is only tested. The compiler also keeps our code from reading its machine's clock or zone (package.stet).
- Light is only booked on the terms of a request, and on that request's object. The same transaction has either approved that request, or found it as the latest approval of a showing to reinstate. Finding it is only tested.
- Extra light only goes up by a reading, and only down in a transaction that has voided one of that object's that wasn't held.
- Only a caller who's signed in as a registrar approves, declines, reinstates, changes a budget or a prior exposure, voids a reading, or lets one shorten showings, which the route only does if it's sent `shorten`. Only one who's signed in as a custodian signs, and in their own name. Every route but `GET /healthz` asks for a token.
- Every route but `GET /healthz` is added through src/routes.stet, which is where input that it doesn't take is refused. The refusing itself is only tested.
- A change to an object's light, a decision, a signature or a handover's cancellation is only saved by a transaction that has checked its caller's token again.
- An object is only moved by its own stored handover, when that has just got its second signature from a different person, and a handover isn't saved as completed without that move. A stored handover is only changed by a signature, or by being cancelled while it's open.

It's also proved that a reading is only saved as held if it's a custodian's and was turned down as above, and otherwise only once it has been counted (src/readings.stet). That a custodian's is always kept is only tested. And a change asks for the lux and hours that it gives, or else for those of its showing's latest approval (src/showings.stet). Finding that approval is only tested.

These proofs leave two gaps:
- They limit what a route may save, but don't show that it does what was asked. That it acts on the showing that was named, saves the whole of what was decided, takes no other showing's days to come, and isn't refused for some other reason, is only tested.
- They stop at the SQL. They know which functions are called and with what, but not which rows a statement reads or writes.

**Checked on every call:** a loaded object's periods share no day. After a change to its light, a separate statement reads all of its periods back, and the change is undone unless they're exactly the ones that were decided.

**Checked by the database at each commit,** whoever writes (src/database.stet):
- New light fits the budget and shares no day. A new budget, prior exposure or reading that isn't held leaves room for all the showings, unless no light is booked after today. Both checks count extra light.
- An object with a held reading that isn't void gets no approval and no new light.
- An object's stored extra light is just what its readings add, leaving out held ones, so a write that changes one has to change the other.
- A reading covers only days that were over when it was recorded. It can't be deleted or edited, except to be voided once, in a registrar's name.
- A day that has been lit keeps its showing, lux and hours. A period can only be edited to lose days that are still to come, which is allowed even if its object is over budget.
- A request starts out waiting, and is only approved or declined in a registrar's name. Approving it books its light, and once it's settled it doesn't change. New light has to be for an approved showing of that object.
- An object's location changes only as its latest completed handover says. That needs two different signers, each a custodian of their end when they signed. A handover's object, ends and signatures can't be altered, a completed one can't be deleted, and an account's role doesn't change.
- An object, an account or a settled request can't be deleted or given another id.
- No object is given an accession number that another has, however it's cased or spaced.
- The museum's zone can't be deleted. Only `correct-zone` checks a change to it, so don't make one in SQL.

The server tells the database the museum's date. Another program's write has to be right for every date that it then is somewhere on Earth, which is stricter by up to 26 hours. That goes for a build from before the migration `add_object_date_stamp` too, and any from before `create_museum` still goes by its own `TZ`, so stop older builds before you upgrade. One from before `create_reading` also leaves extra light out of its totals, and gets a 500 where the database counts it. One from before `add_reading_held` takes a held reading for an ordinary one, and gets a 500 where the database doesn't. The database doesn't know who is writing, so it doesn't check that a registrar was behind a budget, who may record a reading, or that a decision, a void or a signature is from the person it names. Nor does it check that a showing has only the days, lux and hours that were approved.

**Only tested:**
- The statements themselves, the date today, the days that a change asks for, the stage and last day that a request is shown with, finding the requests for a forecast, which showings a reading lists as shortened, which changes a reading or a reinstatement withdraws, and the replies. On generated actions, they're compared with a day-by-day calendar of two objects and two exhibitions, and with a floor plan of their handovers.
- That no route ignores a field or a query name, and that a refusal names it once. Each route is sent every name that any of them takes.
- Which accession numbers are the same, on generated numbers and for every letter that has a case.
- Which starts and corrections of the zone are refused, and that every running copy has the museum's date, on generated steps. Every known name is tried as a zone.
- Finding whose a token is, that no route saves anything once it has been revoked, the roles for the other routes, and finding which locations a custodian looks after.
- Calls made at the same moment, which rest on Postgres's serializable transactions. Approvals, budgets, readings, voids, registrations, signatures, cancellations, reinstatements and revocations are raced in simulation. test/two-copies.py, which needs `psql`, races approvals, readings and voids, a counted or a held reading against an approval, reinstatements against each other and against an approval, registrations, signatures and a signature against a cancellation between two copies of the built server.
- That a crash or a lost connection leaves an approval, a reading, a cancellation, a reinstatement or a last signature either whole or not made.
- That an object with 5,000 overlapping readings has its light read, a reading recorded or voided, a request approved and a showing reinstated, each in under a second. So is an approval refused beside 5,000 held readings, and a page of showings listed that have 1,000 periods each.
