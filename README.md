# Exhibition object loan desk

Light fades museum objects, so a museum limits how much of it each object may get in its lifetime. This service is where the staff ask to display an object, approve that only if it stays within the limit, and sign for the object when it moves. It's an HTTP service that keeps its data in Postgres.

## How it works
Light is counted in **lux-hours**, which are brightness in lux multiplied by hours lit. A day at 50 lux for 8 hours is 400 lux-hours. Each object has a lifetime **budget** of them, and may have **prior exposure**, which is light that it had outside this service's showings.

A **request** asks to display an object in an exhibition, from a first day to a last, at a given lux and hours a day. Once it's approved, it's a **showing**, with the same id. All of its days then count against the budget, including the first and the last, whether or not the object has been moved. Today counts as already lit, and light on later days is called **booked**.

A meter's **reading** says how an object was really lit on days that have passed. Whatever that adds to the approved light is **extra light**, which counts against the budget too.

A **handover** moves an object from one location to another. The object's recorded location changes only when two different people have signed, one for each end.

Each member of staff has one of three roles:
- A **curator** creates exhibitions, requests objects for them, and asks for changes to showings.
- A **registrar** oversees the collection. They register objects and locations, set budgets, and approve or decline requests.
- A **custodian** looks after one or more locations. They sign handovers there, and record readings of the objects that are there.

An **administrator** creates those accounts and hands out their tokens. The administrator can read the lists that the staff can, but can't request, approve or sign.

## Running it
The service needs Postgres 14 or later, and creates its own tables. In bash, from the top of the project, this builds it and starts it with a development database:

    stet build
    export ADMIN_TOKEN=$(openssl rand -hex 16)
    TZ=Europe/London kit/bin/with-database tmp/main &
    until curl -sf 127.0.0.1:8080/healthz > /dev/null; do sleep 1; done

`ADMIN_TOKEN` is the administrator's token, and `TZ` is the museum's time zone. To use your own database, set `DATABASE_URL` and run tmp/main itself. Any number of copies can share one database. `HOST` and `PORT` default to 127.0.0.1 and 8080, and `HOSTS` lists any domain names that the service is called by.

### From a request to the object's move
Run this in the same shell, while the database is still empty. It needs `curl` and `jq`. Each line that prints something has that after `#>`.

    api() { curl -s "127.0.0.1:${PORT:-8080}$3" -X "$2" -H "Authorization: Bearer $1" ${4:+--json "$4"}; }
    hire() {
      id=$(api $ADMIN_TOKEN POST /accounts "{\"name\": \"$1\", \"role\": \"$2\"}" | jq .id)
      api $ADMIN_TOKEN POST /accounts/$id/token | jq -r .token
    }

    # The administrator adds four people, whose accounts are 1 to 4.
    rita=$(hire Rita registrar); cora=$(hire Cora curator)
    sam=$(hire Sam custodian); gus=$(hire Gus custodian)

    # Rita puts Sam in charge of the store and Gus of the gallery, and registers a robe.
    api $rita POST /locations '{"name": "Store"}' | jq .id                      #> 1
    api $rita POST /locations '{"name": "Gallery"}' | jq .id                    #> 2
    api $rita PUT /locations/1/custodians/3
    api $rita PUT /locations/2/custodians/4
    api $rita POST /objects '{"accession_number": "1921.4", "title": "Silk robe",
      "location_id": 1, "budget_lux_hours": 3000}' | jq .id                     #> 1

    # Cora asks for 10 days at 50 lux and 8 hours a day, which is 4,000 lux-hours.
    api $cora POST /exhibitions '{"title": "Silk"}' | jq .id                    #> 1
    api $cora POST /requests '{"object_id": 1, "exhibition_id": 1, "starts_on": "2040-05-01",
      "ends_on": "2040-05-10", "lux": 50, "hours_per_day": 8}' | jq .id         #> 1

    # The forecast shows that the robe would go over budget, and the approval is refused.
    api $rita GET /exhibitions/1/over-budget | jq '.items[0].excess_lux_hours | round'  #> 1000
    api $rita POST /requests/1/approve | jq -r .code                            #> over_budget

    # Cora asks for 30 lux instead, which is 2,400 lux-hours and fits.
    api $cora POST /requests/1/withdraw | jq -r .status                         #> withdrawn
    api $cora POST /requests '{"object_id": 1, "exhibition_id": 1, "starts_on": "2040-05-01",
      "ends_on": "2040-05-10", "lux": 30, "hours_per_day": 8}' | jq .id         #> 2
    api $rita POST /requests/2/approve | jq -r .status                          #> approved
    api $rita GET /objects/1/light | jq '.remaining_lux_hours | round'          #> 600

    # The robe stays in the store until Sam has released it and Gus has received it.
    api $rita POST /handovers '{"object_id": 1, "to_location_id": 2}' | jq .id  #> 1
    api $sam POST /handovers/1/release | jq -r .status                          #> open
    api $rita GET /objects/1 | jq .location_id                                  #> 1
    api $gus POST /handovers/1/receive | jq -r .status                          #> completed
    api $rita GET /objects/1 | jq .location_id                                  #> 2

### Two ways that light can go uncounted
- **A reading gives a day's whole light, so two for parts of a day don't add up.** If an object had 100 lux for 8 hours by day and 4 more that evening, send one reading of 12 hours. Two readings, of 8 hours and of 4, would count as 800 lux-hours and not 1,200.
- **Days between a cancellation and its reinstatement count as dark, unless a reading covers them.** If the object stayed lit, record a reading for those days.

### The museum's time zone
The first start with `TZ` set fixes the zone, which is kept in the database. Until then, a copy without `TZ` refuses to start. Afterwards, a copy without `TZ` uses the museum's zone, and one with another `TZ`, compared as written, refuses to start. An empty `TZ` counts as none.

A zone has to be a known name with no digit in it, such as `Asia/Tokyo` or `UTC`, and may have a colon before it. So an offset such as `UTC+9`, `JST-9` or `Etc/GMT+9` is refused, at a start or a correction. The time is the database's, and the zones' rules are built into the program, so a copy's own machine has no say in the date. If the museum's country changes its rules, build with a newer Stet and replace every copy.

To correct the zone, stop every copy, and run this with `DATABASE_URL` set, or through kit/bin/with-database:

    tmp/main correct-zone Europe/Paris

That's refused, with exit code 2, while the date in the new zone is earlier than in the old one. Try again when their dates agree. Don't change the zone in SQL, since only this command makes that check.

### Upgrading
**Stop every copy of an older build before you start a newer one,** which updates the database by itself. An older build that's left running can go wrong, depending on which of the migrations in src/database.stet it lacks:

| A build from before | What goes wrong |
|-|-|
| `add_object_date_stamp` | It doesn't tell the database the museum's date, so some of its writes are refused that shouldn't be. |
| `create_museum` | It still goes by its own `TZ`. |
| `create_reading` | It leaves extra light out of its totals, and gets a 500 where the database counts that. |
| `add_reading_held` | It takes a held reading for an ordinary one, and gets a 500 where the database doesn't. |

If the older database has no time zone yet, the first start needs `TZ`. If it has an offset as its zone, no copy starts until you correct that, as above. For that correction, an offset has the date that the older build gave it, so `UTC+9` is nine hours behind UTC.

## Routes
Every route but `GET /healthz` needs the header `Authorization: Bearer TOKEN`. In this table, a field with `?` may be left out, and "anyone" means anyone who has a token.

| Route | Who | Body or query |
|-|-|-|
| `POST /accounts` | administrator | `name`, `role` (curator, registrar or custodian) |
| `POST`, `DELETE /accounts/:id/token` | administrator | Replaces or revokes the token |
| `POST /locations` | registrar | `name` |
| `PUT`, `DELETE /locations/:id/custodians/:account_id` | registrar | |
| `POST /objects` | registrar | `accession_number`, `title`, `location_id`, `budget_lux_hours`, `prior_lux_hours?` |
| `PATCH /objects/:id/light` | registrar | `budget_lux_hours?`, `prior_lux_hours?` |
| `POST /objects/:id/readings` | registrar, or a custodian of its location | `starts_on`, `ends_on`, `lux`, `hours_per_day`, `note?`, and for a registrar `shorten?` |
| `POST /readings/:id/void` | registrar | `reason` |
| `POST /exhibitions` | curator | `title` |
| `GET /exhibitions/:id/over-budget` | registrar | `count_waiting_elsewhere?` |
| `POST /requests` | curator | `object_id`, `exhibition_id`, `starts_on`, `ends_on`, `lux`, `hours_per_day` |
| `POST /requests/:id/approve`, `/decline` | registrar | |
| `POST /requests/:id/withdraw` | its curator, or a registrar | |
| `POST /showings/:id/changes` | curator | `ends_on?`, `lux?`, `hours_per_day?`. It makes a request, which `amends` the showing once it's approved |
| `POST /showings/:id/close` | its curator, or a registrar | `last_day` |
| `POST /showings/:id/cancel` | its curator, or a registrar | |
| `POST /showings/:id/reinstate` | registrar | Gives the showing back its lost days |
| `POST /handovers` | registrar, or a custodian at either end | `object_id`, `to_location_id` |
| `POST /handovers/:id/release`, `/receive` | a custodian at that end | The second signature moves the object |
| `POST /handovers/:id/cancel` | registrar, or a custodian at either end | |
| `GET /accounts`, `/locations`, `/exhibitions` | anyone | |
| `GET /objects` | anyone | `location_id?`, `accession_number?`, `held_readings?` |
| `GET /requests` | anyone | `object_id?`, `exhibition_id?`, `status?` |
| `GET /handovers` | anyone | `object_id?`, `status?` |
| `GET /objects/:id`, `/exhibitions/:id`, `/requests/:id`, `/showings/:id`, `/handovers/:id` | anyone | |
| `GET /objects/:id/light` | anyone | Past, extra, booked and remaining light, and each lit period |
| `GET /objects/:id/readings` | anyone | In the order recorded, including held and void ones |

A list comes as `{"items": […], "next": …}`, with up to 100 items. Pass `next` as `after` for the rest, or `limit` for fewer. The over-budget list, which is called the forecast, comes whole. A refusal is `{"error": …}`, with a `field` for a bad input (400) or a `code` for a conflict (409).

A field or a query name that a route doesn't take gets 400, and a route that takes no body accepts only none or `{}`. An empty filter, such as `?status=`, or a field that's `null` counts as left out wherever it's accepted, and that isn't ignoring it. It isn't accepted for `limit`, `held_readings`, `count_waiting_elsewhere`, a reading's `shorten` or a new object's `prior_lux_hours`, which get 400.

A write that's repeated with the same `idempotency-key` header within a day gets its first reply, even if things have changed since. One that was refused is tried again, and a repeated request for a token makes a new one. A key that was used for another call gets 409 `key_reused`.

### Changing or ending a showing
A change is a request like any other, and faces the same budget. It applies to the days after the one on which it's approved. Lux or hours that it leaves out are those of the showing's **latest approval**, which is its latest approved change, or else its first request. An `ends_on` that's left out is the showing's present last day.

Cancelling a showing frees its days after today, and closing it early frees those after `last_day`, which can't have passed. Neither needs an approval.

A request keeps its own status and dates, whatever becomes of its showing. So an approved request or change also has `showing_stage` (`upcoming`, `on_show`, `over` or `cancelled`) and `showing_last_day`, as its showing now stands. The last day is left out if the showing has no days.

### Meter readings
A reading covers 1 to 366 days before today, whether or not the object was on show. Each day counts once, at the greatest of its approved light and its readings. What that adds is the object's `extra_lux_hours`, which is part of its past light. A registrar can **void** a mistaken reading, which then counts for nothing.

A registrar's reading that would leave its object over budget with light booked after today gets 409 `light_is_booked`. With `"shorten": true` it's saved, and the object loses booked days, latest first, until the rest fits or none is left. The reading's `shortened` lists each showing that lost days, with its new `last_day` if it has one. Voiding the reading doesn't restore them, but a registrar can then reinstate each showing.

A custodian can't shorten showings, so their reading that would do that is **held**, and is saved with `"held": true`. It's listed, but never counts or shortens anything, even once it would fit. Until it's voided, an approval or a reinstatement for its object that would have succeeded gets 409 `reading_held`, which names it. To count that light, a registrar records it again, and then voids the held one. `GET /objects?held_readings=true` lists the objects that are blocked in this way, and `false` lists the rest.

### Reinstating a showing
Reinstating undoes cancellations, early closings and a reading's shortening, with no new request or approval. The showing keeps its id, and runs again to the last day of its latest approval, with the lux and hours that those days had. They come back from today on, including today. Any that have passed stay unlit, so a showing may have a gap. A change that's waiting is withdrawn.

With no day to give back, the reply is 409 `nothing_to_reinstate`. If the days no longer fit the budget, or another showing has taken one, it's 409 `over_budget` or `clash`, and none comes back.

## What's proved, and what's only tested
A rule that's **proved** has been shown by Stet's compiler to hold for every possible input. One that's **tested** has only been tried on examples, many of them generated. `stet prove --thorough` checks the proofs, and `stet test --thorough --scripts` runs the tests, which need `psql`.

In short, the decisions about budgets and signatures are proved, and so are limits on what any route may save. Reading and writing the right rows, and what happens when calls arrive at the same moment, are tested. The database also checks the main rules for itself.

### Proved of the decisions
These hold of the code that decides, given an object's or a handover's records as they were read from the database. Below, an object's total is its prior exposure, its extra light and all of its showings together.

Approving:
- After any approval, of a new showing or of a change, the object's total is within its budget. A refusal changes nothing.
- A new showing is approved exactly when it fits the budget, doesn't start in the past, shares no day with another, and its object has no held reading.
- A change is approved exactly when its showing isn't over, it has a day after today, it fits the budget, it takes none of those days from another showing, and its object has no held reading.
- An approved showing has just the days, lux and hours that were asked for, and so does a changed one after today. Every other day stays as it was.
- The forecast finds an object over budget exactly when its total and what the waiting requests would add come to more than that, and it says by how much. It counts no request that's too late to approve. Finding the requests is only tested.

Ending and reinstating:
- A showing can be ended today or on any later day, whatever the budget.
- Reinstating gives a showing those of an approval's days that haven't passed, and that come after the last day which it still has. They get that approval's lux and hours, and no other day changes. That these are the very days it lost, lit as they would have been, is only tested.
- Reinstating succeeds exactly when there are days to give back, they all fit the budget, no other showing has any of them, and the object has no held reading. It's refused as `nothing_to_reinstate` exactly when there are none. A refusal changes nothing.

Readings:
- A reading raises extra light, and a void lowers it, by exactly the difference that it makes when each day counts once, at the greatest of its approved light and its readings. Their order doesn't matter. Finding the other readings of those days is only tested.
- No reading that counts leaves an object over budget with light booked. Without `shorten`, a reading takes no days, and is turned down exactly when it would leave the object so. With `shorten`, a booked day is kept exactly when it fits the budget along with all the light before it.
- A reading is only saved as held if it's a custodian's and was turned down in that way, and otherwise only once it has been counted. That a custodian's reading is always kept is only tested.
- While an object has a held reading, nothing gives it new light. An approval or a reinstatement is refused as `reading_held` only if it would otherwise have succeeded. Finding the held reading is only tested.

Whatever is done:
- No approval, ending, reinstatement, new budget, reading or void puts an object over budget with light booked. An object that's already over gets no new light, unless that's by a change which brings it within its budget. It's never booked twice for one day.
- None of those changes a past day's approved light, or takes away or dims today's.

Signing:
- A signature is accepted exactly when the handover is open, that side is unsigned, and the signer looks after that side's location and didn't sign for the other.

### Proved of every route
These cover any route that's added later too. Each call that writes is one database transaction.
- A call can only save an object's light by reading it, and then changing it within the rules above on the budget, held readings, shared days and the past. The rows that it picks to delete, shorten and add make exactly that change.
- Such a change goes by the date that the same call looked up, and no copy serves until its time zone has been checked. That the date and that check are right is only tested. The compiler also keeps this program's code from reading its machine's clock or zone.
- Light is only booked as a request asks, and on that request's object. The same call has either approved that request, or found it as the latest approval of a showing to reinstate. Finding it is only tested.
- Extra light only goes up by a reading. It only goes down in a call that has voided one of that object's readings that wasn't held.
- Only a registrar approves, declines, reinstates, changes a budget or a prior exposure, voids a reading, or lets one shorten showings. Only a custodian signs, and in their own name. Every route but `GET /healthz` asks for a token.
- A change to an object's light, a decision on a request, a signature or a handover's cancellation is only saved by a call that has checked its token again in that transaction.
- An object is only moved by its own handover, when that has just got its second signature from a different person. A handover isn't saved as completed without that move, and is only changed by a signature, or by being cancelled while it's open.
- Every route but `GET /healthz` goes through the code that refuses input which it doesn't take. The refusing itself is only tested.

Two more things are proved of the routes that do them today. A reading only shortens showings if it's sent with `shorten`. And a change asks for the lux and hours that it gives, or else for those of its showing's latest approval. Finding that approval is only tested.

### What the proofs leave out
- They limit what a route may save, but don't show that it does what was asked. It's only tested that a route acts on the showing that was named, saves the whole of what was decided, takes no other showing's booked days, and isn't refused for some other reason.
- They stop at the SQL. They know which statements' code is called, and with what values, but not which rows a statement reads or writes.

### Checked on every call
When an object's showings are read, the server checks that they share no day. After it changes them, it reads them all back, and undoes the change unless they're exactly what was decided.

### Checked by the database
Postgres refuses a write that breaks one of these rules, even from another program.
- New light fits the budget and shares no day. A new budget, prior exposure or reading that isn't held leaves room for all the showings, unless no light is booked. Both checks count extra light.
- An object with a held reading that isn't void gets no approval and no new light.
- An object's extra light is just what its readings add, leaving out held and void ones, so a write that changes one has to change the other.
- A reading covers only days that were over when it was recorded. It can't be deleted or edited, except to be voided once, in a registrar's name.
- A day that has been lit keeps its showing, lux and hours. A showing's stored days can only be edited to drop booked ones, which is allowed even if its object is over budget.
- A request starts out waiting, and is only approved or declined in a registrar's name. Approving it books its light, and once it's settled it doesn't change. New light has to be for an approved showing of that object.
- An object's location changes only as its latest completed handover says. That needs two different signers, each a custodian of their end when they signed. A handover's object, ends and signatures can't be altered, a completed one can't be deleted, and an account's role doesn't change.
- An object, an account or a settled request can't be deleted or given another id.
- No object is given an accession number that another has, however it's cased or spaced.
- The museum's time zone can't be deleted.

The server tells the database the museum's date. Another program's write has to be right for every date that it then is somewhere on Earth, which is stricter by up to 26 hours.

The database doesn't know who is writing. So it doesn't check that a registrar was behind a budget, who may record a reading, or that a decision, a void or a signature is from the person it names. Nor does it check that a showing has only the days, lux and hours that were approved, or check a change to the time zone.

### Only tested
- The server's replies to generated actions are compared with a day-by-day calendar of two objects and two exhibitions, and with a floor plan of their handovers. That tests the SQL, today's date, the days that a change asks for, the stage and last day that a request is shown with, which requests a forecast finds, which showings a reading lists as shortened, and which changes a reading or a reinstatement withdraws.
- Each route is sent every name that any route takes, to test that none ignores a field or a query name, and that a refusal names it once.
- Which accession numbers are the same is tested on generated numbers, and for every letter that has a case.
- Generated starts and corrections test which zones are refused, and that every running copy has the museum's date. Every known name is tried as a zone.
- Tests cover finding whose a token is, that no route saves anything once it has been revoked, the roles for the other routes, and finding which locations a custodian looks after.
- Calls that are made at the same moment rely on Postgres to treat them as if they came one at a time. Approvals, budgets, readings, voids, registrations, signatures, cancellations, reinstatements and revocations are raced in simulation. Two copies of the built server also race approvals, readings and voids, a counted or a held reading against an approval, reinstatements against each other and against an approval, registrations, signatures, and a signature against a cancellation.
- Simulated crashes and lost connections test that an approval, a reading, a cancellation, a reinstatement or a last signature is either whole or not made.
- With 5,000 overlapping readings on an object, it takes under a second to read its light, record or void a reading, approve a request or reinstate a showing. So does refusing an approval beside 5,000 held readings, or listing a page of showings whose lighting has each changed 1,000 times.
- The example above is run as it's written, from `api()` on.
