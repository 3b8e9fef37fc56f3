// A museum's loan desk, which keeps each object within its lifetime budget of light. Any number of
// copies can share the database. NOTES.md lists the rules that must always hold.

import cores
import keys
import net
import settings
import system
import server/config
import server/db { Db }
import server/http
import server/kept_replies
import ./access
import ./accounts
import ./budgets
import ./calendar { ZoneName }
import ./database
import ./decisions
import ./exhibitions
import ./forecast
import ./handovers
import ./ledger { Ledger }
import ./ledger_store
import ./locations
import ./objects
import ./readings
import ./requests
import ./routes { Router }
import ./showings
import ./signing { Sheet }

// ## Claims about every route, including those that are added later

// A ledger is only saved over the one that the same transaction last loaded for that object, and
// only if the change keeps the ledger's rules.
claim before ledger_store.save(_, object_id, before, after) inside db.change {
  last ledger_store.load(_, object_id) returned loaded
    and loaded == before
    and after.may_follow(before)
}

// A ledger's today is the museum's date, as the same transaction found it.
claim before Ledger.of(_, _, _, _, today, _) inside db.change, db.snapshot {
  last calendar.today returned date and date == today
}

// Light is only booked as a request says, once the same transaction has marked that as approved.
claim before Ledger.approve(_, proposal) inside db.change {
  last decisions.settle(_, _, :approved, _) returned request and proposal == request.proposal()
}

// Only a registrar reinstates, and by the approval that the same transaction has just found.
claim before Ledger.reinstate(_, approval) inside db.change {
  access.account_as(:registrar, _, _) returned _
    and last requests.latest_approval returned request
    and approval == request.proposal()
}

// Either way, light goes on the ledger of that request's own object, and no other is added.
claim before ledger_store.save(_, object_id, before, after) inside db.change {
  if Ledger.approve called {
    last decisions.settle(_, _, :approved, _) returned request
      and object_id == request.object_id
      and after.adds_only(request.proposal(), before)
  } else if Ledger.reinstate called {
    last requests.latest_approval returned request
      and object_id == request.object_id
      and after.adds_only(request.proposal(), before)
  } else {
    after.adds_no_light_to(before)
  }
}

// Light, decisions and handovers are only saved by a transaction that holds its caller's token.
claim before ledger_store.save(_, _, _, _) inside db.change { access.account_as returned _ }
claim before decisions.settle(_, _, _, _) inside db.change { access.account_as returned _ }
claim before handovers.save(_, _, _) inside db.change { access.account_as returned _ }

// Only a registrar approves or declines, and in their own name.
claim before decisions.settle(_, _, status, by) inside db.change {
  status == :withdrawn
    or any access.account_as(role, _, _) returned id { role == :registrar and id == by }
}

// Only a registrar changes a budget or a prior exposure.
claim before ledger_store.save(_, _, before, after) inside db.change {
  (after.budget, after.prior) == (before.budget, before.prior)
    or access.account_as(:registrar, _, _) returned _
}

// Extra light only goes up by a reading, and only down by one of that object's that wasn't held,
// and that the same transaction has voided.
claim before ledger_store.save(_, object_id, before, after) inside db.change {
  (after.extra <= before.extra or Ledger.record returned _)
    and (after.extra >= before.extra
      or (last readings.mark_void returned reading
        and reading.object_id == object_id
        and not reading.held))
}

// Only a registrar voids a reading, and in their own name.
claim before readings.mark_void(_, _, by, _) inside db.change {
  any access.account_as(role, _, _) returned id { role == :registrar and id == by }
}

// A reading is only allowed to take days from showings if a registrar is calling.
claim before Ledger.record(_, _, _, may_shorten) inside db.change {
  not may_shorten or access.account_as(:registrar, _, _) returned _
}

// A handover is only signed by the custodian who is calling, for the locations just found for them.
claim before Sheet.signed(_, _, signer) inside db.change {
  any access.account_as(role, _, _) returned id { role == :custodian and id == signer.id }
    and last access.locations_kept_by(_, signer.id) returned kept
    and kept == signer.location_ids
}

// An object only moves by its own stored handover, as one more signature has just left that.
claim before handovers.move_object(_, object_id, sheet) inside db.change {
  last handovers.find returned handover
    and handover.object_id == object_id
    and was_just_signed(handover.sheet.value, sheet)
}

// A handover is saved as it was stored, but for that signature or a cancellation while it's open.
claim before handovers.save(_, id, sheet) inside db.change {
  last handovers.find(_, id) returned handover
    and (was_just_signed(handover.sheet.value, sheet)
      or is_cancellation(handover.sheet.value, sheet))
}

// A handover is only saved as completed once its object has been moved.
claim before handovers.save(_, id, sheet) inside db.change {
  if sheet.status == :completed {
    last handovers.find(_, id) returned handover
      and handovers.move_object(_, handover.object_id, sheet) returned _
  }
}

spec fn was_just_signed(before: Sheet, after: Sheet) -> Bool {
  last Sheet.signed(unsigned, _, _) returned signed and unsigned == before and signed == after
}

spec fn is_cancellation(before: Sheet, after: Sheet) -> Bool {
  before.status == :open and after == Sheet { ..before, status: :cancelled }
}

// No route can go round those functions.
claim never uses access.periods_to_save except [ledger_store.save]
claim never uses access.objects_to_save except [ledger_store.save, handovers.move_object]
claim never uses access.objects_to_add except [objects.add_object]
claim never uses access.requests_to_settle except [decisions.settle]
claim never uses access.requests_of except [requests.add]
claim never uses access.readings_to_save except [readings.record, readings.mark_void]
claim never uses access.handovers_to_save except [handovers.open_handover, handovers.save]

// Nor can one go round the check that none of its input is ignored.
claim never uses http.Router.adds except [routes.query, routes.change, http.Router.health]

fn add_routes(edit router: Router) {
  // Nobody does anything without a token, except ask whether the server is up.
  claim before http.Router.adds(_, route, _) {
    route.entry is :credential | :staff or route.text == "GET /healthz"
  }

  accounts.add_routes(edit router)
  locations.add_routes(edit router)
  objects.add_routes(edit router)
  exhibitions.add_routes(edit router)
  requests.add_routes(edit router)
  budgets.add_routes(edit router)
  decisions.add_routes(edit router)
  showings.add_routes(edit router)
  readings.add_routes(edit router)
  forecast.add_routes(edit router)
  handovers.add_routes(edit router)
  router.health("/healthz", () => true)
  kept_replies.delete_when_expired(edit router)
}

// HOSTS lists the names that the server answers to, DATABASE_URL names the database, and TZ is
// the museum's time zone.
fn main() {
  system.private_file_modes()  // so that this machine's other users can't read what it saves
  job = read_job()             // Check the settings first, since a migration can't be undone.

  // Transactions behave as if they ran one at a time, across all copies of the server. So what a
  // handler has checked is still true when it commits.
  var opened = db.open_from_settings(db.all_serializable())
  opened.migrate<database.Migrations>()

  match job {
    :serve(serving) => serve(opened, serving)
    :correct_zone(new) => with Db = opened {
      db.transaction(tx => calendar.correct_zone(edit tx, new))
      Console.print("The museum's time zone is now {new}.")
    }
  }
}

type Job = serve(Serving) | correct_zone(ZoneName)

data Serving { host: net.Host, port: net.Port, admin_token: keys.Key, wanted_zone: ZoneName? }

const http_config = http.Config { max_body: 65_536, staff_role: access.admin_rank }

fn read_job() -> Job {
  match Env.args().map(word => "{word}") {
    [] => :serve(read_settings())
    ["correct-zone", name] => :correct_zone(calendar.parse_zone_name(name))
    else => fail config.exit_error(2, "give no arguments to serve, or else correct-zone ZONE")
  }
}

fn read_settings() -> Serving {
  host = settings.host("HOST") else "127.0.0.1"
  port = settings.port("PORT") else 8080
  admin_token = Keys.get("ADMIN_TOKEN") else fail config.invalid("ADMIN_TOKEN", "it isn't set")
  if not keys.has_min_size(admin_token, 16) {
    fail config.invalid("ADMIN_TOKEN", "it's under 16 bytes, so it could be guessed")
  }

  written_zone = settings.text("TZ") else ""
  wanted_zone = if written_zone == "" { none } else { calendar.parse_zone_name(written_zone) }
  http_config.validate(host)
  Serving { host, port, admin_token, wanted_zone }
}

fn serve(opened: db.Database, serving: Serving) {
  // No copy serves unless its TZ agrees with the museum's.
  claim before http.serve {
    last calendar.agree_on_zone(_, serving.wanted_zone) returned _
  }

  Serving { host, port, admin_token, wanted_zone } = serving
  with Db = opened {
    db.transaction(tx => calendar.agree_on_zone(edit tx, wanted_zone))
  }

  // Up to four cores serve requests. They share what's created above, and the database's
  // connections.
  cores.each(config.core_count(port), _ => {
    with Db = opened {
      http.serve(
        host,
        port,
        http_config,
        request => access.sign_in(request, admin_token),
        http.json_errors,
        add_routes,
      )
    }
  })
}
