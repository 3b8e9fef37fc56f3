// How much light each object has had, and how much it has left.
import json { Json }
import server/db { Tx }
import server/http { SignedIn }
import ./access { Identity, Registrar }
import ./ledger { Ledger }
import ./ledger_store
import ./light { Amount, LuxHours, Period }
import ./routes { Router }

pub fn add_routes(edit router: Router) {
  routes.query(edit router, "GET /objects/:id/light", show_light)
  routes.change(edit router, "PATCH /objects/:id/light", reassess)
}

data Light is Json {
  budget_lux_hours: Amount,
  past_lux_hours: LuxHours,  // This includes today, prior exposure and extra light.
  extra_lux_hours: LuxHours,
  booked_lux_hours: LuxHours,
  remaining_lux_hours: LuxHours,
  periods: List<Period>,
}

fn light_of(ledger: Ledger) -> Light {
  (past, total) = (ledger.prior + ledger.extra + ledger.lit_so_far(), ledger.total())
  Light {
    budget_lux_hours: ledger.budget,
    past_lux_hours: past,
    extra_lux_hours: ledger.extra,
    booked_lux_hours: total - past,
    remaining_lux_hours: ledger.budget - total,
    periods: ledger.periods,
  }
}

fn show_light(_: SignedIn<Identity>, edit tx: Tx, id: Int) -> Light {
  light_of(ledger_store.load(edit tx, id))
}

// What's left out stays as it is.
data Assessment is Json { budget_lux_hours: Amount? = none, prior_lux_hours: Amount? = none }

fn reassess(_: Registrar, edit tx: Tx, id: Int, new: Assessment) -> Light {
  ledger_store.update(edit tx, id, ledger => {
    (budget, prior) =
      (new.budget_lux_hours else ledger.budget, new.prior_lux_hours else ledger.prior)
    ledger.reassess(budget, prior)
  })

  light_of(ledger_store.load(edit tx, id))
}
