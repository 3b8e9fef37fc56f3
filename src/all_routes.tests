// Every route but the health check, for the tests that have to hold of them all.

// `allowed` is who isn't turned away by their role alone.
pub data Route { method: Text, path: Text, allowed: Text }

fn route(method: Str, path: Str, allowed: Str) -> Route { Route { method, path, allowed } }

// Nothing has the id 99.
pub const all_routes: List<Route> = [
  route("GET", "/accounts", "admin curator registrar custodian"),
  route("POST", "/accounts", "admin"),
  route("POST", "/accounts/99/token", "admin"),
  route("DELETE", "/accounts/99/token", "admin"),
  route("GET", "/locations", "admin curator registrar custodian"),
  route("POST", "/locations", "registrar"),
  route("PUT", "/locations/99/custodians/99", "registrar"),
  route("DELETE", "/locations/99/custodians/99", "registrar"),
  route("GET", "/objects", "admin curator registrar custodian"),
  route("GET", "/objects/99", "admin curator registrar custodian"),
  route("POST", "/objects", "registrar"),
  route("GET", "/objects/99/light", "admin curator registrar custodian"),
  route("PATCH", "/objects/99/light", "registrar"),
  route("GET", "/objects/99/readings", "admin curator registrar custodian"),
  route("POST", "/objects/99/readings", "registrar custodian"),
  route("POST", "/readings/99/void", "registrar"),
  route("GET", "/exhibitions", "admin curator registrar custodian"),
  route("GET", "/exhibitions/99", "admin curator registrar custodian"),
  route("POST", "/exhibitions", "curator"),
  route("GET", "/exhibitions/99/over-budget", "registrar"),
  route("GET", "/requests", "admin curator registrar custodian"),
  route("GET", "/requests/99", "admin curator registrar custodian"),
  route("POST", "/requests", "curator"),
  route("POST", "/requests/99/approve", "registrar"),
  route("POST", "/requests/99/decline", "registrar"),
  route("POST", "/requests/99/withdraw", "curator registrar"),
  route("GET", "/showings/99", "admin curator registrar custodian"),
  route("POST", "/showings/99/changes", "curator"),
  route("POST", "/showings/99/close", "curator registrar"),
  route("POST", "/showings/99/cancel", "curator registrar"),
  route("POST", "/showings/99/reinstate", "registrar"),
  route("GET", "/handovers", "admin curator registrar custodian"),
  route("GET", "/handovers/99", "admin curator registrar custodian"),
  route("POST", "/handovers", "registrar custodian"),
  route("POST", "/handovers/99/release", "custodian"),
  route("POST", "/handovers/99/receive", "custodian"),
  route("POST", "/handovers/99/cancel", "registrar custodian"),
]
