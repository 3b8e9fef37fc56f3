// Who is calling, and which rows they may reach. A statement takes each table from one of these
// functions, so a handler can only write what its kind of caller may.

import error
import json { Json }
import keys
import sql { Row }
import server/auth
import server/db { Tx }
import server/http { SignedIn }
import server/row_ids { Id }
import server/tables
import server/verbs { NoDatabase }

// ## Callers

// Each account has one role, and no role includes another.
pub type Role = curator | registrar | custodian
pub Role is Json
pub Role is Row

// The administrator manages the accounts and has no account, so can't request, approve or sign.
pub type Admin = http.Staff<Text>

// The library knows a role by a number, which for an account is its Role's position.
pub const admin_rank = Role.all.size

data TokenOwner is Row { id: Int, role: Role }

// The administrator's token is a setting. Every other is stored, as its hash.
pub fn sign_in(request: http.SignInRequest, admin_token: keys.Key) -> auth.SignIn<Text> {
  proof = auth.verify_key("ADMIN_TOKEN", request.bearer(), admin_token) catch e {
    return auth.key_unavailable(e)
  }

  if proof is not none {
    return auth.by_proof_lookup(proof, _ => :found("admin", admin_rank))
  }

  auth.by_hash(request.bearer(), hash => {
    owner = Accounts.whole().find_by_token<TokenOwner>("token_hash", hash) else return :unknown
    :found("{owner.id}", Int(owner.role))
  })
}

// Returns the caller's account id, or fails with 403 if they have another role.
fn account_as(role: Role, caller: SignedIn<Text>) -> Int {
  claim succeeds == (caller.role == Int(role))

  if caller.role != Int(role) { fail error.forbidden("only a {role} may do that") }
  caller.id.to_int() else panic("sign_in gives each account its row's id")
}

pub check Registrar { pub readonly id: Int }

pub Registrar is verbs.Caller<Text> {
  checks = ["registrar"]
  fn admit(take by: SignedIn<Text>, _given: (), edit _tx: NoDatabase) -> Registrar {
    Registrar { id: account_as(:registrar, by) }
  }
}

pub check Curator { pub readonly id: Int }

pub Curator is verbs.Caller<Text> {
  checks = ["curator"]
  fn admit(take by: SignedIn<Text>, _given: (), edit _tx: NoDatabase) -> Curator {
    Curator { id: account_as(:curator, by) }
  }
}

pub check Custodian { pub readonly id: Int, pub readonly location_ids: List<Int> }

pub Custodian is verbs.Caller<Text> {
  checks = ["custodian"]
  fn admit(take by: SignedIn<Text>, _given: (), edit tx: Tx) -> Custodian {
    id = account_as(:custodian, by)
    Custodian { id, location_ids: locations_kept_by(edit tx, id) }
  }
}

// Someone who may take back a request, or end a showing.
pub check CuratorOrRegistrar { pub readonly id: Int, is_registrar: Bool }

pub CuratorOrRegistrar is verbs.Caller<Text> {
  checks = ["curator or registrar"]
  fn admit(take by: SignedIn<Text>, _given: (), edit _tx: NoDatabase) -> CuratorOrRegistrar {
    is_registrar = by.role == Int(Role.registrar)
    role: Role = if is_registrar { :registrar } else { :curator }
    CuratorOrRegistrar { id: account_as(role, by), is_registrar }
  }
}

// A curator may only end what they asked for themselves.
pub fn CuratorOrRegistrar.check_may_end(self, requested_by: Int) {
  if not @is_registrar and @id != requested_by {
    fail error.forbidden("another curator asked for that")
  }
}

// Someone who may open or cancel a handover.
pub check CustodianOrRegistrar { pub readonly id: Int, is_registrar: Bool, location_ids: List<Int> }

pub CustodianOrRegistrar is verbs.Caller<Text> {
  checks = ["custodian or registrar"]
  fn admit(take by: SignedIn<Text>, _given: (), edit tx: Tx) -> CustodianOrRegistrar {
    is_registrar = by.role == Int(Role.registrar)
    id = account_as(if is_registrar { :registrar } else { :custodian }, by)
    CustodianOrRegistrar { id, is_registrar, location_ids: locations_kept_by(edit tx, id) }
  }
}

pub fn CustodianOrRegistrar.check_may_arrange(self, from: Int, to: Int) {
  if not (@is_registrar or @location_ids.has(from) or @location_ids.has(to)) {
    fail error.forbidden("you look after neither of those locations")
  }
}

fn locations_kept_by(edit tx: Tx, custodian_id: Int) -> List<Int> {
  tx.all<Int>("select location_id from {custody()} where custodian_id = {custodian_id}")
}

// ## Tables
// The museum's staff all work on one collection, so no row has an owner.

pub type Accounts {}

Accounts is tables.Shared {
  name = "account"
  fixed = ["role"]
}

pub Accounts is row_ids.Table {
  Key = Int
  fn column() -> row_ids.Column { Accounts.whole().ids_in("id") }
}

pub fn accounts() -> sql.Rows<Accounts> { Accounts.rows().read_only() }

pub fn accounts_to_manage(_: Admin) -> sql.Writable<Accounts, sql.Everyone> { Accounts.rows() }

pub type Locations {}
Locations is tables.Shared { name = "location" }

pub Locations is row_ids.Table {
  Key = Int
  fn column() -> row_ids.Column { Locations.whole().ids_in("id") }
}

pub fn locations() -> sql.Rows<Locations> { Locations.rows().read_only() }

pub fn locations_to_manage(_: Registrar) -> sql.Writable<Locations, sql.Everyone> {
  Locations.rows()
}

// Which custodians look after which locations.
pub type Custody {}
Custody is tables.Shared { name = "custody" }

pub fn custody() -> sql.Rows<Custody> { Custody.rows().read_only() }

pub fn custody_to_manage(_: Registrar) -> sql.Writable<Custody, sql.Everyone> { Custody.rows() }

pub type Objects {}
Objects is tables.Shared { name = "object" }

pub Objects is row_ids.Table {
  Key = Int
  fn column() -> row_ids.Column { Objects.whole().ids_in("id") }
}

pub fn objects() -> sql.Rows<Objects> { Objects.rows().read_only() }

pub fn objects_to_add(_: Registrar) -> sql.Writable<Objects, sql.Everyone> { Objects.rows() }

// package.stet says which modules may call this.
pub fn objects_to_save() -> sql.Writable<Objects, sql.Everyone> { Objects.rows() }

pub type Exhibitions {}
Exhibitions is tables.Shared { name = "exhibition" }

pub Exhibitions is row_ids.Table {
  Key = Int
  fn column() -> row_ids.Column { Exhibitions.whole().ids_in("id") }
}

pub fn exhibitions() -> sql.Rows<Exhibitions> { Exhibitions.rows().read_only() }

pub fn exhibitions_to_add(_: Curator) -> sql.Writable<Exhibitions, sql.Everyone> {
  Exhibitions.rows()
}

pub type Requests {}

Requests is tables.Shared {
  name = "request"
  fixed = ["object_id", "exhibition_id", "starts_on", "ends_on", "lux", "hours_per_day"]
}

pub Requests is row_ids.Table {
  Key = Int
  fn column() -> row_ids.Column { Requests.whole().ids_in("id") }
}

pub fn requests() -> sql.Rows<Requests> { Requests.rows().read_only() }

pub fn requests_of(curator: Curator) -> sql.Writable<Requests, sql.Everyone> {
  Requests.rows().restrict_to("curator_id = {curator.id}")
}

// package.stet lets only decisions.stet call this.
pub fn requests_to_settle() -> sql.Writable<Requests, sql.Everyone> { Requests.rows() }

pub type Periods {}
Periods is tables.Shared { name = "period" }

pub fn periods() -> sql.Rows<Periods> { Periods.rows().read_only() }

// package.stet lets only ledger_store.stet call this.
pub fn periods_to_save() -> sql.Writable<Periods, sql.Everyone> { Periods.rows() }

pub type Handovers {}

Handovers is tables.Shared {
  name = "handover"
  fixed = ["object_id", "from_location_id", "to_location_id"]
}

pub Handovers is row_ids.Table {
  Key = Int
  fn column() -> row_ids.Column { Handovers.whole().ids_in("id") }
}

pub fn handovers() -> sql.Rows<Handovers> { Handovers.rows().read_only() }

// package.stet lets only handovers.stet call this.
pub fn handovers_to_save() -> sql.Writable<Handovers, sql.Everyone> { Handovers.rows() }
