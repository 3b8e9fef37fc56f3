// Who is calling, and which rows they may reach. A statement takes each table from one of these
// functions, so a handler can only write what its kind of caller may.

import error
import json { Json }
import keys
import sql { Row }
import server/auth
import server/db { Tx }
import server/http { SignedIn }
import server/row_ids
import server/tables
import server/verbs { NoDatabase }

// ## Callers

// Each account has one role, and no role includes another.
pub type Role = curator | registrar | custodian
pub Role is Json
pub Role is Row

// Who sent a request. An account's token is kept, so that a write can check it again.
pub type Identity = admin | account(id: Int, token_hash: [u8; 32])

// The library keeps idempotency keys under this, so they outlast a token.
fn name_of(identity: Identity) -> Text {
  match identity {
    :admin => "admin"
    :account(id, _) => "{id}"
  }
}

// The administrator manages the accounts and has no account, so can't request, approve or sign.
pub type Admin = http.Staff<Identity>

// The library knows a role by a number, which for an account is its Role's position.
pub const admin_rank = Role.all.size

data TokenOwner is Row { id: Int, role: Role }

// The administrator's token is a setting. Every other is stored, as its hash.
pub fn sign_in(request: http.SignInRequest, admin_token: keys.Key) -> auth.SignIn<Identity> {
  proof = auth.verify_key("ADMIN_TOKEN", request.bearer(), admin_token) catch e {
    return auth.key_unavailable(e)
  }

  if proof is not none {
    return auth.by_proof_lookup_with_id(proof, _ => :found(Identity.admin, admin_rank), name_of)
  }

  auth.by_hash_with_id(request.bearer(), hash => find_owner(hash), name_of)
}

fn find_owner(token_hash: [u8; 32]) -> auth.LookupResult<Identity> {
  owner = Accounts.whole().find_by_token<TokenOwner>("token_hash", token_hash) else return :unknown
  :found(:account(owner.id, token_hash), Int(owner.role))
}

// Returns the caller's account id. Fails with 403 if they have another role, and with 401 if their
// token has ended since they were signed in.
fn account_as(role: Role, caller: SignedIn<Identity>, edit tx: Tx) -> Int {
  claim succeeds == (caller.role == Int(role) and hold_token returned _)

  check_role(role, caller)
  :account(id, token_hash) = caller.id else panic("sign_in gives a role only to an account")
  hold_token(edit tx, id, token_hash)
  id
}

fn check_role(role: Role, caller: SignedIn<Identity>) {
  claim succeeds == (caller.role == Int(role))

  if caller.role != Int(role) { fail error.forbidden("only a {role} may do that") }
}

// A change of token waits for this transaction, so nothing is saved after that has been answered.
// If one came first, `for share` has the transaction run again, and so see it.
fn hold_token(edit tx: Tx, id: Int, token_hash: [u8; 32]) {
  _ = tx.one<Text>("select pg_advisory_xact_lock_shared({token_lock(id)})::text")
  _ = tx.one<Int>(
    "select id from {Accounts.rows()} where id = {id} and token_hash = {token_hash} for share"
  ) else fail error.new(401, code: "token_ended")
}

// The account's last token stops working. Fails with 404 if there's no such account.
pub fn set_token(_: Admin, edit tx: Tx, id: Int, token_hash: [u8; 32]?) {
  _ = tx.one<Text>("select pg_advisory_xact_lock({token_lock(id)})::text")
  tx.must_change("update {Accounts.rows()} set token_hash = {token_hash} where id = {id}")
}

type LockKey {}

// Advisory locks are granted in turn. With the row's lock alone, a stream of writes could keep
// going ahead of their token's revocation.
fn token_lock(account_id: Int) -> sql.Fragment<LockKey> {
  "hashtextextended(current_schema() || ' token', {account_id})"
}

pub check Registrar { pub readonly id: Int }

pub Registrar is verbs.Caller<Identity> {
  checks = ["registrar"]
  fn admit(take by: SignedIn<Identity>, _given: (), edit tx: Tx) -> Registrar {
    Registrar { id: account_as(:registrar, by, edit tx) }
  }
}

// A transaction that only reads can't lock the token's row, so its route takes this.
pub check ReadOnlyRegistrar {}

pub ReadOnlyRegistrar is verbs.Caller<Identity> {
  checks = ["registrar"]
  may_write = false
  fn admit(take by: SignedIn<Identity>, _given: (), edit _tx: NoDatabase) -> ReadOnlyRegistrar {
    check_role(:registrar, by)
    ReadOnlyRegistrar {}
  }
}

pub check Curator { pub readonly id: Int }

pub Curator is verbs.Caller<Identity> {
  checks = ["curator"]
  fn admit(take by: SignedIn<Identity>, _given: (), edit tx: Tx) -> Curator {
    Curator { id: account_as(:curator, by, edit tx) }
  }
}

pub check Custodian { pub readonly id: Int, pub readonly location_ids: List<Int> }

pub Custodian is verbs.Caller<Identity> {
  checks = ["custodian"]
  fn admit(take by: SignedIn<Identity>, _given: (), edit tx: Tx) -> Custodian {
    id = account_as(:custodian, by, edit tx)
    Custodian { id, location_ids: locations_kept_by(edit tx, id) }
  }
}

// Someone who may take back a request, or end a showing.
pub check CuratorOrRegistrar { pub readonly id: Int, is_registrar: Bool }

pub CuratorOrRegistrar is verbs.Caller<Identity> {
  checks = ["curator or registrar"]
  fn admit(take by: SignedIn<Identity>, _given: (), edit tx: Tx) -> CuratorOrRegistrar {
    is_registrar = by.role == Int(Role.registrar)
    role: Role = if is_registrar { :registrar } else { :curator }
    CuratorOrRegistrar { id: account_as(role, by, edit tx), is_registrar }
  }
}

// A curator may only end what they asked for themselves.
pub fn CuratorOrRegistrar.check_may_end(self, requested_by: Int) {
  if not @is_registrar and @id != requested_by {
    fail error.forbidden("another curator asked for that")
  }
}

// Someone who may open or cancel a handover, or record a reading.
pub check CustodianOrRegistrar {
  pub readonly id: Int,
  pub readonly is_registrar: Bool,
  location_ids: List<Int>,
}

pub CustodianOrRegistrar is verbs.Caller<Identity> {
  checks = ["custodian or registrar"]
  fn admit(take by: SignedIn<Identity>, _given: (), edit tx: Tx) -> CustodianOrRegistrar {
    is_registrar = by.role == Int(Role.registrar)
    id = account_as(if is_registrar { :registrar } else { :custodian }, by, edit tx)
    CustodianOrRegistrar { id, is_registrar, location_ids: locations_kept_by(edit tx, id) }
  }
}

pub fn CustodianOrRegistrar.check_may_arrange(self, from: Int, to: Int) {
  if not (@is_registrar or @location_ids.has(from) or @location_ids.has(to)) {
    fail error.forbidden("you look after neither of those locations")
  }
}

pub fn CustodianOrRegistrar.check_may_record(self, location_id: Int, asks_to_shorten: Bool) {
  if asks_to_shorten and not @is_registrar {
    fail error.forbidden("only a registrar may shorten showings")
  }

  if not (@is_registrar or @location_ids.has(location_id)) {
    fail error.forbidden("you don't look after that object's location")
  }
}

fn locations_kept_by(edit tx: Tx, custodian_id: Int) -> List<Int> {
  tx.all<Int>("select location_id from {custody()} where custodian_id = {custodian_id}")
}

// ## Tables
// The museum's staff all work on one collection, so no row has an owner.

// Its one row has the time zone.
pub type Museum {}
Museum is tables.Shared { name = "museum" }

pub fn museum() -> sql.Rows<Museum> { Museum.rows().read_only() }

// package.stet lets only calendar.stet call this.
pub fn museum_to_save() -> sql.Writable<Museum, sql.Everyone> { Museum.rows() }

pub type Accounts {}

Accounts is tables.Shared {
  name = "account"
  fixed = ["role"]
}

pub Accounts is row_ids.Table {
  Key = Int
  fn column() -> row_ids.Column { Accounts.whole().ids_in("id") }
}

pub fn accounts() -> sql.Rows<Accounts> { Accounts.rows().read_only() }

pub fn accounts_to_add(_: Admin) -> sql.Writable<Accounts, sql.Everyone> { Accounts.rows() }

pub type Locations {}
Locations is tables.Shared { name = "location" }

pub Locations is row_ids.Table {
  Key = Int
  fn column() -> row_ids.Column { Locations.whole().ids_in("id") }
}

pub fn locations() -> sql.Rows<Locations> { Locations.rows().read_only() }

pub fn locations_to_manage(_: Registrar) -> sql.Writable<Locations, sql.Everyone> {
  Locations.rows()
}

// Which custodians look after which locations.
pub type Custody {}
Custody is tables.Shared { name = "custody" }

pub fn custody() -> sql.Rows<Custody> { Custody.rows().read_only() }

pub fn custody_to_manage(_: Registrar) -> sql.Writable<Custody, sql.Everyone> { Custody.rows() }

pub type Objects {}
Objects is tables.Shared { name = "object" }

pub Objects is row_ids.Table {
  Key = Int
  fn column() -> row_ids.Column { Objects.whole().ids_in("id") }
}

pub fn objects() -> sql.Rows<Objects> { Objects.rows().read_only() }

pub fn objects_to_add(_: Registrar) -> sql.Writable<Objects, sql.Everyone> { Objects.rows() }

// package.stet says which modules may call this.
pub fn objects_to_save() -> sql.Writable<Objects, sql.Everyone> { Objects.rows() }

pub type Exhibitions {}
Exhibitions is tables.Shared { name = "exhibition" }

pub Exhibitions is row_ids.Table {
  Key = Int
  fn column() -> row_ids.Column { Exhibitions.whole().ids_in("id") }
}

pub fn exhibitions() -> sql.Rows<Exhibitions> { Exhibitions.rows().read_only() }

pub fn exhibitions_to_add(_: Curator) -> sql.Writable<Exhibitions, sql.Everyone> {
  Exhibitions.rows()
}

pub type Requests {}

Requests is tables.Shared {
  name = "request"
  fixed = ["object_id", "exhibition_id", "starts_on", "ends_on", "lux", "hours_per_day"]
}

pub Requests is row_ids.Table {
  Key = Int
  fn column() -> row_ids.Column { Requests.whole().ids_in("id") }
}

pub fn requests() -> sql.Rows<Requests> { Requests.rows().read_only() }

pub fn requests_of(curator: Curator) -> sql.Writable<Requests, sql.Everyone> {
  Requests.rows().restrict_to("curator_id = {curator.id}")
}

// package.stet lets only decisions.stet call this.
pub fn requests_to_settle() -> sql.Writable<Requests, sql.Everyone> { Requests.rows() }

pub type Periods {}
Periods is tables.Shared { name = "period" }

pub fn periods() -> sql.Rows<Periods> { Periods.rows().read_only() }

// package.stet lets only ledger_store.stet call this.
pub fn periods_to_save() -> sql.Writable<Periods, sql.Everyone> { Periods.rows() }

pub type Readings {}

Readings is tables.Shared {
  name = "reading"
  fixed = ["object_id", "starts_on", "ends_on", "lux", "hours_per_day"]
}

pub Readings is row_ids.Table {
  Key = Int
  fn column() -> row_ids.Column { Readings.whole().ids_in("id") }
}

pub fn readings() -> sql.Rows<Readings> { Readings.rows().read_only() }

// Those that count as light. The database's rule on extra light has to go by the same ones.
pub fn counted_readings() -> sql.Rows<Readings> {
  readings().where("not held and voided_by is null")
}

// Those that stop their objects from getting new light.
pub fn held_readings() -> sql.Rows<Readings> { readings().where("held and voided_by is null") }

// package.stet lets only readings.stet call this.
pub fn readings_to_save() -> sql.Writable<Readings, sql.Everyone> { Readings.rows() }

pub type Handovers {}

Handovers is tables.Shared {
  name = "handover"
  fixed = ["object_id", "from_location_id", "to_location_id"]
}

pub Handovers is row_ids.Table {
  Key = Int
  fn column() -> row_ids.Column { Handovers.whole().ids_in("id") }
}

pub fn handovers() -> sql.Rows<Handovers> { Handovers.rows().read_only() }

// package.stet lets only handovers.stet call this.
pub fn handovers_to_save() -> sql.Writable<Handovers, sql.Everyone> { Handovers.rows() }
