// Helpers for the tests that run the real server beside an empty database, on a simulated network
// and clock. Each scene begins on 2027-03-01, just after 09:00 UTC.
import json
import sql
import time { Date }
import server/db { Schema }
import server/scenarios { Reply, TestClient, anonymous, as_user, becomes_true, start }
import server/test_db
import ./access { Role }
import ./database
import ./main

pub const admin_token: Str = "a-token-for-the-administrator"
pub const admin_setting: Text = "ADMIN_TOKEN={admin_token}"

pub fn with_server(scene: fn()) { with_server_in("UTC", scene) }

pub fn with_server_in(zone: Str, scene: fn()) {
  test_db.run(main.main, database.Migrations.steps, settings: [admin_setting, "TZ={zone}"], scene)
}

// An older build's database, named for the first migration that it lacks.
pub table Before | statement_has: Str {
  date_stamps    | "alter table object add column stamped_on"
  accession_keys | "create function accession_key"
  held_readings  | "alter table reading add column held"
}

// Runs a scene on such a database, with these rows in it. No server is running yet.
pub fn with_database_before(before: Before, inserts: [Sql] = [], scene: fn()) {
  steps = database.Migrations.steps
  count = steps.find_where(
    step => step.statement().with_placeholders().contains(before.statement_has)
  ) else panic("a step is never edited or removed")
  test_db.run(
    main.main,
    steps[..count],
    autostart: false,
    settings: [admin_setting],
    inserts: inserts,
    scene,
  )
}

// Starts the server, which migrates an older database.
pub fn upgrade() {
  start(["TZ=UTC"])
  expect becomes_true(20s, () => anonymous().get("/healthz").end is :status(200))
}

// Writes straight to the database, as a route with a bug or another program would.
pub fn is_accepted(statement: sql.Statement) -> Bool {
  with db.Pool = db.new_pool(), db.Db = test_db.of_scene() {
    db.transaction(tx => tx.execute(statement)) catch e {
      // A constraint or a rule has to be what refused it, and not a mistake in the statement. The
      // rules answer a `truncate` with a code of its own.
      expect e.code.starts_with("23") or e.code == "55000"
      return false
    }
  }

  true
}

// Sets a budget whatever is booked, as plain SQL could before the database had a rule about that.
pub fn force_budget(object: Int, budget: Int) {
  expect is_accepted("alter table object disable trigger user")
  expect is_accepted("update object set budget_lux_hours = {budget} where id = {object}")
  expect is_accepted("alter table object enable trigger user")
}

pub fn with_token(name: Str, token: Str) -> TestClient {
  as_user(name).with_header("authorization", "Bearer {token}")
}

pub fn admin() -> TestClient { with_token("admin", admin_token) }

pub data Person { id: Int, client: TestClient }

pub fn hire(name: Str, role: Role) -> Person {
  body = json.object().put("name", name).put("role", role).finish()
  id = admin().post("/accounts", body).int_at("id")
  Person { id, client: with_token(name, admin().post("/accounts/{id}/token", "").text_at("token")) }
}

pub fn expect_refusal(reply: Reply, code: Str) {
  expect reply.status() == 409 and reply.text_at("code") == code
}

pub fn expect_invalid(reply: Reply, field: Str) {
  expect reply.status() == 400 and reply.text_at("field") == field
  expect reply.text_at("error").count(field) == 1
}

pub fn add_place(registrar: TestClient, name: Str) -> Int {
  registrar.post("/locations", json.object().put("name", name).finish()).int_at("id")
}

// What most scenes start with.
pub data Museum { registrar: TestClient, curator: TestClient, store: Int }

pub fn open_museum() -> Museum {
  registrar = hire("rita", :registrar).client
  Museum { store: add_place(registrar, "Store"), curator: hire("cora", :curator).client, registrar }
}

// The same museum, with all of its calls made by this client.
pub fn Museum.via(self, client: TestClient) -> Museum {
  Museum { store: @store, registrar: client, curator: client }
}

pub fn Museum.register(self, number: Str, budget: Int = 4000, prior: Int = 0) -> Reply {
  body = json.object()
    .put("accession_number", number)
    .put("title", "Object {number}")
    .put("location_id", @store)
    .put("budget_lux_hours", budget)
    .put("prior_lux_hours", prior)
  @registrar.post("/objects", body.finish())
}

pub fn Museum.add_object(self, number: Str, budget: Int, prior: Int = 0) -> Int {
  @register(number, budget, prior).int_at("id")
}

pub fn Museum.add_exhibition(self, title: Str) -> Int {
  @curator.post("/exhibitions", json.object().put("title", title).finish()).int_at("id")
}

// Day 1 is the first of March, and the count goes on past either end of the month.
pub fn march(day: Int) -> Text {
  date = Date.of(2027, 3, 1)?.plus_days(day - 1) else panic("that's too far from March")
  "{date}"
}

// With the defaults, each day is 400 lux-hours.
pub data Terms { from: Int, to: Int, lux: Int = 50, hours: Str = "8" }

pub fn Museum.request(self, object: Int, exhibition: Int, terms: Terms) -> Reply {
  @curator.post(
    "/requests",
    """
      \{"object_id": {object}, "exhibition_id": {exhibition},
        "starts_on": "{march(terms.from)}", "ends_on": "{march(terms.to)}",
        "lux": {terms.lux}, "hours_per_day": {terms.hours}}
      """,
  )
}

pub fn Museum.approve(self, request: Int) -> Reply {
  @registrar.post("/requests/{request}/approve", "")
}

// Requests a showing and approves it, and returns its id.
pub fn Museum.book(self, object: Int, exhibition: Int, terms: Terms) -> Int {
  @approve(@request(object, exhibition, terms).int_at("id")).int_at("id")
}

pub fn Museum.light(self, object: Int) -> Text {
  reply = @curator.get("/objects/{object}/light")
  (past, booked) = (reply.json_at("past_lux_hours"), reply.json_at("booked_lux_hours"))
  "{past} past, {booked} booked, {reply.json_at("remaining_lux_hours")} left"
}

pub const shorten: Str = `, "shorten": true`

// `more` is any other fields, each after a comma.
pub fn send_reading(client: TestClient, object: Int, terms: Terms, more: Str = "") -> Reply {
  client.post(
    "/objects/{object}/readings",
    """
      \{"starts_on": "{march(terms.from)}", "ends_on": "{march(terms.to)}",
        "lux": {terms.lux}, "hours_per_day": {terms.hours}{more}}
      """,
  )
}

pub fn Museum.void(self, id: Int) -> Reply {
  @registrar.post("/readings/{id}/void", `{"reason":"Wrong case"}`)
}

// The ids on a list's first page.
pub fn Museum.ids_at(self, path: Str) -> List<Int> {
  listed = json.parse(@curator.get(path).body)
  listed.at("items").items().map(item => item.at("id").int())
}

pub fn Museum.status_of(self, request: Int) -> Text {
  @curator.get("/requests/{request}").text_at("status")
}

pub fn Museum.request_change(self, showing: Int, body: Str) -> Reply {
  @curator.post("/showings/{showing}/changes", body)
}

// Asks for a change and approves it, and returns its id.
pub fn Museum.change(self, showing: Int, body: Str) -> Int {
  approved = @approve(@request_change(showing, body).int_at("id"))
  expect approved.status() == 200
  approved.int_at("id")
}

pub fn Museum.try_cancel(self, showing: Int) -> Reply {
  @curator.post("/showings/{showing}/cancel", "")
}

pub fn Museum.cancel(self, showing: Int) { expect @try_cancel(showing).status() == 200 }

pub fn Museum.try_close(self, showing: Int, last_day: Int) -> Reply {
  body = json.object().put("last_day", march(last_day)).finish()
  @curator.post("/showings/{showing}/close", body)
}

pub fn Museum.close(self, showing: Int, last_day: Int) {
  expect @try_close(showing, last_day).status() == 200
}

pub fn Museum.reinstate(self, showing: Int) -> Reply {
  @registrar.post("/showings/{showing}/reinstate", "")
}

// Hires a custodian who looks after these locations.
pub fn Museum.add_keeper(self, name: Str, locations: [Int]) -> Person {
  keeper = hire(name, :custodian)
  for id in locations {
    expect @registrar.put("/locations/{id}/custodians/{keeper.id}", "").status() == 204
  }

  keeper
}

pub fn send_to(client: TestClient, object: Int, to: Int) -> Reply {
  client.post(
    "/handovers",
    json.object().put("object_id", object).put("to_location_id", to).finish(),
  )
}

pub fn Person.sign(self, handover: Int, side: Str) -> Reply {
  @client.post("/handovers/{handover}/{side}", "")
}

pub fn Museum.location_of(self, object: Int) -> Int {
  @curator.get("/objects/{object}").int_at("location_id")
}
