// These write straight to the database, as a route with a bug or another program would.
import server/scenarios { day, move_clock }
import ./access { Role }
import ./scenes {
  Terms, add_place, force_budget, hire, is_accepted, march, open_museum, send_reading, send_to,
  upgrade, with_database_before, with_server, with_server_in,
}

with scenarios

test "the database refuses light over the budget, or on a day that's taken" {
  with_server(() => {
    museum = open_museum()
    (object, exhibition) = (museum.add_object("A", 1000, prior: 100), museum.add_exhibition("Silk"))
    _ = museum.book(object, exhibition, Terms { from: 2, to: 3 })

    expect not is_accepted("insert into period values (1, 1, '2027-03-04', '2027-03-04', 101, 1)")
    expect not is_accepted("insert into period values (1, 1, '2027-03-03', '2027-03-03', 100, 1)")
    expect not is_accepted("update period set lux = 500")
    expect is_accepted("insert into period values (1, 1, '2027-03-04', '2027-03-04', 100, 1)")
  })
}

test "the database refuses an approval that books no light, and keeps a decision as it was made" {
  with_server(() => {
    museum = open_museum()
    (object, exhibition) = (museum.add_object("A", 1000), museum.add_exhibition("Silk"))
    showing = museum.book(object, exhibition, Terms { from: 2, to: 3 })
    waiting = [
      museum.request(object, exhibition, Terms { from: 2, to: 3 }),
      museum.request_change(showing, `{"lux":500}`),
    ]
    for id in waiting.map(reply => reply.int_at("id")) {
      expect not is_accepted(
        "update request set status = 'approved', settled_by = 1 where id = {id}"
      )
      expect is_accepted("update request set status = 'declined', settled_by = 1 where id = {id}")
    }

    expect not is_accepted("update request set lux = 500 where id = {showing}")
    expect not is_accepted("update request set status = 'waiting', settled_by = null")
  })
}

test "the database refuses a curator's approval of their own request" {
  with_server(() => {
    museum = open_museum()
    (object, exhibition) = (museum.add_object("A", 1000), museum.add_exhibition("Silk"))
    _ = museum.request(object, exhibition, Terms { from: 2, to: 3 })
    expect not is_accepted("""
      with settled as (update request set status = 'approved', settled_by = curator_id returning *)
      insert into period select object_id, id, starts_on, ends_on, lux, hours_per_day from settled
      """)
  })
}

test "the database takes a decision only in a registrar's name, and light only with an approval" {
  with_server(() => {
    museum = open_museum()
    exhibition = museum.add_exhibition("Silk")
    for role in Role.all {
      by = hire(role.name, role).id
      for status in ["approved", "declined", "withdrawn"] {
        object = museum.add_object("{role} {status}", 1000)
        id = museum.request(object, exhibition, Terms { from: 2, to: 2 }).int_at("id")
        expect not can_book(object, id)

        // A request can't skip its decision by starting with one.
        expect not is_accepted("""
          insert into request (object_id, exhibition_id, curator_id, starts_on, ends_on, lux,
            hours_per_day, status, settled_by)
          values ({object}, {exhibition}, 2, '2027-03-02', '2027-03-02', 50, 8, {status}, {by})
          """)

        is_settled = is_accepted("""
          with settled as (
            update request set status = {status}, settled_by = {by} where id = {id} returning *)
          insert into period select object_id, id, starts_on, ends_on, lux, hours_per_day
          from settled where status = 'approved'
          """)
        expect is_settled == (role == :registrar or status == "withdrawn")
        expect can_book(object, id) == (is_settled and status == "approved")
        expect not can_book(museum.add_object("{role} {status} other", 1000), id)
      }
    }
  })
}

fn can_book(object: Int, showing: Int) -> Bool {
  is_accepted("insert into period values ({object}, {showing}, '2027-03-09', '2027-03-09', 1, 1)")
}

test "the database refuses a move that two different people haven't signed for" {
  with_server(() => {
    museum = open_museum()
    (object, gallery) = (museum.add_object("A", 1), add_place(museum.registrar, "Gallery"))
    (sam, gus) = (museum.add_keeper("sam", [museum.store]), museum.add_keeper("gus", [gallery]))
    there = send_to(museum.registrar, object, gallery).int_at("id")
    expect sam.sign(there, "release").status() == 200
    expect not is_accepted("update object set location_id = {gallery}")
    expect not is_accepted("update handover set status = 'completed'")
    expect not is_accepted("update handover set status = 'completed', received_by = released_by")

    // Once it has been there and back, the first handover can't be used again.
    expect gus.sign(there, "receive").status() == 200
    back = send_to(museum.registrar, object, museum.store).int_at("id")
    expect gus.sign(back, "release").status() == 200 and sam.sign(back, "receive").status() == 200
    expect not is_accepted("update object set location_id = {gallery}")
    expect not is_accepted("update handover set status = 'open', received_by = null")
    expect not is_accepted("delete from handover where id = {back}")
    expect is_accepted("update object set title = 'Renamed'")
  })
}

fn can_complete(released_by: Int, received_by: Int) -> Bool {
  is_accepted("""
    update handover
    set status = 'completed', released_by = {released_by}, received_by = {received_by}
    """)
}

test "the database refuses a signature that isn't a custodian's at that end" {
  with_server(() => {
    museum = open_museum()
    (object, gallery) = (museum.add_object("A", 1), add_place(museum.registrar, "Gallery"))
    (sam, gus) = (museum.add_keeper("sam", [museum.store]), museum.add_keeper("gus", [gallery]))
    (carl, cleo) = (hire("carl", :curator).id, hire("cleo", :curator).id)
    expect not is_accepted("""
      insert into handover
        (object_id, from_location_id, to_location_id, opened_by, status, released_by, received_by)
      values ({object}, {museum.store}, {gallery}, {carl}, 'completed', {carl}, {cleo})
      """)

    expect send_to(museum.registrar, object, gallery).status() == 201
    expect not can_complete(carl, cleo) and not can_complete(gus.id, sam.id)
    expect not can_complete(carl, gus.id) and not can_complete(sam.id, cleo)
    expect not is_accepted("insert into custody values ({gallery}, {cleo})")
    expect not is_accepted("update account set role = 'custodian' where id = {cleo}")
    expect can_complete(sam.id, gus.id) and is_accepted("update object set location_id = {gallery}")
  })
}

test "the database keeps a signature with its signer and its move, even once their custody ends" {
  (first, second) = each(("release", "receive"), ("receive", "release"))
  with_server(() => {
    museum = open_museum()
    (object, other) = (museum.add_object("A", 1), museum.add_object("B", 1))
    (gallery, attic) =
      (add_place(museum.registrar, "Gallery"), add_place(museum.registrar, "Attic"))
    everywhere = [museum.store, gallery, attic]
    sam = museum.add_keeper("sam", everywhere)
    (sue, gus) = (museum.add_keeper("sue", everywhere), museum.add_keeper("gus", everywhere))
    id = send_to(museum.registrar, object, gallery).int_at("id")
    expect sam.sign(id, first).status() == 200

    expect not is_accepted("update handover set object_id = {other}")
    expect not is_accepted("update handover set from_location_id = {attic}")
    expect not is_accepted("update handover set to_location_id = {attic}")
    expect not is_accepted("update handover set released_by = null, received_by = null")
    expect not can_complete(sue.id, gus.id)

    expect is_accepted("delete from custody where custodian_id = {sam.id}")
    expect gus.sign(id, second).status() == 200 and museum.location_of(object) == gallery
  })
}

test "the database refuses a budget that doesn't cover the light that's booked" {
  with_server(() => {
    museum = open_museum()
    (object, exhibition) = (museum.add_object("A", 9000), museum.add_exhibition("Silk"))
    _ = museum.book(object, exhibition, Terms { from: 2, to: 11 })
    _ = museum.book(museum.add_object("B", 9000), exhibition, Terms { from: 2, to: 20 })

    expect not is_accepted("update object set budget_lux_hours = 1 where id = {object}")
    expect not is_accepted("update object set budget_lux_hours = 3999.99 where id = {object}")
    expect not is_accepted("update object set prior_lux_hours = 5000.01 where id = {object}")
    expect is_accepted("update object set prior_lux_hours = 5000 where id = {object}")

    // On the showing's last day it's still the day before in Samoa, and then it isn't anywhere.
    move_clock(day * 10)
    expect not is_accepted("update object set budget_lux_hours = 1 where id = {object}")
    move_clock(3h)
    expect is_accepted("update object set budget_lux_hours = 1 where id = {object}")
  })
}

test "an object can't be moved by deleting its row and adding it again" {
  with_server(() => {
    museum = open_museum()
    (object, gallery) = (museum.add_object("A", 400), add_place(museum.registrar, "Gallery"))
    _ = museum.book(object, museum.add_exhibition("Silk"), Terms { from: 2, to: 2 })
    expect not is_accepted("""
      with gone as (delete from object returning *)
      insert into object select id, accession_number, title, {gallery}, 1, 0 from gone
      """)
  })
}

// Each takes a row away, by deleting or renumbering it, and adds another under its id that no
// update could have made of it.
fn can_swap(table_name: Str, is_deleted: Bool) -> Bool {
  match (table_name, is_deleted) {
    ("object", true) => is_accepted("""
      with gone as (delete from object returning *)
      insert into object select 1, 'A', title, 2, 1, 0 from gone
      """)
    ("object", false) => is_accepted("""
      with gone as (update object set id = 99, accession_number = 'B' returning *)
      insert into object select 1, 'A', title, 2, 1, 0 from gone
      """)
    ("account", true) => is_accepted("""
      with gone as (delete from account where id = 2 returning *)
      insert into account select 2, name, 'registrar' from gone
      """)
    ("account", false) => is_accepted("""
      with gone as (update account set id = 99 where id = 2 returning *)
      insert into account select 2, name, 'registrar' from gone
      """)
    (_, true) => is_accepted("""
      with gone as (delete from request returning *)
      insert into request select 1, 1, 1, 2, starts_on, ends_on, 500, 8 from gone
      """)
    (_, false) => is_accepted("""
      with gone as (update request set id = 99 returning *)
      insert into request select 1, 1, 1, 2, starts_on, ends_on, 500, 8 from gone
      """)
  }
}

test "what no update may change, putting another row in its place can't either" {
  (table_name, is_deleted) = (each("object", "account", "request"), each(true, false))
  with_server(() => {
    museum = open_museum()
    expect add_place(museum.registrar, "Gallery") == 2
    _ = museum.book(museum.add_object("A", 400), museum.add_exhibition("Silk"), Terms {
      from: 2,
      to: 2,
    })

    expect not can_swap(table_name, is_deleted)
  })
}

test "a date stamp has to be today's somewhere, and only counts in its own transaction" {
  with_server(() => {
    museum = open_museum()
    _ = museum.book(museum.add_object("A", 400), museum.add_exhibition("Silk"), Terms {
      from: 1,
      to: 1,
    })

    expect not is_accepted("update object set stamped_on = '2027-03-02', stamped_at = now()")
    expect is_accepted("update object set stamped_on = '2027-03-01', stamped_at = now()")
    move_clock(1m)
    expect not is_accepted("update object set budget_lux_hours = 1")
    expect is_accepted("update object set budget_lux_hours = 1, stamped_at = now()")
  })
}

// Deletes the only period that there is, and adds this one in its place.
fn can_replace(from: Str, to: Str, lux: Int = 50, hours: Int = 8, showing: Int = 1) -> Bool {
  is_accepted("""
    with gone as (delete from period returning *)
    insert into period
    select object_id, {showing}, {from}::text::date, {to}::text::date, {lux}, {hours} from gone
    """)
}

test "the database refuses to give back light that an object has had" {
  with_server(() => {
    museum = open_museum()
    (object, exhibition) = (museum.add_object("A", 9000), museum.add_exhibition("Silk"))
    _ = museum.book(object, exhibition, Terms { from: 1, to: 10 })
    later = museum.book(object, exhibition, Terms { from: 11, to: 12 })
    expect not is_accepted("delete from period")
    expect not is_accepted("truncate period")
    expect is_accepted("delete from period where showing_id = {later}")

    move_clock(day * 2)
    expect not can_replace("2027-03-01", "2027-03-02")
    expect not can_replace("2027-03-02", "2027-03-10")
    expect not can_replace("2027-03-01", "2027-03-10", lux: 49)
    expect not can_replace("2027-03-01", "2027-03-10", hours: 7)
    expect not can_replace("2027-03-01", "2027-03-10", showing: later)
    expect can_replace("2027-03-01", "2027-03-04")

    // From 10:00 UTC it's already the next day in Kiribati.
    move_clock(1h)
    expect not can_replace("2027-03-01", "2027-03-03")
    move_clock(day * 400)
    expect not is_accepted("delete from period")
    expect museum.light(object) == "1600.00 past, 0.00 booked, 7400.00 left"
  })
}

fn can_edit(from: Str, to: Str, lux: Int = 50, hours: Int = 8, showing: Int = 1) -> Bool {
  is_accepted("""
    update period
    set showing_id = {showing}, starts_on = {from}::text::date, ends_on = {to}::text::date,
      lux = {lux}, hours_per_day = {hours}
    """)
}

test "an over-budget object's period can lose days to come, and change in no other way" {
  with_server(() => {
    museum = open_museum()
    (object, exhibition) = (museum.add_object("A", 9000), museum.add_exhibition("Silk"))
    _ = museum.book(object, exhibition, Terms { from: 2, to: 8 })
    other = museum.request(object, exhibition, Terms { from: 2, to: 8 }).int_at("id")
    other_object = museum.add_object("B", 9000)
    force_budget(object, 100)
    move_clock(day * 2 + 1h)  // It's the third, and already the fourth in Kiribati.

    var ends = 8
    for to in [9, 7, 8, 2, 3, 5, 6, 4, 5] {
      (first, last) = (march(2), march(to))
      expect not can_edit(march(1), last) and not can_edit(march(3), last)
      expect not can_edit(first, last, lux: 49) and not can_edit(first, last, lux: 51)
      expect not can_edit(first, last, hours: 7) and not can_edit(first, last, hours: 9)
      expect not can_edit(first, last, showing: other)
      expect not is_accepted("update period set object_id = {other_object}, ends_on = ends_on - 1")
      expect not can_replace(first, march(ends + 1)) and not can_book(object, 1)

      is_shortened = can_edit(first, last)
      expect is_shortened == (4 <= to < ends)
      if is_shortened { ends = to }
    }

    expect museum.light(object) == "800.00 past, 400.00 booked, -1100.00 left"
  })
}

// The scene begins at 09:00 UTC, which is 23:00 on the same day 14 hours ahead, and 22:00 on the
// day before 11 hours behind.
test "the database's rules agree with the server about the date, in any time zone" {
  (zone, hours_ahead) = each(("UTC", 0), ("Pacific/Kiritimati", 14), ("Pacific/Pago_Pago", -11))
  hours_later = each(0, 1, 2, 4, 16)
  with_server_in(zone, () => {
    museum = open_museum()
    (object, exhibition) = (museum.add_object("A", 9000), museum.add_exhibition("Silk"))
    move_clock(1h * hours_later)
    today = 1 + (9 + hours_later + hours_ahead).floor_div(24)

    for from in [today + 1, today] {
      id = museum.book(object, exhibition, Terms { from, to: today + 3 })
      museum.cancel(id)
    }

    expect museum.registrar.patch("/objects/{object}/light", `{"budget_lux_hours":1}`).status()
      == 200
    expect museum.light(object) == "400.00 past, 0.00 booked, -399.00 left"

    for (on, status) in [(today, 400), (today - 1, 201)] {
      expect send_reading(museum.registrar, object, Terms { from: on, to: on }).status() == status
    }
  })
}

test "a showing and a signature from before the date stamp and the later rules still work" {
  inserts: List<Sql> = [
    "insert into account (name, role) values ('cleo', 'curator'), ('sam', 'custodian')",
    "insert into location (name) values ('Attic'), ('Gallery')",
    "insert into custody values (2, 2)",  // Sam released it, and has since left the attic.
    "insert into object values (default, 'A', 'Robe', 1, 4000, 0)",
    "insert into exhibition values (default, 'Silk', 1)",
    "insert into request values (default, 1, 1, 1, '2027-02-27', '2027-03-08', 50, 8, 'approved', 1)",
    "insert into period values (1, 1, '2027-02-27', '2027-03-08', 50, 8)",
    "insert into handover values (default, 1, 1, 2, 2, 'open', 2)",
  ]
  with_database_before(:date_stamps, inserts, () => {
    upgrade()
    museum = open_museum()
    museum.via(museum.registrar).cancel(1)
    expect museum.light(1) == "1200.00 past, 0.00 booked, 2800.00 left"
    expect museum.curator.get("/objects/1/light").json_at("extra_lux_hours") == "0.00"
    expect museum.add_keeper("gus", [2]).sign(1, "receive").status() == 200
    expect museum.location_of(1) == 2
  })
}

// Adds a reading of the first object, at 8 hours a day, and says what its extra light then is.
fn can_record(from: Int, to: Int, lux: Int, extra: Int) -> Bool {
  is_accepted("""
    with counted as (update object set extra_lux_hours = {extra} where id = 1 returning id)
    insert into reading (object_id, starts_on, ends_on, lux, hours_per_day, recorded_by)
    select id, {march(from)}::text::date, {march(to)}::text::date, {lux}, 8, 1 from counted
    """)
}

// Voids the reading that has this lux.
fn can_void(lux: Int, extra: Int, by: Int = 1) -> Bool {
  is_accepted("""
    with counted as (update object set extra_lux_hours = {extra} where id = 1)
    update reading set voided_by = {by}, voided_at = now(), reason = 'Misread' where lux = {lux}
    """)
}

test "the database keeps an object's extra light at just what its readings add" {
  with_server(() => {
    museum = open_museum()
    (object, exhibition) = (museum.add_object("A", 9000), museum.add_exhibition("Silk"))
    _ = museum.book(object, exhibition, Terms { from: 1, to: 10 })
    move_clock(day * 6)
    expect not is_accepted("update object set extra_lux_hours = 1")

    expect not can_record(0, 2, 80, extra: 0) and not can_record(0, 2, 80, extra: 1920)
    expect can_record(0, 2, 80, extra: 1120)
    expect can_record(2, 3, 60, extra: 1200) and can_record(1, 5, 10, extra: 1200)
    expect not is_accepted("update object set extra_lux_hours = 0")
    expect not can_void(80, extra: 1200) and not can_void(80, extra: 80)
    expect can_void(80, extra: 160)
  })
}

test "the database takes a reading only of days that are over, and then only lets it be voided" {
  with_server(() => {
    museum = open_museum()
    (_, other) = (museum.add_object("A", 9000), museum.add_object("B", 9000))

    // It's still the day before in Samoa.
    expect not can_record(0, 0, 1, extra: 8) and not can_record(-367, -1, 1, extra: 2936)
    expect not is_accepted("""
      with counted as (update object set extra_lux_hours = 1 where id = 1)
      insert into reading
        (object_id, starts_on, ends_on, lux, hours_per_day, recorded_by, recorded_at, recorded_on)
      values (1, '2030-01-01', '2030-01-01', 1, 1, 1, '2030-01-02', '2030-01-02')
      """)
    expect can_record(-366, -1, 2, extra: 5856) and can_record(-3, -2, 1, extra: 5856)

    // The second adds nothing, so none of these would change a total.
    expect not is_accepted("delete from reading where lux = 1")
    expect not is_accepted("update reading set lux = 2 where lux = 1")
    expect not is_accepted("truncate reading")
    expect not is_accepted("update reading set object_id = {other} where lux = 1")
    expect not is_accepted("""
      update reading set voided_by = 1, voided_at = now(), reason = 'Misread', note = 'Edited'
      where lux = 1
      """)

    expect not can_void(1, extra: 5856, by: 2)
    expect can_void(1, extra: 5856) and not can_void(1, extra: 5856)
    expect not is_accepted(
      "update reading set voided_by = null, voided_at = null, reason = null where lux = 1"
    )
  })
}

test "the database counts extra light against a reading, a new budget and new light" {
  with_server(() => {
    museum = open_museum()
    (object, exhibition) = (museum.add_object("A", 1300, prior: 100), museum.add_exhibition("Silk"))
    showing = museum.book(object, exhibition, Terms { from: 2, to: 2 })
    expect not can_record(-1, -1, 101, extra: 808) and can_record(-1, -1, 100, extra: 800)
    expect museum.light(object) == "900.00 past, 400.00 booked, 0.00 left"

    expect not can_book(object, showing)
    expect not is_accepted("update object set budget_lux_hours = 1299.99")
    expect not is_accepted("update object set prior_lux_hours = 100.01")

    // Over budget, it takes a void, but no reading until nothing is booked.
    force_budget(object, 1)
    expect not can_record(-1, -1, 1, extra: 800) and can_void(100, extra: 0)
    museum.cancel(showing)
    expect can_record(-1, -1, 200, extra: 1600)
  })
}

// Adds a held reading of the first object, at 200 lux for one hour.
fn can_hold(extra: Int = 0, shortened: Str = "[]") -> Bool {
  is_accepted("""
    with counted as (update object set extra_lux_hours = {extra} where id = 1 returning id)
    insert into reading
      (object_id, starts_on, ends_on, lux, hours_per_day, recorded_by, held, shortened)
    select id, '2027-02-01', '2027-02-01', 200, 1, 1, true, {shortened}::text::jsonb from counted
    """)
}

test "the database takes a held reading whatever the budget, and never counts it" {
  with_server(() => {
    museum = open_museum()
    (object, exhibition) = (museum.add_object("A", 9000), museum.add_exhibition("Silk"))
    _ = museum.book(object, exhibition, Terms { from: 2, to: 2 })
    expect not can_hold(extra: 200) and not can_hold(shortened: `[{"showing_id":1}]`)
    force_budget(object, 1)
    expect can_hold()

    expect not is_accepted("update reading set held = false")
    expect not is_accepted(
      "update reading set held = false, voided_by = 1, voided_at = now(), reason = 'Misread'"
    )
    expect not can_void(200, extra: -200) and can_void(200, extra: 0)
  })
}

test "the database refuses an object's new light and approvals until its held reading is void" {
  with_server(() => {
    museum = open_museum()
    (object, other) = (museum.add_object("A", 9000), museum.add_object("B", 9000))
    exhibition = museum.add_exhibition("Silk")
    showing = museum.book(object, exhibition, Terms { from: 2, to: 4 })
    earlier_end = museum.request_change(showing, `{"ends_on":"2027-03-03"}`).int_at("id")
    expect can_hold() and is_accepted("update period set ends_on = '2027-03-03'")
    expect can_book(other, museum.book(other, exhibition, Terms { from: 2, to: 4 }))

    for is_void in [false, true] {
      if is_void { expect can_void(200, extra: 0) }
      expect can_book(object, showing) == is_void
      expect is_void == is_accepted(
        "update request set status = 'approved', settled_by = 1 where id = {earlier_end}"
      )
    }
  })
}
