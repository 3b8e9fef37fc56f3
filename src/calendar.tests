import net
import server/scenarios { HostProcess, anonymous, becomes_true, move_clock, start, start_command }
import server/test_db
import ./database
import ./main
import ./scenes {
  Museum, Terms, admin_setting, is_accepted, open_museum, with_database_before, with_server_in,
}

with scenarios

test "a copy on a machine that's a day behind gives back no light" {
  with_server_in(kiritimati, () => {
    move_clock(2h)  // It's now 2 March in the museum, and still the first in the machine's own UTC.
    museum = open_museum()
    object = museum.add_object("A", 4000)
    id = museum.book(object, museum.add_exhibition("Silk"), Terms { from: 2, to: 11 })

    start(["TZ="])
    museum.cancel(id)
    expect museum.light(object) == "400.00 past, 0.00 booked, 3600.00 left"
  })
}

fn with_new_database(scene: fn()) {
  test_db.run(
    main.main,
    database.Migrations.steps,
    autostart: false,
    settings: [admin_setting],
    scene,
  )
}

data ServerCopy { port: net.Port, process: HostProcess }

// An empty `zone` leaves TZ unset.
fn start_copy(zone: Str, port: net.Port = 8090) -> ServerCopy {
  ServerCopy { port, process: start_command("TZ={zone} PORT={port}") }
}

// Waits until it either answers or has ended.
fn ServerCopy.comes_up(self) -> Bool {
  expect becomes_true(60s, () => {
    @process.exit_code() is not none
      or anonymous().with_port(@port).get("/healthz").end is :status(200)
  })

  @process.exit_code() is none
}

fn ServerCopy.refuses(self, naming: [Str]) -> Bool {
  not @comes_up()
    and @process.exit_code() == 2
    and naming.all(word => @process.stderr().contains(word))
}

fn ServerCopy.stop(self) {
  @process.signal(:kill)
  expect @process.wait_for_exit(5s) is not none
}

fn can_correct(zone: Str) -> Bool {
  code = start_command("ADMIN_TOKEN= correct-zone {zone}").wait_for_exit(60s)
  expect code is some(0 | 2)
  code == 0
}

const kiritimati: Str = "Pacific/Kiritimati"
const tokyo: Str = "Asia/Tokyo"
const pago_pago: Str = "Pacific/Pago_Pago"

test "the first start with a known zone fixes it, on an older database too" {
  with_database_before(:accession_keys, () => {
    expect start_copy("").refuses(["TZ", "set it"])
    expect start_copy("Europe/Londn").refuses(["Europe/Londn"])
    first = start_copy(kiritimati)
    expect first.comes_up()

    expect start_copy(pago_pago, 9090).refuses([kiritimati, pago_pago])
    first.stop()
    expect start_copy(pago_pago).refuses([kiritimati, pago_pago])
    expect not is_accepted("delete from museum")
  })
}

test "of two first starts at once in different zones, one is refused" {
  set_time_limit(5m)
  with_new_database(() => {
    are_up = simulate(only: [], () => {
      [start_copy(kiritimati), start_copy(pago_pago, 9090)].map(started => started.comes_up())
    })

    expect are_up.sorted() == [false, true]
  })
}

test "the zone can be corrected forward, but not back" {
  (from, to) = each((kiritimati, pago_pago), (pago_pago, kiritimati))
  with_new_database(() => {
    first = start_copy(from)
    expect first.comes_up()
    first.stop()

    expect can_correct(to) == (to == kiritimati)
    expect start_copy(pago_pago).refuses([kiritimati, pago_pago])
    expect start_copy(kiritimati).comes_up()
  })
}

test "a correction to the west waits until both zones have the same date" {
  with_new_database(() => {
    first = start_copy("UTC")
    expect first.comes_up()
    first.stop()

    move_clock(1h + 50m)
    expect not can_correct(pago_pago)
    move_clock(10m)
    expect can_correct(pago_pago)
  })
}

test "a copy that's left running through a correction gives back no light" {
  with_server_in(pago_pago, () => {
    museum = open_museum()
    object = museum.add_object("A", 4000)
    id = museum.book(object, museum.add_exhibition("Silk"), Terms { from: 1, to: 10 })

    expect can_correct(kiritimati)
    museum.cancel(id)
    expect museum.light(object) == "400.00 past, 0.00 booked, 3600.00 left"
  })
}

test "a zone that's written as an offset is refused, and isn't kept" {
  with_new_database(() => {
    for offset in ["UTC+9", "UTC+13", "JST-9", "Etc/GMT+9"] {
      expect start_copy(offset).refuses([offset, "place's name"])
    }

    expect start_copy("").refuses(["no time zone yet"])
    expect start_copy(tokyo).comes_up()
    move_clock(23h)  // It's 17:00 in Tokyo, on 2 March.
    museum = open_museum()
    object = museum.add_object("A", 4000)
    id = museum.book(object, museum.add_exhibition("Silk"), Terms { from: 2, to: 11 })
    museum.cancel(id)
    expect museum.light(object) == "400.00 past, 0.00 booked, 3600.00 left"
  })
}

test "a known name with no digit in it is accepted" {
  name = each("UTC", "America/Port-au-Prince")
  with_new_database(() => { expect start_copy(name).comes_up() })
}

// Runs a scene on a database from before held readings, when an offset was still taken as a zone.
fn with_zone_kept_as(zone: Str, scene: fn()) {
  with_database_before(:held_readings, () => {
    expect is_accepted("insert into museum (time_zone) values ({zone})")
    scene()
  })
}

test "a database that has an offset for its zone serves only once that's corrected" {
  with_zone_kept_as("UTC+9", () => {
    expect is_accepted("insert into account (name, role) values ('sam', 'custodian')")
    expect is_accepted("insert into location (name) values ('Attic')")
    expect is_accepted("""
      with added as (
        insert into object
          (accession_number, title, location_id, budget_lux_hours, prior_lux_hours, extra_lux_hours)
        values ('A', 'Robe', 1, 4000, 0, 960) returning id)
      insert into reading (object_id, starts_on, ends_on, lux, hours_per_day, recorded_by)
      select id, '2027-02-01', '2027-02-02', lux, 8, 1 from added, unnest(array[50, 60]) lux
      """)

    for zone in ["UTC+9", "", tokyo] {
      expect start_copy(zone).refuses(["UTC+9", "place's name", "correct-zone"])
    }

    expect not can_correct("JST-9") and can_correct(tokyo)
    expect start_copy("").comes_up()
    museum = open_museum()
    expect museum.curator.get("/objects/1/readings").body.count(`"held":false`) == 2
    expect museum.ids_at("/objects?held_readings=false") == [1]
    expect museum.light(1) == "960.00 past, 0.00 booked, 3040.00 left"
  })
}

test "an offset isn't corrected to a place whose date is earlier" {
  with_zone_kept_as("LINT-14", () => {
    move_clock(5h + 50m)
    expect not can_correct(tokyo)
    move_clock(10m)
    expect can_correct(tokyo)
  })
}

test "a name is a zone exactly when it has no digit, and then has a date that's somewhere's" {
  now = time.parse("2027-03-01T12:30:00Z") else panic("that's a time")
  for name in tzdata.names() {
    accepted = ZoneName.of(name)
    expect (accepted is none) == name.bytes.any(byte => byte.is_digit())
    if accepted is some(place) {
      expect "{date_in(place, now)}" is "2027-03-01" | "2027-03-02"
    }
  }
}

test "no way of writing an offset is a zone" {
  prefix = each("", ":", "UTC", ":UTC", "GMT", "Etc/GMT", "JST", "<+09>", "Asia/Tokyo")
  for hours in 0..=24 {
    for sign in ["", "+", "-"] {
      for rest in ["", ":30", "BST", "BST,M3.5.0/1,M10.5.0"] {
        expect ZoneName.of("{prefix}{sign}{hours}{rest}") is none
      }
    }
  }
}

// What an operator may give as a zone. Those with no offset can't be a museum's.
table Choice | written: Str         | hours_ahead: Int? {
  unset      | ""                   | none
  utc        | "UTC"                | 0
  east_rule  | "LINT-14"            | none
  west_rule  | "SST11"              | none
  numbered   | "Etc/GMT+9"          | none
  east       | "Pacific/Kiritimati" | 14
  west       | "Pacific/Pago_Pago"  | -11
  west_alias | "Pacific/Samoa"      | -11
  with_colon | ":Pacific/Pago_Pago" | -11
  misspelled | "Europe/Londn"       | none
  own_file   | ":/etc/localtime"    | none
  own_link   | "localtime"          | none
}

type Hours = Int where 1 <= it <= 23
type Step = start(Choice) | correct(Choice) | pass(Hours)
type Steps = List<Step> where it.size <= 10

// The day of March in a zone, some hours after the first began in UTC.
fn Choice.day_at(self, hour: Int) -> Int? { 1 + (hour + try @hours_ahead).floor_div(24) }

// The copy's today is the first day that it takes a request for.
fn ServerCopy.has_date(self, museum: Museum, today: Int) -> Bool {
  desk = Museum { ..museum, curator: museum.curator.with_port(@port) }
  [today - 1, today].map(from => desk.request(1, 1, Terms { from, to: today }).status())
    == [400, 201]
}

test "every running copy has the museum's date, which never goes back" (steps: Steps) {
  set_time_limit(5m)
  with_new_database(() => {
    var kept = Choice.unset, hour = 9, latest = 0
    var copies = List<ServerCopy>(), opened: Museum? = none
    for step in steps {
      match step {
        :start(choice) => {
          started = start_copy(
            choice.written,
            net.Port.of(8090 + 1000 * copies.size) else panic("there are few steps"),
          )
          if kept == :unset and choice.hours_ahead is not none { kept = choice }
          may_start = kept != :unset and (choice == kept or choice == :unset)
          expect started.comes_up() == may_start
          if may_start { copies.push(started) }
        }
        :correct(choice) => {
          for running in copies { running.stop() }
          copies.clear()
          may_correct =
            kept.day_at(hour) is some(was) and choice.day_at(hour) is some(now) and was <= now
          expect can_correct(choice.written) == may_correct
          if may_correct { kept = choice }
        }
        :pass(hours) => {
          move_clock(1h * hours)
          hour += hours
        }
      }

      today = kept.day_at(hour) else continue
      expect today >= latest
      latest = today
      for running in copies {
        museum = opened else furnished_museum()
        expect running.has_date(museum, today)
        opened = museum
      }
    }
  })
}

fn furnished_museum() -> Museum {
  museum = open_museum()
  expect museum.add_object("A", 1) == 1 and museum.add_exhibition("Silk") == 1
  museum
}
