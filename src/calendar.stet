// The museum's date. Its time zone and its clock are the database's, so every copy has the same.
import error
import sql { Row }
import time { Date }
import tzdata
import zone { Zone }
import server/config
import server/db { Tx }
import server/row
import ./access

// A zone as it was written. An older build may have kept a rule such as JST-9.
type KeptZone = Text where find_zone(it) is not none

// A name such as Europe/London. Every offset has a digit, and its sign means the reverse of what
// people expect: UTC+9 is nine hours behind UTC.
pub type ZoneName = KeptZone where not it.bytes.any(byte => byte.is_digit())

// Names are looked up in the build's own list, since each machine's files may say something else.
fn find_zone(written: Str) -> Zone? {
  name = written.trim_prefix(":")  // TZ may begin with one.
  tzdata.load(name) else zone.parse_posix(name)
}

// Fails for an unknown zone, and also for a known one with a digit, such as Etc/GMT+9.
pub fn parse_zone_name(written: Str) -> ZoneName {
  ZoneName.of(written) else {
    // TZ is checked before the database is opened, so this can't tell what the museum has.
    remedy: LogLine = "If the museum has that zone, stop every copy and run: main correct-zone NAME"
    fail refusal(
      "{written} can't be the time zone. Give a place's name, as in Asia/Tokyo. {remedy}"
    )
  }
}

fn date_in(name: KeptZone, now: Moment) -> Date {
  found = find_zone(name) else panic("a KeptZone is a known zone")
  found.to_local(now).date
}

data MuseumClock is Row { time_zone: KeptZone, now: Moment }

// Returns none until the zone has been fixed.
fn read_clock(edit tx: Tx) -> MuseumClock? {
  tx.one<MuseumClock>("select time_zone, now() as now from {access.museum()}")
}

// This is the same throughout a transaction.
pub fn today(edit tx: Tx) -> Date {
  clock = row.required(read_clock(edit tx))
  date_in(clock.time_zone, clock.now)
}

// Fails unless a copy with this TZ may start. The first that has one fixes the museum's zone.
pub fn agree_on_zone(edit tx: Tx, wanted: ZoneName?) {
  clock = read_clock(edit tx) else {
    first = wanted else fail refusal("the museum has no time zone yet, and TZ has none, so set it")
    tx.execute("insert into {access.museum_to_save()} (time_zone) values ({first})")
    return
  }

  kept = parse_zone_name(clock.time_zone)
  if wanted is some(other) and other != kept {
    fail refusal("TZ is {other}, but the museum's time zone is {kept}")
  }
}

// An earlier date would let a cancellation give back a day that has been lit.
pub fn correct_zone(edit tx: Tx, new: ZoneName) {
  MuseumClock { time_zone: kept, now } = read_clock(edit tx)
    else fail refusal("the museum has no time zone to correct, so start it with TZ set")
  if date_in(new, now) < date_in(kept, now) {
    fail refusal("the date in {new} is earlier than in {kept}, so the zone stays as it is")
  }

  tx.must_change("update {access.museum_to_save()} set time_zone = {new} where time_zone = {kept}")
}

// The program exits as it does for any bad setting.
fn refusal(take why: LogLine) -> error.Error { config.exit_error(2, why) }
