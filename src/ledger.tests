import ./light { DailyHours, Lux }

fn march(day: Int) -> Date { Date.of(2027, 3, day) else panic("March has 31 days") }

fn lit(showing_id: Int, from: Int, to: Int, lux: Lux = 50, hours: DailyHours = 8) -> Period {
  Period { showing_id, starts_on: march(from), ends_on: march(to), lux, hours_per_day: hours }
}

fn ledger_of(budget: Amount, prior: Amount, take periods: List<Period>, today: Date) -> Ledger {
  Ledger.of(budget, prior, 0, periods, today, none) else panic("those periods are in order")
}

test "both the first day and the last are lit, and part of an hour counts exactly" {
  expect lit(1, 10, 10).lux_hours() == 400
  expect lit(1, 10, 12, lux: 33, hours: 7.25).lux_hours() == 717.75
}

test "past exposure, other showings and the request may use up the budget, and no more" {
  showings = [lit(1, 1, 2), lit(2, 20, 21)]
  var exact = ledger_of(2100, 100, copy showings, march(10))
  exact.approve(:showing(lit(3, 10, 10)))
  expect exact.total() == 2100

  var short = ledger_of(2099.99, 100, copy showings, march(10))
  expect short.approve(:showing(lit(3, 10, 10))) fails :over_budget(0.01)
}

test "a showing can follow another at once, but can't share its day or start in the past" {
  var ledger = ledger_of(100_000, 0, [lit(1, 15, 20)], march(10))
  expect ledger.approve(:showing(lit(2, 20, 25))) fails :clash(1)
  expect ledger.approve(:showing(lit(2, 10, 15))) fails :clash(1)
  expect ledger.approve(:showing(lit(2, 9, 14))) fails :day_has_passed
  ledger.approve(:showing(lit(2, 21, 25)))
  ledger.approve(:showing(lit(3, 10, 14)))
}

test "the longest and brightest showing is refused without overflowing" {
  ends_on = Date.of(9999, 12, 31) else panic("that's a date")
  var ledger = ledger_of(1_000_000_000_000, 1_000_000_000_000, [], march(1))
  expect ledger.approve(:showing(Period {
    ..lit(1, 1, 1, 200_000, 24),
    ends_on,
  })) fails :over_budget(_)
}

test "closing early frees the days after the last, and keeps those that were lit" {
  var ledger = ledger_of(100_000, 0, [lit(1, 5, 20), lit(2, 25, 26)], march(10))
  expect ledger.close(1, march(9)) fails :day_has_passed
  ledger.close(1, march(10))
  expect ledger.periods == [lit(1, 5, 10), lit(2, 25, 26)]
  expect ledger.lit_so_far() == 2400 and ledger.total() == 3200

  ledger.close(2, march(10))
  expect ledger.periods == [lit(1, 5, 10)]
}

test "extending or brightening faces the budget, and a refusal changes nothing" {
  var ledger = ledger_of(4400, 0, [lit(1, 6, 15)], march(10))
  expect ledger.approve(:change(lit(1, 6, 17))) fails :over_budget(400)
  expect ledger.approve(:change(lit(1, 6, 15, lux: 61))) fails :over_budget(40)
  expect ledger.approve(:change(lit(1, 6, 15, hours: 10))) fails :over_budget(100)
  expect ledger.periods == [lit(1, 6, 15)]

  ledger.approve(:change(lit(1, 6, 15, lux: 60)))
  expect ledger.periods == [lit(1, 6, 10), lit(1, 11, 15, lux: 60)]
  expect ledger.total() == 4400
}

test "dimming doesn't make the days that were lit any dimmer" {
  var ledger = ledger_of(4000, 0, [lit(1, 6, 15)], march(10))
  expect ledger.increase(:change(lit(1, 6, 15, lux: 25))) == -1000
  expect ledger.approve(:change(lit(1, 6, 21, lux: 25))) fails :over_budget(200)
  ledger.approve(:change(lit(1, 6, 20, lux: 25)))
  expect ledger.lit_so_far() == 2000 and ledger.total() == 4000
}

test "a showing can be changed until the end of its last day, but not into another's days" {
  var ledger = ledger_of(100_000, 0, [lit(1, 1, 4), lit(2, 5, 10), lit(3, 20, 25)], march(10))
  expect ledger.approve(:change(lit(1, 1, 12))) fails :showing_is_over
  expect ledger.approve(:change(lit(2, 5, 10, lux: 1))) fails :day_has_passed
  expect ledger.approve(:change(lit(2, 5, 20))) fails :clash(3)

  ledger.approve(:change(lit(2, 5, 19)))
  ledger.approve(:change(lit(3, 20, 22, lux: 10)))
  expect ledger.periods == [lit(1, 1, 4), lit(2, 5, 10), lit(2, 11, 19), lit(3, 20, 22, lux: 10)]
}

test "a ledger isn't made from periods that share a day, or are out of order" {
  expect Ledger.of(9000, 0, 0, [lit(1, 1, 4), lit(2, 4, 6)], march(1), none) is none
  expect Ledger.of(9000, 0, 0, [lit(1, 5, 6), lit(2, 1, 4)], march(1), none) is none
  expect Ledger.of(9000, 0, 0, [lit(1, 1, 4), lit(2, 5, 6)], march(1), none) is not none
}

test "a ledger that's already over budget takes no more light, but its showings can be ended" {
  var ledger = ledger_of(1000, 0, [lit(1, 10, 19)], march(10))
  expect ledger.approve(:showing(lit(2, 25, 25, lux: 1))) fails :over_budget(3008)
  expect ledger.approve(:change(lit(1, 10, 19, lux: 25))) fails :over_budget(1200)
  expect ledger.reassess(2000, 0) fails :light_is_booked(2000)
  ledger.close(1, march(15))
  expect ledger.total() == 2400
}

test "reinstating undoes a closing or a cancellation exactly, and only once" {
  (showings, id) = ([lit(1, 1, 10), lit(2, 21, 30)], each(1, 2))
  var ledger = ledger_of(8000, 0, copy showings, march(6))
  ledger.close(id, march(each(6, if id == 1 { 9 } else { 25 })))
  ledger.reinstate(:showing(showings[id - 1]))
  expect ledger.periods == showings
  expect ledger.reinstate(:showing(showings[id - 1])) fails :nothing_to_reinstate
}

fn reinstated_on(today: Int, approval: Proposal) -> List<Period> {
  var ledger = ledger_of(100_000, 0, [lit(1, 1, 6)], march(today))
  ledger.reinstate(approval)
  ledger.periods
}

test "lost days come back from today on, and those that have passed stay unlit" {
  approval: Proposal = :showing(lit(1, 1, 10))
  expect reinstated_on(7, approval) == [lit(1, 1, 10)]
  expect reinstated_on(8, approval) == [lit(1, 1, 6), lit(1, 8, 10)]
  expect reinstated_on(10, approval) == [lit(1, 1, 6), lit(1, 10, 10)]
  expect reinstated_on(11, approval) fails :nothing_to_reinstate
}

test "reinstating a change that waited leaves today on the terms that it was lit on" {
  expect reinstated_on(6, :change(lit(1, 3, 12, lux: 40))) == [lit(1, 1, 6), lit(1, 7, 12, lux: 40)]
  expect reinstated_on(6, :change(lit(1, 3, 9, hours: 4))) == [lit(1, 1, 6), lit(1, 7, 9, hours: 4)]
}

test "lost days come back only if they all fit the budget, and no other showing has one" {
  approval: Proposal = :showing(lit(1, 1, 10))
  var short = ledger_of(4099.99, 100, [lit(1, 1, 6)], march(6))
  expect short.reinstate(approval) fails :over_budget(0.01)

  showings = [lit(1, 1, 6), lit(2, 7, 8)]
  var taken = ledger_of(100_000, 0, copy showings, march(8))
  expect taken.reinstate(approval) fails :clash(2)
  expect taken.periods == showings

  var later = ledger_of(100_000, 0, copy showings, march(9))
  later.reinstate(approval)
  expect later.periods == [lit(1, 1, 6), lit(2, 7, 8), lit(1, 9, 10)]
}
