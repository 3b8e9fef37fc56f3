// Compares the server with a wall calendar for two objects, on which each lit day is written out.
// The calendar knows nothing of periods, and calls none of the server's code. It counts light in
// hundredths of a lux-hour.
import json
import time { Date }
import server/scenarios { Reply, TestClient, day, move_clock }
import ./scenes {
  Museum, Terms, expect_refusal, force_budget, march, open_museum, send_reading, with_server,
}

with scenarios

type Id = Int where 1 <= it <= 2  // Of an object or an exhibition.
type Offset = Int where 0 <= it <= 3
type Brightness = Int where 1 <= it <= 4
type Budget = Int where 0 <= it <= 30
type SmallBudget = Int where 0 <= it <= 8
type Prior = Int where 0 <= it <= 5

table Hours | hundredths: Int {
  one       | 100
  brief     | 33
  and_a_bit | 125
  two       | 200
}

data NewAsk {
  object: Id,
  exhibition: Id,
  start: Offset,
  extra_days: Offset,
  lux: Brightness,
  hours: Hours,
}

data NewReading { object: Id, days_back: Offset, extra_days: Offset, lux: Brightness, hours: Hours }
type Recorder = registrar | registrar_who_shortens | custodian

// A `pick` chooses among the requests, showings or readings that there are. Days count from today.
type Action =
  | request(NewAsk, is_approved: Bool)
  | change(pick: Offset, end: Offset?, lux: Brightness?, hours: Hours?, is_approved: Bool)
  | approve(pick: Offset)
  | drop(pick: Offset, is_declined: Bool)
  | close(pick: Offset, last: Offset?)
  | reinstate(pick: Offset)
  | close_and_reinstate(pick: Offset, last: Offset?, days_later: Offset)
  | change_cancel_and_extend(pick: Offset, lux: Brightness?, hours: Hours?, end: Offset)
  | reassess(object: Id, budget: Budget?, prior: Prior?)
  | overdraw(object: Id, budget: SmallBudget)  // As in an older database, it ignores what's booked.
  | record(NewReading, by: Recorder, days_later: Offset?)
  | void(pick: Offset)
  | next_day

type Actions = List<Action> where it.size <= 24

data LitDay { day: Int, showing: Int, lux: Int, hours: Int }

data Ask {
  id: Int,
  object: Id,
  exhibition: Id,
  showing: Int,
  from: Int,
  to: Int,
  lux: Int,
  hours: Int,
}

data MeteredDay { day: Int, reading: Int, light: Int }

// One object's row of the calendar. A void reading is rubbed out.
data Strip {
  budget: Int,
  prior: Int,
  lit: List<LitDay> = [],
  crossed_out: List<LitDay> = [],  // Each day that a showing has ever lost, as it last had it.
  metered: List<MeteredDay> = [],
  held: List<Int> = [],  // Readings that are pinned beside the row, and not written in.
}

data Wall {
  today: Int = 1,
  custodian: TestClient,
  strips: List<Strip>,
  waiting: List<Ask> = [],
  showings: List<Ask> = [],
  approvals: List<Ask> = [],  // Of showings and of changes, in the order that they were given.
  readings: List<Int> = [],
}

fn decimal_text(hundredths: Int) -> Text {
  sign = if hundredths < 0 { "-" } else { "" }
  "{sign}{hundredths.abs() / 100}.{(hundredths.abs() % 100).zero_pad(2)}"
}

fn light(lit: [LitDay]) -> Int { lit.sum(one => one.lux * one.hours) }

fn Strip.counted_on(self, on: Int) -> Int {
  approved = light(@lit.filter(lit => lit.day == on))
  max(approved, @metered.filter(one => one.day == on).map(one => one.light).max() else 0)
}

fn Strip.total(self) -> Int {
  days = Set.of(@lit.map(one => one.day) + @metered.map(one => one.day))
  @prior + days.keys().sum(on => @counted_on(on))
}

fn Strip.cross_out(edit self, lost: LitDay) {
  @lit.retain(lit => lit != lost)
  @crossed_out.retain(other => (other.day, other.showing) != (lost.day, lost.showing))
  @crossed_out.push(lost)
}

// Why the strip can't be given its latest light, if it can't.
fn Strip.refusal(self) -> Text? {
  if @total() > @budget { return "over_budget" }
  if Set.of(@lit.map(one => one.day)).size < @lit.size { return "clash" }
  if @held.is_empty() { none } else { "reading_held" }
}

fn Wall.strip(self, object: Id) -> read Strip { @strips[object - 1] }

fn Wall.days_left(self, ask: Ask) -> List<LitDay> {
  @strip(ask.object).lit.filter(lit => lit.showing == ask.showing and lit.day >= @today)
}

fn Wall.latest_approval(self, showing: Ask) -> Ask {
  @approvals.last_where(ask => ask.showing == showing.id) else panic("a showing has been approved")
}

// A request's id and its own last day, and then its showing's stage and last day if it has them.
fn as_shown(request: json.Node) -> Text {
  rest =
    ["ends_on", "showing_stage", "showing_last_day"].filter_map(name => request.at(name).opt_text())
  "{request.at("id").int()} {rest.join(" ")}"
}

// How that request should be shown.
fn Wall.as_it_stands(self, ask: Ask) -> Text {
  own = "{ask.id} {march(ask.to)}"
  if not @approvals.has(ask) { return own }
  days = @strip(ask.object).lit.filter(lit => lit.showing == ask.showing).map(lit => lit.day)
  last = days.max() else return "{own} cancelled"
  has_opened = days.any(on => on <= @today)
  stage = if last < @today { "over" } else if has_opened { "on_show" } else { "upcoming" }
  "{own} {stage} {march(last)}"
}

// The object's strip as it would be after an approval, whether or not that's allowed.
fn Wall.after(self, ask: Ask) -> Strip {
  var strip = copy @strip(ask.object)
  strip.lit.retain(lit => lit.showing != ask.showing or lit.day <= @today)
  for on in ask.from..=ask.to {
    if ask.id == ask.showing or on > @today {
      strip.lit.push(LitDay { day: on, showing: ask.showing, lux: ask.lux, hours: ask.hours })
    }
  }

  strip
}

fn Wall.refusal(self, ask: Ask) -> Text? {
  if ask.id == ask.showing {
    if ask.from < @today { return "day_has_passed" }
  } else {
    if @days_left(ask).is_empty() { return "showing_is_over" }
    if ask.to <= @today { return "day_has_passed" }
  }

  @after(ask).refusal()
}

fn Wall.approve(edit self, museum: Museum, ask: Ask) {
  reply = museum.approve(ask.id)
  if @refusal(ask) is some(code) { return expect_refusal(reply, code) }
  expect reply.status() == 200

  @strips[ask.object - 1] = @after(ask)
  @waiting.retain(other => other.id != ask.id)
  @approvals.push(ask)
  expect as_shown(json.parse(reply.body).root()) == @as_it_stands(ask)
  if ask.id == ask.showing { @showings.push(ask) }
}

fn Wall.request(self, museum: Museum, new: NewAsk) -> Ask {
  NewAsk { object, exhibition, start, extra_days, lux, hours: _ } = new
  (from, to, hours) = (@today + start, @today + start + extra_days, new.hours.hundredths)
  hours_text = decimal_text(hours)
  id = museum.request(object, exhibition, Terms { from, to, lux, hours: hours_text }).int_at("id")
  Ask { id, object, exhibition, showing: id, from, to, lux, hours }
}

// Returns a JSON object with those of the fields that have a value.
fn body_of(fields: [(Str, Text?)]) -> Text {
  "\{" + fields.filter_map(((name, value)) => "\"{name}\":{try value}").join(",") + "}"
}

// An end that's left out is the showing's last day, and lux or hours are those last approved.
fn Wall.change(self, museum: Museum, showing: Ask, end: Int?, lux: Int?, hours: Int?) -> Ask? {
  body = body_of([
    ("ends_on", end.map(on => json.quote(march(on)))),
    ("lux", lux.map(n => "{n}")),
    ("hours_per_day", hours.map(n => decimal_text(n))),
  ])
  reply = museum.request_change(showing.id, body)
  if body == "\{}" {
    expect reply.status() == 400
    return none
  }

  left = @days_left(showing).sorted_by(lit => lit.day)
  if left.is_empty() or @waiting.any(ask => ask.showing == showing.id) {
    expect_refusal(reply, if left.is_empty() { "showing_is_over" } else { "change_waiting" })
    return none
  }

  (from, to) = (max(left[0].day, @today + 1), end else left[left.size - 1].day)
  expect reply.status() == if from <= to { 201 } else { 400 }
  if from > to { return none }

  latest = @latest_approval(showing)
  ask = Ask {
    ..showing,
    id: reply.int_at("id"),
    from,
    to,
    lux: lux else latest.lux,
    hours: hours else latest.hours,
  }

  expect reply.int_at("lux") == ask.lux
    and reply.json_at("hours_per_day") == decimal_text(ask.hours)
  ask
}

// With no last day, it's cancelled.
fn Wall.close(edit self, museum: Museum, showing: Ask, last_day: Int?) {
  reply = match last_day {
    some(on) => museum.try_close(showing.id, on)
    none => museum.try_cancel(showing.id)
  }

  last = last_day else @today
  expected = match @days_left(showing).map(lit => lit.day).max() {
    none => 409
    some(end) => if last > end { 400 } else { 200 }
  }

  expect reply.status() == expected
  if expected != 200 { return }

  for lit in @days_left(showing) {
    if lit.day > last { @strips[showing.object - 1].cross_out(lit) }
  }

  @waiting.retain(ask => ask.showing != showing.id)
}

// The server goes by the approval's terms. This goes by the days that were crossed out.
fn Wall.reinstate(edit self, museum: Museum, showing: Ask) {
  reply = museum.reinstate(showing.id)
  until = @latest_approval(showing).to
  kept = @days_left(showing).map(lit => lit.day)

  var strip = copy @strip(showing.object)
  back = strip.crossed_out.filter(
    lost => lost.showing == showing.id and @today <= lost.day <= until and not kept.has(lost.day)
  )
  if back.is_empty() { return expect_refusal(reply, "nothing_to_reinstate") }
  strip.lit.append(back)
  if strip.refusal() is some(code) { return expect_refusal(reply, code) }
  expect reply.status() == 200

  @strips[showing.object - 1] = strip
  @waiting.retain(ask => ask.showing != showing.id)
}

fn Wall.reassess(edit self, museum: Museum, object: Id, budget: Int?, prior: Int?) {
  body = body_of([
    ("budget_lux_hours", budget.map(n => decimal_text(n))),
    ("prior_lux_hours", prior.map(n => decimal_text(n))),
  ])
  reply = museum.registrar.patch("/objects/{object}/light", body)

  had = @strip(object)
  strip = Strip { ..copy had, budget: budget else had.budget, prior: prior else had.prior }
  if strip.total() > strip.budget and strip.lit.any(lit => lit.day > @today) {
    return expect_refusal(reply, "light_is_booked")
  }

  expect reply.status() == 200
  @strips[object - 1] = strip
}

fn Wall.record(edit self, museum: Museum, new: NewReading, by: Recorder) {
  (id, to) = (@readings.size + 1, @today - 1 - new.days_back)
  (from, hours) = (to - new.extra_days, decimal_text(new.hours.hundredths))
  terms = Terms { from, to, lux: new.lux, hours }
  shorten = by == :registrar_who_shortens
  client = if by == :custodian { @custodian } else { museum.registrar }
  reply = send_reading(client, new.object, terms, ", \"shorten\": {shorten}")

  var strip = copy @strip(new.object)
  for on in from..=to {
    strip.metered.push(MeteredDay { day: on, reading: id, light: new.lux * new.hours.hundredths })
  }

  excess = strip.total() - strip.budget
  var lost = List<LitDay>()
  strip.lit.sort_by(lit => lit.day)
  while strip.total() > strip.budget and strip.lit.any(lit => lit.day > @today) {
    lost.insert(0, strip.lit[strip.lit.size - 1])
    strip.cross_out(lost[0])
  }

  if not lost.is_empty() and by == :custodian {
    expect reply.int_at("id") == id and reply.json_at("shortened") == "[]"
    expect reply.json_at("held") == "true"
    @strips[new.object - 1].held.push(id)
    return @readings.push(id)
  }

  if not lost.is_empty() and not shorten {
    expect reply.contains(" {decimal_text(excess)} ") and reply.contains(march(lost[0].day))
    return expect_refusal(reply, "light_is_booked")
  }

  var showings = lost.map(lit => lit.showing)
  showings.dedup()
  shortened = showings.map(showing => {
    last = strip.lit.filter(lit => lit.showing == showing).map(lit => lit.day).max()
    body_of([
      ("showing_id", some("{showing}")),
      ("last_day", last.map(on => json.quote(march(on)))),
    ])
  })

  expect reply.int_at("id") == id and reply.json_at("shortened") == "[{shortened.join(",")}]"
  expect reply.json_at("held") == "false"

  @strips[new.object - 1] = strip
  @waiting.retain(ask => not showings.has(ask.showing))
  @readings.push(id)
}

fn Wall.void(edit self, museum: Museum, id: Int) {
  reply = museum.void(id)
  if not @strips.any(strip => strip.held.has(id) or strip.metered.any(one => one.reading == id)) {
    return expect_refusal(reply, "already_void")
  }

  expect reply.status() == 200
  for edit strip in @strips {
    strip.metered.retain(one => one.reading != id)
    strip.held.retain(other => other != id)
  }
}

fn pick_from(asks: [Ask], pick: Int) -> Ask? {
  if asks.is_empty() { none } else { asks[pick % asks.size] }
}

fn Wall.take_step(edit self, museum: Museum, action: Action) {
  match action {
    :request(new, is_approved) => {
      ask = @request(museum, new)
      @waiting.push(ask)
      if is_approved { @approve(museum, ask) }
    }
    :change(pick, end, lux, hours, is_approved) => {
      showing = pick_from(@showings, pick) else return
      last_day = end.map(days => @today + days * 2)
      ask = @change(museum, showing, last_day, lux.map(n => Int(n)), hours?.hundredths) else return
      @waiting.push(ask)
      if is_approved { @approve(museum, ask) }
    }
    :approve(pick) => @approve(museum, pick_from(@waiting, pick) else return)
    :drop(pick, is_declined) => {
      ask = pick_from(@waiting, pick) else return
      verb = if is_declined { "decline" } else { "withdraw" }
      expect museum.registrar.post("/requests/{ask.id}/{verb}", "").status() == 200
      @waiting.retain(other => other.id != ask.id)
    }
    :close(pick, last) =>
      @close(museum, pick_from(@showings, pick) else return, last.map(days => @today + days))
    :reinstate(pick) => @reinstate(museum, pick_from(@showings, pick) else return)
    :close_and_reinstate(pick, last, days_later) => {
      @take_step(museum, :close(pick, last))
      for _ in 0..days_later { @take_step(museum, :next_day) }
      @take_step(museum, :reinstate(pick))
    }
    :change_cancel_and_extend(pick, lux, hours, end) => {
      @take_step(museum, :next_day)  // So that the first showings have begun.
      @take_step(museum, :change(pick, none, lux, hours, true))
      @take_step(museum, :close(pick, none))
      @take_step(museum, :change(pick, end, none, none, true))
    }
    :reassess(object, budget, prior) =>
      @reassess(museum, object, budget.map(n => n * 100), prior.map(n => n * 100))
    :overdraw(object, budget) => {
      force_budget(object, budget)
      @strips[object - 1].budget = budget * 100
    }
    :record(new, by, days_later) => {
      for _ in 0..(days_later else 0) { @take_step(museum, :next_day) }
      @record(museum, new, by)
    }
    :void(pick) => if not @readings.is_empty() { @void(museum, @readings[pick % @readings.size]) }
    :next_day => {
      move_clock(day)
      @today += 1
    }
  }
}

// Writes out the periods of a reply day by day.
fn lit_days(reply: Reply) -> List<Text> {
  var days = List<Text>()
  shown = json.parse(reply.body)
  for period in shown.at("periods").items() {
    (from, to) = (period.at("starts_on").decode<Date>(), period.at("ends_on").decode<Date>())
    terms = ["showing_id", "lux", "hours_per_day"].map(name => period.at(name).json()).join(" ")
    for date in from.through(to) { days.push("{date} {terms}") }
  }

  days
}

fn Wall.compare_light(self, museum: Museum, object: Id) {
  strip = @strip(object)
  past = strip.total() - light(strip.lit.filter(lit => lit.day > @today))
  reply = museum.curator.get("/objects/{object}/light")
  expect reply.json_at("past_lux_hours") == decimal_text(past)
  expect reply.json_at("extra_lux_hours")
    == decimal_text(strip.total() - strip.prior - light(strip.lit))
  expect reply.json_at("booked_lux_hours") == decimal_text(strip.total() - past)
  expect reply.json_at("remaining_lux_hours") == decimal_text(strip.budget - strip.total())
  expect lit_days(reply) == strip.lit.sorted_by(lit => lit.day).map(lit => {
    "{march(lit.day)} {lit.showing} {lit.lux} {decimal_text(lit.hours)}"
  })
}

fn Wall.compare_forecast(self, museum: Museum, exhibition: Id, counts_elsewhere: Bool) {
  var expected = List<Text>()
  for object in [1, 2] {
    strip = @strip(object)
    asked = @waiting.filter(ask => {
      ask.object == object
        and (counts_elsewhere or ask.exhibition == exhibition)
        and @refusal(ask) is not some("day_has_passed" | "showing_is_over")
    })

    wanted = asked.sum(ask => max(@after(ask).total() - strip.total(), 0))
    excess = strip.total() + wanted - strip.budget
    if excess > 0 and asked.any(ask => ask.exhibition == exhibition) {
      ids = json.encode(asked.map(ask => ask.id))
      expected.push("{object} {ids} {decimal_text(wanted)} {decimal_text(excess)}")
    }
  }

  path = "/exhibitions/{exhibition}/over-budget?count_waiting_elsewhere={counts_elsewhere}"
  listed = json.parse(museum.registrar.get(path).body)
  names = ["object_id", "request_ids", "requested_lux_hours", "excess_lux_hours"]
  expect listed.at("items").items().map(item => names.map(name => item.at(name).json()).join(" "))
    == expected
}

fn Wall.compare(self, museum: Museum) {
  for object in [1, 2] { @compare_light(museum, object) }
  for (status, asks) in [("waiting", @waiting), ("approved", @approvals.sorted_by(ask => ask.id))] {
    listed = json.parse(museum.curator.get("/requests?status={status}").body)
    expect listed.at("items").items().map(as_shown) == asks.map(ask => @as_it_stands(ask))
  }

  for is_blocked in [false, true] {
    expect museum.ids_at("/objects?held_readings={is_blocked}")
      == [1, 2].filter(object => @strip(object).held.is_empty() != is_blocked)
  }

  for exhibition in [1, 2] {
    for counts_elsewhere in [false, true] {
      @compare_forecast(museum, exhibition, counts_elsewhere)
    }
  }
}

test "the server agrees with a calendar of lit days" (budgets: [Budget; 2], actions: Actions) {
  set_time_limit(5m)
  with_server(() => {
    museum = open_museum()
    var wall = Wall { custodian: museum.add_keeper("sam", [museum.store]).client, strips: [] }
    for id in [1, 2] {
      (budget, prior) = (budgets[id - 1] + 10, 3 - id)
      expect museum.add_object("{id}", budget, prior) == id and museum.add_exhibition("{id}") == id
      wall.strips.push(Strip { budget: budget * 100, prior: prior * 100 })

      // Most actions need a showing to work on. The two objects' start on the same day.
      first = NewAsk { object: id, exhibition: id, start: 1, extra_days: 3, lux: 2, hours: :one }
      wall.take_step(museum, :request(first, true))
    }

    for action in actions {
      wall.take_step(museum, action)
      wall.compare(museum)
    }
  })
}
