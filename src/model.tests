// Compares the server with a wall calendar for one object, on which each lit day is written out.
// The calendar knows nothing of periods, and calls none of the server's code.
import server/scenarios { day, move_clock }
import ./scenes { Museum, Terms, march, open_museum, with_server }

with scenarios

type Offset = Int where 0 <= it <= 3
type Brightness = Int where 1 <= it <= 4
type Budget = Int where 0 <= it <= 30

// A `pick` chooses among the requests or showings that there are. Days count from today.
type Action =
  | request(start: Offset, extra_days: Offset, lux: Brightness, is_approved: Bool)
  | change(pick: Offset, end: Offset, lux: Brightness, is_approved: Bool)
  | approve(pick: Offset)
  | close(pick: Offset, last: Offset)
  | set_budget(Budget)
  | next_day

type Actions = List<Action> where it.size <= 24

data LitDay { day: Int, showing: Int, lux: Int }  // Each is lit for one hour.
data Ask { id: Int, showing: Int, from: Int, to: Int, lux: Int }

data Wall {
  today: Int = 1,
  budget: Int,
  lit: List<LitDay> = [],
  waiting: List<Ask> = [],
  showings: List<Int> = [],
}

const prior = 2

fn total(lit: [LitDay]) -> Int { prior + lit.sum(each_day => each_day.lux) }

fn Wall.days_left(self, showing: Int) -> List<Int> {
  @lit.filter(lit => lit.showing == showing and lit.day >= @today).map(lit => lit.day)
}

// The lit days as they'd be after an approval, whether or not it's allowed.
fn Wall.after(self, ask: Ask) -> List<LitDay> {
  var lit = @lit.filter(lit => lit.showing != ask.showing or lit.day <= @today)
  for on in ask.from..=ask.to {
    if ask.id == ask.showing or on > @today {
      lit.push(LitDay { day: on, showing: ask.showing, lux: ask.lux })
    }
  }

  lit
}

fn Wall.approve(edit self, museum: Museum, ask: Ask) {
  lit = @after(ask)
  is_in_time = if ask.id == ask.showing {
    ask.from >= @today
  } else {
    ask.to > @today and not @days_left(ask.showing).is_empty()
  }

  is_allowed =
    is_in_time and total(lit) <= @budget and Set.of(lit.map(one => one.day)).size == lit.size
  expect museum.approve(ask.id).status() == if is_allowed { 200 } else { 409 }
  if not is_allowed { return }

  @lit = lit
  @waiting.retain(other => other.id != ask.id)
  @showings.push_unique(ask.showing)
}

fn Wall.change(edit self, museum: Museum, showing: Int, to: Int, lux: Int) -> Ask? {
  reply = museum.request_change(showing, `{"ends_on":"` + march(to) + `","lux":` + "{lux}}")
  first = @days_left(showing).min()
  if first is none or @waiting.any(ask => ask.showing == showing) {
    expect reply.status() == 409
    return none
  }

  from = max(try first, @today + 1)
  expect reply.status() == if from <= to { 201 } else { 400 }
  if from > to { return none }
  Ask { id: reply.int_at("id"), showing, from, to, lux }
}

fn Wall.close(edit self, museum: Museum, showing: Int, last: Int) {
  reply = museum.curator.post("/showings/{showing}/close", `{"last_day":"` + march(last) + `"}`)
  expected = match @days_left(showing).max() {
    none => 409
    some(end) => if last > end { 400 } else { 200 }
  }

  expect reply.status() == expected
  if expected != 200 { return }

  @lit.retain(lit => lit.showing != showing or lit.day <= last)
  @waiting.retain(ask => ask.showing != showing)
}

fn pick_from<T: Copy + Owned>(items: [T], pick: Int) -> T? {
  if items.is_empty() { none } else { items[pick % items.size] }
}

fn Wall.take_step(edit self, museum: Museum, action: Action) {
  match action {
    :request(start, extra_days, lux, is_approved) => {
      (from, to) = (@today + start, @today + start + extra_days)
      id = museum.request(1, 1, Terms { from, to, lux, hours: "1" }).int_at("id")
      ask = Ask { id, showing: id, from, to, lux }
      @waiting.push(ask)
      if is_approved { @approve(museum, ask) }
    }
    :change(pick, end, lux, is_approved) => {
      showing = pick_from(@showings, pick) else return
      ask = @change(museum, showing, @today + end * 2, lux) else return
      @waiting.push(ask)
      if is_approved { @approve(museum, ask) }
    }
    :approve(pick) => @approve(museum, pick_from(@waiting, pick) else return)
    :close(pick, last) => @close(museum, pick_from(@showings, pick) else return, @today + last)
    :set_budget(budget) => {
      is_allowed = total(@lit) <= budget or @lit.all(lit => lit.day <= @today)
      reply = museum.registrar.patch("/objects/1/light", "\{\"budget_lux_hours\":{budget}}")
      expect reply.status() == if is_allowed { 200 } else { 409 }
      if is_allowed { @budget = budget }
    }
    :next_day => {
      move_clock(day)
      @today += 1
    }
  }
}

fn Wall.compare(self, museum: Museum) {
  (past, all) = (total(@lit.filter(lit => lit.day <= @today)), total(@lit))
  expect museum.light(1) == "{past}.00 past, {all - past}.00 booked, {@budget - all}.00 left"

  excess = all + @waiting.sum(ask => max(total(@after(ask)) - all, 0)) - @budget
  listed = museum.registrar.get("/exhibitions/1/over-budget")
  if excess > 0 and not @waiting.is_empty() {
    expect listed.json_at("items.0.excess_lux_hours") == "{excess}.00"
  } else {
    expect listed.int_at("items.size") == 0
  }
}

test "the server agrees with a calendar of lit days" (budget: Budget, actions: Actions) {
  set_time_limit(5m)
  with_server(() => {
    museum = open_museum()
    var wall = Wall { budget: budget + 10 }
    expect museum.add_object("A", wall.budget, prior) == 1 and museum.add_exhibition("Silk") == 1

    // Most actions need a showing to work on.
    wall.take_step(museum, :request(1, 3, 2, true))
    for action in actions {
      wall.take_step(museum, action)
      wall.compare(museum)
    }
  })
}
