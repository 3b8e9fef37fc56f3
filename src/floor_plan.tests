// Compares the server with a floor plan, which has two objects, three rooms, who has each room's
// key and a pile of handover slips. It calls none of the server's code.
import json
import server/scenarios { Reply, TestClient }
import ./scenes { Museum, Person, Terms, add_place, open_museum, send_to, with_server }

with scenarios

type Object = Int where 1 <= it <= 2
type Room = Int where 1 <= it <= 3
type Keeper = Int where 0 <= it <= 2
type Pick = Int where 0 <= it <= 2  // Counts back from the newest slip.
type Side = release | receive

// Where a keeper is optional, none is the registrar. `send` is a handover's three calls in a row,
// so that objects often move.
type Action =
  | open(by: Keeper?, object: Object, to: Room)
  | sign(by: Keeper, pick: Pick, side: Side)
  | send(object: Object, to: Room, releaser: Keeper, receiver: Keeper)
  | cancel(by: Keeper?, pick: Pick)
  | give_or_take_key(keeper: Keeper, room: Room)
  | raise_budget(Object)

type Actions = List<Action> where it.size <= 24

data Slip {
  object: Object,
  from: Room,
  to: Room,
  status: Text = "open",
  releaser: Keeper? = none,
  receiver: Keeper? = none,
}

data Staff { museum: Museum, keepers: List<Person> }

fn Staff.client(self, keeper: Keeper?) -> TestClient {
  if keeper is some(at) { @keepers[at].client } else { @museum.registrar }
}

fn Staff.id_text(self, keeper: Keeper?) -> Text {
  if keeper is some(at) { "{@keepers[at].id}" } else { "nobody" }
}

data Plan {
  rooms: List<Room> = [1, 1],  // Where each object is.
  budgets: List<Int> = [400, 400],
  keys: List<(Keeper, Room)> = [(0, 1), (0, 2), (1, 2), (1, 3), (2, 3), (2, 1)],
  slips: List<Slip> = [],  // A slip's id is one more than its position.
}

fn Plan.may_arrange(self, by: Keeper?, slip: Slip) -> Bool {
  keeper = by else return true
  @keys.has((keeper, slip.from)) or @keys.has((keeper, slip.to))
}

// Says whether the call was meant to be accepted.
fn expect_answer(reply: Reply, is_entitled: Bool, is_possible: Bool, accepted: Int = 200) -> Bool {
  expect reply.status() == if not is_entitled { 403 } else if is_possible { accepted } else { 409 }
  is_entitled and is_possible
}

fn Plan.open(edit self, staff: Staff, by: Keeper?, object: Object, to: Room) {
  slip = Slip { object, from: @rooms[object - 1], to }
  is_possible =
    slip.from != to and not @slips.any(other => other.object == object and other.status == "open")
  reply = send_to(staff.client(by), object, to)
  if expect_answer(reply, @may_arrange(by, slip), is_possible, accepted: 201) { @slips.push(slip) }
}

fn Plan.sign(edit self, staff: Staff, by: Keeper, pick: Pick, side: Side) {
  at = max(@slips.size - 1 - pick, 0)
  edit slip = @slips.get(at) else return
  (room, signed) = if side == :release {
    (slip.from, slip.releaser)
  } else {
    (slip.to, slip.receiver)
  }

  is_possible =
    slip.status == "open" and signed is none and slip.releaser != by and slip.receiver != by
  reply = staff.keepers[by].sign(at + 1, side.name)
  if not expect_answer(reply, @keys.has((by, room)), is_possible) { return }

  if side == :release { slip.releaser = by } else { slip.receiver = by }
  if slip.releaser is not none and slip.receiver is not none {
    slip.status = "completed"
    @rooms[slip.object - 1] = slip.to
  }
}

fn Plan.take_step(edit self, staff: Staff, action: Action) {
  registrar = staff.museum.registrar
  match action {
    :open(by, object, to) => @open(staff, by, object, to)
    :sign(by, pick, side) => @sign(staff, by, pick, side)
    :send(object, to, releaser, receiver) => {
      @open(staff, none, object, to)
      @sign(staff, releaser, 0, :release)
      @compare(staff)
      @sign(staff, receiver, 0, :receive)
    }
    :cancel(by, pick) => {
      at = max(@slips.size - 1 - pick, 0)
      slip = @slips.get(at) else return
      reply = staff.client(by).post("/handovers/{at + 1}/cancel", "")
      if expect_answer(reply, @may_arrange(by, slip), slip.status == "open") {
        @slips[at].status = "cancelled"
      }
    }
    :give_or_take_key(keeper, room) => {
      path = "/locations/{room}/custodians/{staff.keepers[keeper].id}"
      if @keys.find((keeper, room)) is some(at) {
        expect registrar.delete(path).status() == 204
        _ = @keys.remove(at)
      } else {
        expect registrar.put(path, "").status() == 204
        @keys.push((keeper, room))
      }
    }

    // This writes the same row as a move does.
    :raise_budget(object) => {
      @budgets[object - 1] += 1
      body = json.object().put("budget_lux_hours", @budgets[object - 1]).finish()
      expect registrar.patch("/objects/{object}/light", body).status() == 200
    }
  }
}

// Returns a line for each item of a list, with the values of these fields.
fn Staff.listed(self, path: Str, names: [Str]) -> List<Text> {
  page = json.parse(@museum.curator.get(path).body)
  page.at("items").items().map(item => {
    names
      .map(name => if item.at(name).has_value() { item.at(name).json() } else { "nobody" })
      .join(" ")
  })
}

fn Plan.compare(self, staff: Staff) {
  expect staff.listed("/objects", ["location_id", "budget_lux_hours"])
    == [0, 1].map(at => "{@rooms[at]} {@budgets[at]}.00")

  names = [
    "object_id", "from_location_id", "to_location_id", "status", "released_by", "received_by",
  ]
  expect staff.listed("/handovers", names) == @slips.map(slip => {
    signers = "{staff.id_text(slip.releaser)} {staff.id_text(slip.receiver)}"
    "{slip.object} {slip.from} {slip.to} \"{slip.status}\" {signers}"
  })
}

test "the server agrees with a floor plan" (actions: Actions) {
  set_time_limit(5m)
  with_server(() => {
    museum = open_museum()
    var plan = Plan {}
    expect [museum.store, add_place(museum.registrar, "East"), add_place(museum.registrar, "West")]
      == [1, 2, 3]
    expect museum.add_object("A", 400) == 1 and museum.add_object("B", 400) == 2
    _ = museum.book(1, museum.add_exhibition("Silk"), Terms { from: 2, to: 2 })
    keepers = [0, 1, 2].map(keeper => {
      museum.add_keeper(
        "keeper {keeper}",
        plan.keys.filter(key => key.0 == keeper).map(key => Int(key.1)),
      )
    })

    staff = Staff { museum, keepers }

    // Most actions need a slip to work on.
    plan.open(staff, none, 1, 2)
    for action in actions {
      plan.take_step(staff, action)
      plan.compare(staff)
    }

    expect museum.light(1) == "0.00 past, 400.00 booked, {plan.budgets[0] - 400}.00 left"
  })
}
