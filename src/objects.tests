import tasks
import unicode
import server/scenarios
import ./scenes {
  Museum, Terms, expect_refusal, hire, is_accepted, open_museum, send_to, upgrade,
  with_database_before, with_server,
}

with scenarios

test "a registrar records an object once, at a location that exists" {
  with_server(() => {
    museum = open_museum()
    body = `{"accession_number":"1921.4","title":"Silk","location_id":1,"budget_lux_hours":900.5}`
    expect museum.curator.post("/objects", body).status() == 403
    expect museum.registrar.post("/objects", body.replace(":1,", ":9,")).text_at("field")
      == "location_id"
    for bad in ["-1", "0.001", "1000000000001"] {
      expect museum.registrar.post("/objects", body.replace("900.5", bad)).status() == 400
    }

    id = museum.registrar.post("/objects", body).int_at("id")
    expect_refusal(museum.registrar.post("/objects", body), "number_taken")
    expect museum.curator.get("/objects/{id}").json_at("budget_lux_hours") == "900.50"
    expect museum.curator.get("/objects/99").status() == 404
  })
}

test "objects are found by their location or their number" {
  with_server(() => {
    museum = open_museum()
    _ = museum.add_object("A", budget: 1)
    id = museum.add_object("B", budget: 1)
    expect museum.curator.get("/objects?location_id={museum.store}").int_at("items.size") == 2
    expect museum.curator.get("/objects?location_id=99").int_at("items.size") == 0
    expect museum.curator.get("/objects?accession_number=B").int_at("items.0.id") == id
  })
}

test "a number is taken however it's cased or spaced" {
  with_server(() => {
    museum = open_museum()
    for number in ["1921.4a", "1921.4b", "192.14a", "1921.04a", "Ä 12"] {
      expect museum.register(number).status() == 201
    }

    for number in ["1921.4A", "1921.4 a", "1921.4a ", "1921.4a\t", "1921.4a\u{a0}", "ä12"] {
      expect_refusal(museum.register(number), "number_taken")
    }
  })
}

// The numbers of the objects that the filter finds.
fn found_by(museum: Museum, number: Str) -> List<Text> {
  reply = museum.curator.get("/objects?accession_number={number.percent_encode()}")
  List.filled_by(reply.int_at("items.size"), at => reply.text_at("items.{at}.accession_number"))
}

fn can_insert(number: Str) -> Bool {
  is_accepted("insert into object values (default, {number}, 'Robe', 1, 0, 0)")
}

fn can_renumber(from: Str, to: Str) -> Bool {
  is_accepted("update object set accession_number = {to} where accession_number = {from}")
}

// Runs a scene whose database began with these objects, in location 1.
fn with_older_objects(numbers: [Text], scene: fn(Museum)) {
  with_database_before(:accession_keys, () => {
    expect is_accepted("insert into location (name) values ('Attic')")
    for number in numbers { expect can_insert(number) }
    upgrade()
    scene(open_museum())
  })
}

test "a number is found however it's cased or spaced, and shown as it was typed" {
  with_server(() => {
    museum = open_museum()
    for number in ["T.12 A", "T.12 B", "T.12"] { expect museum.register(number).status() == 201 }
    expect found_by(museum, "t.12a") == ["T.12 A"]
  })
}

test "when two spellings of a number are registered at once, one is refused" {
  with_server(() => {
    museum = open_museum()
    desks = [copy museum, Museum { ..museum, registrar: hire("rob", :registrar).client }]
    replies = simulate(
      only: [],
      () => tasks.map_index(2, i => desks[i].register(["X.1", "x.1"][i])),
    ).sorted_by(reply => reply.status())
    expect replies[0].status() == 201
    expect_refusal(replies[1], "number_taken")
  })
}

test "an older database's twins stay separate and usable" {
  with_older_objects(["N0", "n0"], museum => {
    exhibition = museum.add_exhibition("Silk")
    (sam, gus) = (museum.add_keeper("sam", [1]), museum.add_keeper("gus", [museum.store]))
    for id in [1, 2] {
      expect museum.registrar.patch("/objects/{id}/light", `{"budget_lux_hours":500}`).status()
        == 200
      _ = museum.book(id, exhibition, Terms { from: 2, to: 2 })
      expect museum.light(id) == "0.00 past, 400.00 booked, 100.00 left"

      handover = send_to(museum.registrar, id, museum.store).int_at("id")
      expect sam.sign(handover, "release").status() == 200
      expect gus.sign(handover, "receive").status() == 200
      expect museum.location_of(id) == museum.store
    }

    expect found_by(museum, "N0") == ["N0", "n0"]
    expect_refusal(museum.register("N 0"), "number_taken")
  })
}

test "twins' number is taken until the last of them has been given another" {
  (first, last) = each(("N0", "n0"), ("n0", "N0"))
  with_older_objects(["N0", "n0"], museum => {
    expect can_renumber(first, "M1") and not can_renumber(last, "m1")
    expect_refusal(museum.register("N 0"), "number_taken")
    expect can_renumber(last, "M2") and museum.register("N 0").status() == 201
  })
}

// What a number is made of. Two numbers are the same if their marks count as the same text.
table Mark       | typed: Str | counts_as: Str {
  small_a        | "a"        | "a"
  capital_a      | "A"        | "a"
  small_umlaut   | "ä"        | "ä"
  capital_umlaut | "Ä"        | "ä"
  space          | " "        | ""
  tab            | "\t"       | ""
  no_break_space | "\u{a0}"   | ""
  zero           | "0"        | "0"
  dot            | "."        | "."
}

data Number { before: Mark?, after: Mark? }

fn Number.typed(self) -> Text { "{@before?.typed else ""}7{@after?.typed else ""}" }

fn Number.counts_as(self) -> Text { "{@before?.counts_as else ""}7{@after?.counts_as else ""}" }

// The last two are another program's writes.
type Way = register | insert | renumber(pick: u8)
type Numbers = List<Number> where it.size <= 8
type Tries = List<(Way, Number)> where it.size <= 16

test "an object gets a number exactly when no other has it, whoever writes" (
  older: Numbers,
  tries: Tries,
) {
  set_time_limit(5m)
  var in_use = [Mark.small_a, Mark.capital_a].map(mark => Number { before: none, after: mark })
  for number in older { in_use.push_unique(number) }

  with_older_objects(in_use.map(number => number.typed()), museum => {
    for (way, number) in tries {
      var others = copy in_use
      is_given = match way {
        :register => {
          reply = museum.register(number.typed())
          if reply.status() != 201 { expect_refusal(reply, "number_taken") }
          reply.status() == 201
        }
        :insert => can_insert(number.typed())
        :renumber(pick) => {
          had = others.remove(pick % in_use.size)
          if had == number { continue }
          can_renumber(had.typed(), number.typed())
        }
      }

      expect is_given == others.all(other => other.counts_as() != number.counts_as())
      if is_given { in_use = others + [number] }

      same = in_use.filter(other => other.counts_as() == number.counts_as())
      expect found_by(museum, number.typed()).sorted() == same.map(other => other.typed()).sorted()
    }
  })
}

test "every letter's case is ignored, and every kind of white space" {
  var letters = List<Char>(), spaces = ""
  for code in 1..0x20000 {
    char = Char.of(u32(code)) else continue
    if char.is_space() { spaces.push_char(char) }
    if unicode.fold_char(char) != char { letters.push(char) }
  }

  with_server(() => {
    museum = open_museum()
    for batch in letters.chunks(250) {
      number = batch.map(char => "{char}").join("")
      expect museum.register(number).status() == 201
      expect_refusal(museum.register(spaces + unicode.fold_simple(number)), "number_taken")
    }
  })
}

test "any other difference counts" {
  with_server(() => {
    museum = open_museum()
    for number in ["a1", "ä1", "a\u{308}1", "\u{430}1", "a¹", "a-1", "a\u{200b}1", "ß1", "ss1"] {
      expect museum.register(number).status() == 201 and found_by(museum, number) == [number]
    }
  })
}
