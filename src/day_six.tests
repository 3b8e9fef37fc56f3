// One object with a showing that's on and another to come, which many tests start from.
import server/scenarios { Reply, TestClient, day, move_clock }
import ./scenes { Museum, Terms, open_museum, send_reading }

// These are the ids in the museums below. B is a request until it's approved.
pub const object = 1
pub const exhibition = 1
pub const showing_a = 1
pub const showing_b = 2

// Past light is 2,400, booked light is 1,600, and 6,000 remains.
pub fn while_b_waits() -> Museum {
  museum = open_museum()
  expect museum.add_object("A", 10_000) == object and museum.add_exhibition("Silk") == exhibition
  expect museum.book(object, exhibition, Terms { from: 1, to: 10 }) == showing_a
  expect museum.request(object, exhibition, Terms { from: 21, to: 30 }).int_at("id") == showing_b
  move_clock(day * 5)
  museum
}

// Past light is 2,400, booked light is 5,600, and 2,000 remains.
pub fn on_day_six() -> Museum {
  museum = while_b_waits()
  expect museum.approve(showing_b).status() == 200
  museum
}

// The days of A that are over. A reading of them adds 40 lux-hours for each lux above 50.
pub fn five_days_at(lux: Int) -> Terms { Terms { from: 1, to: 5, lux } }

// Sends a reading of the object.
pub fn report(client: TestClient, terms: Terms, more: Str = "") -> Reply {
  send_reading(client, object, terms, more)
}
