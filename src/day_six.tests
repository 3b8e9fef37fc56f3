// One object with two showings, which the tests of readings and of reinstating start from.
import server/scenarios { day, move_clock }
import ./scenes { Museum, Terms, open_museum }

// These are the ids in `on_day_six`.
pub const object = 1
pub const exhibition = 1
pub const showing_a = 1
pub const showing_b = 2

// Past light is 2,400, booked light is 5,600, and 2,000 remains.
pub fn on_day_six() -> Museum {
  museum = open_museum()
  expect museum.add_object("A", 10_000) == object and museum.add_exhibition("Silk") == exhibition
  expect museum.book(object, exhibition, Terms { from: 1, to: 10 }) == showing_a
  expect museum.book(object, exhibition, Terms { from: 21, to: 30 }) == showing_b
  move_clock(day * 5)
  museum
}
