// Inputs that several routes take.
import error
import server/owned

pub type Name = Text
  where 1 <= it.char_count() <= 300 and not it.is_blank(),
    "must have 1 to 300 characters, and not be blank"

// A list's `after` and `limit`, from the query string.
pub type Paging = owned.Wanted<100>

// The refusal of a body whose field has the right type, but a value that can't be used.
pub fn invalid(field: Literal, problem: Literal) -> error.Error {
  error.with_field(error.bad_request("{field} {problem}"), field)
}

pub fn unknown(field: Literal) -> error.Error { invalid(field, "names nothing that exists") }

// The code is the one that the library gives a body's unknown field.
pub fn not_in_query(name: Str) -> error.Error {
  error.with_field(
    error.bad_request("isn't taken in this route's query", code: "unknown_name"),
    name,
  )
}
