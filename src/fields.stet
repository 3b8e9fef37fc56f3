// Inputs that several routes take.
import error
import sql { Row }
import server/db { Page, Tx }
import server/owned

// The database can neither store a NUL nor look for one.
pub type DatabaseText = Text where not it.contains("\0"), "can't have a NUL in it"

pub type Name = DatabaseText
  where 1 <= it.char_count() <= 300 and not it.is_blank(),
    "must have 1 to 300 characters, and not be blank"

// A list's `after` and `limit`, from the query string.
pub type Paging = owned.Wanted<100>

// Returns a page of the rows, by id. The library's own refusal of an `after` names no field.
pub fn page<R: Row + Owned>(edit tx: Tx, rows: any sql.Readable, paging: Paging) -> Page<R> {
  tx.page<R>(rows, "id", paging.page()) catch error.Error { status: 400, .. } {
    fail invalid("after", "must be the `next` of an earlier page")
  }
}

// The refusal of an input that has the right type, but a value that can't be used. The reply has
// the field's name before the problem.
pub fn invalid(field: Literal, problem: Literal) -> error.Error {
  error.with_field(error.bad_request("{problem}"), field)
}

pub fn unknown(field: Literal) -> error.Error { invalid(field, "names nothing that exists") }

// The code is the one that the library gives a body's unknown field.
pub fn not_in_query(name: Str) -> error.Error {
  error.with_field(
    error.bad_request("isn't taken in this route's query", code: "unknown_name"),
    name,
  )
}
