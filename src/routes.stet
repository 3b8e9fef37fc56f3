// The two kinds of route. They're server/verbs' `query` and `change`, but they refuse any input
// that the handler has no parameter for. W is its caller, and `..A` stands for those parameters.
import error
import format
import json { Json }
import serving
import type_parts
import url
import server/db { Tx }
import server/http { Input, Reply }
import server/marks
import server/repeats
import server/row_ids { Searchable }
import server/verbs { Caller, Outcome }
import ./access { Identity }
import ./fields

pub type Router = http.Router<Identity>

// The handler sees the database as it was at one moment, and can't write.
pub fn query<W: Caller<Identity>, A: record of Input + Named, R: Reply>(
  edit router: Router,
  route: Route<http.Reads, W, A>,
  handler: readonly fn(W, edit Tx, ..A) -> R fails error.Error allowing serving.Reads,
) {
  from handler

  router.reads(route.planned, call => db.snapshot(tx => {
    caller =
      W.Tx.within(edit tx, same => W.admit(call.verified(), call.inputs<W.Given>(), edit same))
    handler(caller, edit tx, ..all_inputs<W.By, A>(call)).respond()
  }))
}

// The handler is one transaction, and a repeat under its idempotency key gets the first reply.
pub fn change<W: Caller<Identity>, A: record of Input + Named, O: Searchable + Outcome of db.Recorded>(
  edit router: Router,
  route: Route<http.Writes, W, A>,
  handler: pure fn(W, edit Tx, ..A) -> O fails error.Error allowing marks.InTx,
  key: repeats.Use = :optional,
) {
  from handler

  router.writes(route.planned, call => {
    verbs.change_once<Router, W, A, O>(call, repeats.key_sent(call, key), key, (caller, tx) => {
      handler(caller, edit tx, ..all_inputs<W.By, A>(call))
    })
  })
}

// Fails with 400 unless A has a place for all that was sent. The library alone only sees to that
// for a body that it reads.
fn all_inputs<B: Copy, A: record of Input + Named>(call: http.Call<B>) -> A {
  refuse_unknown_query_names<A>(call.request)
  if takes_body<A>() { refuse_missing_fields<B, A>(call) } else { refuse_unwanted_body(call) }
  call.inputs<A>()
}

fn refuse_unknown_query_names<A: record of Input + Named>(request: http.Request) {
  (_, query_string) = request.target().cut('?')
  for sent in url.parse_query(query_string else "") {
    if not takes_query_name<A>(sent.name) { fail fields.not_in_query(sent.name) }
  }
}

// The library's refusal of a missing body names no field, but its refusal of `{}` does.
fn refuse_missing_fields<B: Copy, A: record of Input + Named>(call: http.Call<B>) {
  if call.sent().body().is_empty() { _ = call.reading(call.request.with_body(`{}`)).inputs<A>() }
}

data NoFields is Json {}

// `{}` is as good as no body.
fn refuse_unwanted_body<B: Copy>(call: http.Call<B>) {
  if not call.sent().body().is_empty() { _ = call.sent().json_strict<NoFields>() }
}

fn takes_query_name<A: record of Input + Named>(name: Str) -> Bool {
  for part<F> in A {
    if F.query_names.has(name) { return true }
  }

  false
}

fn takes_body<A: record of Input + Named>() -> Bool {
  for part<F> in A {
    if F.source is :body { return true }
  }

  false
}

// The names that a handler's parameter reads from the query string.
pub trait Named { const query_names: List<Str> }

every http.Query is Named {
  query_names = format.names_of<Self, http.InQuery>()
}

every other type is Named {
  query_names = []
}

// A method and a path, as in "GET /objects/:id". It doesn't compile unless each `:name` is read.
pub type Route<V, W: Caller<Identity>, A> { planned: read http.Planned<V, W.By> }

pub Route<V: http.Verb, W: Caller<Identity>, A: record of Input> is FromLiteral<()> {
  fn plan(pieces: [Str], _known: [type_parts.Nothing?]) -> http.Planned<V, W.By>
      fails type_parts.Refused {
    http.plan<V, Identity, W.By>(pieces[0], W.checks, http.taken_by<A>, role: W.role)
  }

  fn fill(plan: http.Planned<V, W.By>, .._holes: ()) -> Route<V, W, A> { Route { planned: plan } }
}
