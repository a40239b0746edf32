// Kinds of route that read part of a request for their handlers, so that no handler has to remember
// to. Each is used in place of the router's own method. W is who may call it, and R is its reply.
import error
import json { Json }
import serving
import server/db { Recorded, Tx }
import server/http { Input, Query, Reply }
import server/marks
import server/repeats
import server/row_ids { Searchable }
import server/verbs { Caller, Outcome, Route, Verbs }
import ./inputs { OnlyFilter, Paging }

// ## Lists that have filters
//
// The request gets 400 unless its query has only paging and the fields of F, with no filter empty.

// For a handler that sends one statement.
pub fn read_filtered<W: Caller<Text>, F: Query + Input, R: Owned + Reply>(
  edit router: http.Router<Text>,
  route: Route<http.Reads, Text, W, ListQuery<F>, R>,
  handler: exposed fn(
    W,
    F,
    Paging,
  ) -> R fails error.Error allowing serving.Traceless and marks.InRead,
) {
  from handler

  router.read(route, (caller: W, ..given) => handler(caller, given.filter, given.paging))
}

// For one that sends several.
pub fn query_filtered<W: Caller<Text>, F: Query + Input, R: Owned + Reply>(
  edit router: http.Router<Text>,
  route: Route<http.Reads, Text, W, ListQuery<F>, R>,
  handler: readonly fn(W, edit Tx, F, Paging) -> R fails error.Error allowing serving.Reads,
) {
  from handler

  router.query(route, (caller: W, edit tx: Tx, ..given) => {
    handler(caller, edit tx, given.filter, given.paging)
  })
}

pub data ListQuery<F> { filter: F, paging: Paging, only: OnlyFilter<F> }

// ## Writes whose body may be left out
//
// The library ignores a body that a handler doesn't read, and refuses a missing one that it does.
// These are for a path that has an `:id`, whose type is I.

// The handler gets none if the request has no body. Any other has to fit T, or it gets 400.
pub fn change_with_optional_body<W: Caller<Text>, I: Input, T: Input, R: Owned + Searchable + Outcome of Recorded>(
  edit router: http.Router<Text>,
  route: Route<http.Writes, Text, W, IdAndBody<I, T>, R>,
  handler: pure fn(W, edit Tx, I, T?) -> R fails error.Error allowing marks.InTx,
) {
  from handler

  router.change(route, (caller: W, edit tx: Tx, ..given) => {
    handler(caller, edit tx, given.id, given.read_body())
  })
}

// The request gets 400 unless it has no body, or `{}`.
pub fn change_with_no_body<W: Caller<Text>, I: Input, R: Owned + Searchable + Outcome of Recorded>(
  edit router: http.Router<Text>,
  route: Route<http.Writes, Text, W, IdAndBody<I, Empty>, R>,
  handler: pure fn(W, edit Tx, I) -> R fails error.Error allowing marks.InTx,
  key: repeats.Use = :optional,
) {
  from handler

  router.change(route, key: key, (caller: W, edit tx: Tx, ..given) => {
    _ = given.read_body()
    handler(caller, edit tx, given.id)
  })
}

pub data Empty is Json {}

// `sent` is only read once the idempotency key has been looked up, so a used key gets `key_reused`
// even if the body is malformed. An input that read itself would be judged before the key.
pub data IdAndBody<I, T> { id: I, body: http.Body, sent: http.Later<T> }

fn IdAndBody.read_body<I, T: Input>(self) -> T? {
  if @body.bytes.is_empty() { none } else { @sent.read() }
}
