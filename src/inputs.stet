// Ways to read a query. The library skips a name that it doesn't know, and reads an empty filter as
// none, so a lookup that's mistyped would find every row. These refuse both.
import error
import format
import url
import server/http
import server/owned

// A list's `after` and `limit`.
pub type Paging = owned.Wanted<100>

// The query may have paging, and the fields of the filter F. routes.stet adds this to each list
// that has filters.
pub type OnlyFilter<F> {}

pub OnlyFilter<F: http.Query> is http.Input {
  source = :request

  fn read(request: http.Request, _name: Str) -> OnlyFilter<F> {
    check_query(request, filters: names_in<F>, paging: names_in<Paging>)
    OnlyFilter {}
  }
}

pub data NoFilter is http.Query {}

// For a list that has no filters.
pub type OnlyPaging = OnlyFilter<NoFilter>

pub type NoQuery {}

pub NoQuery is http.Input {
  source = :request

  fn read(request: http.Request, _name: Str) -> NoQuery {
    check_query(request, filters: [], paging: [])
    NoQuery {}
  }
}

const names_in<T: http.Query>: List<Str> = format.names_of<T, http.InQuery>()

fn check_query(request: http.Request, filters: [Str], paging: [Str]) {
  (_, query) = request.target().cut('?')
  for param in url.parse_query(query else "") {
    if paging.has(param.name) { continue }
    if not filters.has(param.name) {
      fail error.with_field(
        error.bad_request("isn't a known field", code: "unknown_name"),
        param.name,
      )
    }

    if param.value.is_empty() {
      fail error.with_field(error.bad_request("can't be empty"), param.name)
    }
  }
}
