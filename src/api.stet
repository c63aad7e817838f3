// What several routes read or reply with.
import error
import json { Json }
import sql { Row }
import server/http
import server/owned

pub type Name = Text
  where 1 <= it.char_count() <= 100 and not it.is_blank(), "must have 1 to 100 characters"

// In a material's own unit, such as centimeters or single sequins.
pub const max_quantity = 1_000_000_000

// How many dates one call sets or lists.
pub const max_days = 366

pub type Reais = Decimal(2)

// Reads a list's `after` and `limit` from the query string.
pub type Paging = owned.Wanted<500>

pub data Added { id: Int }
pub Added is Json
pub Added is Row

pub data Items<T> { items: List<T> }
pub Items<T: Json> is Json

pub fn are_distinct(ids: [Int]) -> Bool { Set.of(ids).size == ids.size }

// The server's usual order of refusals, and then one more. No write reads its query, so it would
// do something other than what was asked.
pub data NoQueryOnWrites {}

pub NoQueryOnWrites is http.Order<Text> {
  fn answer(self, edit arrived: http.Arrived<Text>, steps: http.OrderSteps<Text>) -> http.Response {
    arrived.require_path()
    route = arrived.require_route()
    has_query = arrived.request().target().cut('?').1 is some(query) and not query.is_empty()
    if route.writes and has_query {
      arrived.require_caller()
      fail error.bad_request("A write takes no query parameters.", code: "unexpected_query")
    }

    arrived.run(steps, route)
  }
}

data NoFields is Json {}

// For a write that takes no body. Some clients always send one, so `{}` counts as none.
pub fn check_no_body(body: http.Body) {
  if body.bytes.trim().is_empty() { return }

  _ = json.decode_strict<NoFields>(body.bytes) catch _ {
    fail error.bad_request("This call takes no body.", code: "unexpected_body")
  }
}
