// What several routes read or reply with.
import json { Json }
import sql { Row }
import server/owned

pub type Name = Text
  where 1 <= it.char_count() <= 100 and not it.is_blank(), "must have 1 to 100 characters"

// In a material's own unit, such as centimeters or single sequins.
pub const max_quantity = 1_000_000_000

// How many dates one call sets or lists.
pub const max_days = 366

pub type Reais = Decimal(2)

// Reads a list's `after` and `limit` from the query string.
pub type Paging = owned.Wanted<500>

pub data Added { id: Int }
pub Added is Json
pub Added is Row

pub data Items<T> { items: List<T> }
pub Items<T: Json> is Json

pub fn are_distinct(ids: [Int]) -> Bool { Set.of(ids).size == ids.size }
