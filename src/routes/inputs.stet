// What the routes share for reading requests.
import error
import server/http

const year_0 = Moment.from_seconds(-62_167_219_200)
const year_10000 = Moment.from_seconds(253_402_300_800)

// Replies give times in UTC, and RFC 3339 has only four digits for the year.
pub type Time = Moment where year_0 <= it < year_10000, "must be in the years 0 to 9999 in UTC"

pub type PageSize = Int where 1 <= it <= 200

// The query of a list that comes in pages. `from` is the `next` of the page before.
pub data PageQuery { from: Text = "", limit: PageSize = 50 }
pub PageQuery is http.Query

// A 400 that names the field at fault.
pub fn invalid(field: Str, take reason: error.Sentence) -> error.Error {
  error.with_field(error.bad_request(reason), field)
}
