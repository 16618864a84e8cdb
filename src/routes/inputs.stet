// What the routes share for reading requests.
import error
import server/http

pub type PageSize = Int where 1 <= it <= 200

// The query of a list that comes in pages. `from` is the `next` of the page before.
pub data PageQuery { from: Text = "", limit: PageSize = 50 }
pub PageQuery is http.Query

// A 400 that names the field at fault.
pub fn invalid(field: Str, take reason: error.Sentence) -> error.Error {
  error.with_field(error.bad_request(reason), field)
}
