import server/http

pub type Limit = Int where 1 <= it <= 200

// The part of a list that a caller asks for. `from` is the `next` of the reply before.
pub data Wanted is http.Query { from: Text = "", limit: Limit = 50 }
