// The query and the reply that every long list shares.
import json { Json }
import server/http

pub type PageSize = Int where 1 <= it <= 100
pub data PageQuery { from: Text = "", limit: PageSize = 50 }
pub PageQuery is http.Query

// `next` is the `from` of the following page, or null on the last one.
pub data Page<T> { items: List<T>, next: Text? }
pub Page<T: Json> is Json { writes_null = true }
