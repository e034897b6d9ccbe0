// How every list is asked for and sent.
import json { Json }
import server/http

pub type PageSize = Int where 1 <= it <= 200

pub data PageRequest is http.Query { from: Text = "", limit: PageSize = 50 }

// `next` is the following page's `from`, or null at the end.
pub data Page<T> { items: List<T>, next: Text? }
pub Page<T: Json> is Json { writes_null = true }
