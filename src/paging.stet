// Every list is sent a page at a time.
import json { Json }
import server/http

// `from` is the `next` of the page before.
pub data Wanted is http.Query { from: Text = "", limit: Int where 1 <= it <= 200 = 50 }

pub data Page<T> { items: List<T>, next: Text? }
pub Page<T: Json> is Json { writes_null = true }
