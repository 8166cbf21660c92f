// What every list reads from its query, and sends.
import json { Json }
import server/http
import server/store

pub type PageSize = Int where 1 <= it <= 1_000

pub data Wanted { from: Text = "", limit: PageSize = 100 }
pub Wanted is http.Query

// `next` is the `from` of the following page.
pub data Page<T> { items: List<T>, next: Text? }
pub Page<T: Json> is Json { writes_null = true }

pub fn Page.of<T: Owned>(take page: store.Page<T>) -> Page<T> {
  Page { items: page.items, next: page.next }
}
