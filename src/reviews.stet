// What reviewers have decided. This is all that the server saves.
import server/rules
import server/saved_state
import server/store
import ./quantity { Quantity }
import ./turkish

pub data Review { quantity: Quantity, reviewer: Text }

// The key is a category and a title.
pub type State { reviews: store.Table<(Text, Text), Review> = store.Table() }
pub State is store.Tables
pub const database = saved_state.Database<State>.new()

pub State is saved_state.Stored {
  fn rules(_before: State, _after: State, edit _tx: saved_state.Tx) {}
}

fn key_of(category: Str, title: Str) -> (Text, Text) { (turkish.key(category), turkish.key(title)) }

pub fn find(category: Str, title: Str) -> Review? {
  database.state().reviews.get(key_of(category, title))
}

// Saves a review, or removes it if given none. Returns the previous one, once that's on disk.
pub fn set(category: Str, title: Str, review: Review?) -> Review? {
  key = key_of(category, title)
  database.change(rules.no_caller(), (state, _) => {
    previous = state.reviews.get(key)
    if review is some(it) { state.reviews.put(key, it) } else { state.reviews.remove(key) }
    previous
  })
}
