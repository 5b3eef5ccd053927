// What reviewers have decided. This is all that the server saves.
import server/rules
import server/saved_state
import server/store
import ./quantity { Quantity }
import ./turkish

pub data Review { quantity: Quantity, reviewer: Text }

// The key is a category and a title.
pub type State { reviews: store.Table<(Text, Text), Review> = store.Table() }
pub State is store.Tables
pub const database = saved_state.Database<State>.new()

pub State is saved_state.Stored {
  fn rules(_before: State, _after: State, edit _tx: saved_state.Tx) {}
}

fn key_of(category: Str, title: Str) -> (Text, Text) { (turkish.key(category), turkish.key(title)) }

// Returns once the review is on disk, with the one that it replaced.
pub fn save(category: Str, title: Str, review: Review) -> Review? {
  key = key_of(category, title)
  database.change(rules.no_caller(), (state, _) => {
    previous = state.reviews.get(key)
    state.reviews.put(key, review)
    previous
  })
}
