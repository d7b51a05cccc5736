// A count of each user's saves. It lets site/src/saving.stet tell whether a call saved anything, or
// was just given the answer to an earlier try.
import server/backend { User }
import ./state { State }

// How many changes this user has saved.
export query count(user: User, db: State) -> Int { db.save_counts.get(user.id) else 0 }

// The store calls this in every change, by `add_to_change`, so that no mutation can forget to.
pub fn count_one_more(edit db: State, user_id: Str) {
  db.save_counts.put(user_id, (db.save_counts.get(user_id) else 0) + 1)
}
