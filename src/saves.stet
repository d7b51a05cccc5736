// Lets a page tell whether a call saved anything, or was just given the answer to an earlier try.
import server/backend { User }
import ./state { State }

// How many changes this user has saved.
export query count(user: User, db: State) -> Int { db.save_counts.get(user.id) else 0 }
