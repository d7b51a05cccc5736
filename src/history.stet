// Who did what in a pool. Technicians can play too, so every count and edit is in the open.
import time { Date }
import server/backend { Now, User }
import ../share/terms { Terms }
import ./access
import ./account
import ./contest { Contest }
import ./state { Revision, State }

pub type Deed =
  | claimed(day: Date)
  | moved(from: Date, to: Date)
  | undid(back_to: Date)
  | counted(day: Date, fish: Int)
  | corrected(day: Date, from: Int, to: Int)
  | edited(from: Terms, to: Terms)
  | called_off

// A pick is set aside if it was made on or after the target's day. A move isn't undone if it stands
// because its undo was set aside.
pub data Event {
  key id: Text,
  at: Moment,
  name: Text,
  deed: Deed,
  is_set_aside: Bool = false,
  is_undone: Bool = false,
  is_from_sheet: Bool = false,
}

// Gives the newest first.
export query of_pool(user: User, db: State, now: Now, id: Text) -> List<Event> {
  claim if succeeds { has_every_revision(result, db, id) }

  contest = access.contest(db, user, id, now)
  events = pick_events(db, contest) + count_events(db, contest) + revision_events(db, contest)
  events.sorted_by(event => event.at).reversed()
}

fn pick_events(db: State, contest: Contest) -> List<Event> {
  var events = List<Event>(), latest = Map<Text, Int>()  // each player's latest pick, by its number
  for number, pick in contest.picks {
    (previous, is_set_aside) = (latest.get(pick.player_id), number >= contest.picks_in_time)
    events.push(Event {
      id: "pick {number}",
      at: pick.at,
      name: account.name_of(db, pick.player_id),
      deed: match previous {
        none => :claimed(pick.day)
        some(_) if pick.is_undo => :undid(pick.day)
        some(left) => :moved(contest.picks[left].day, pick.day)
      },
      is_set_aside,
    })

    // The move stands if its undo was set aside and it wasn't.
    if pick.is_undo and previous is some(moved) {
      events[moved].is_undone = events[moved].is_set_aside == is_set_aside
    }

    latest[pick.player_id] = number
  }

  events
}

fn count_events(db: State, contest: Contest) -> List<Event> {
  var events = List<Event>()
  for row in db.counts.all().under(contest.id) {
    (day, count) = (row.key().1, row.value())
    entries = count.replaced + [count.latest]
    for i, entry in entries {
      events.push(Event {
        id: "count {day} {i}",
        at: entry.at,
        name: account.name_of(db, entry.technician_id),
        deed: if i == 0 {
          :counted(day, entry.fish)
        } else {
          :corrected(day, entries[i - 1].fish, entry.fish)
        },
        is_from_sheet: entry.is_from_sheet,
      })
    }
  }

  events
}

fn revision_events(db: State, contest: Contest) -> List<Event> {
  claim has_every_revision(result, db, contest.id)

  db.revisions.all().under(contest.id).to_list().map(((key, revision)) => Event {
    id: "revision {key.1}",
    at: revision.at,
    name: account.name_of(db, revision.editor_id),
    deed: if revision.to.is_called_off {
      :called_off
    } else {
      :edited(revision.from.terms, revision.to.terms)
    },
  })
}

spec fn has_every_revision(events: [Event], db: State, pool_id: Str) -> Bool {
  every number: Int {
    if db.revisions.row((pool_id, number)) is some(revision) {
      any event in events { event.tells_of(revision, db) }
    }
  }
}

spec fn Event.tells_of(self, revision: Revision, db: State) -> Bool {
  @at == revision.at and @name == account.name_of(db, revision.editor_id) and match @deed {
    :called_off => revision.to.is_called_off
    :edited(from, to) =>
      not revision.to.is_called_off and from == revision.from.terms and to == revision.to.terms
    else => false
  }
}
