// The rules about saved data. They run after every change, whichever mutation made it, and if one
// is broken, nothing is saved. state.tests breaks each of them on purpose.
part of state

pub State is saved_state.Stored {
  keeps_members = true
  keeps_jobs = true
  staff_role = Role.technician.rank()  // The lowest rank for an export that takes `Staff`.

  fn rules(before: State, after: State, edit tx: saved_state.Tx) {
    // A new table won't compile until it's listed here. Give it rules of its own.
    State { names: _, pools: _, counts: _ } = after

    name_rules(before, after, edit tx)
    pool_rules(before, after, edit tx)
    count_rules(before, after, edit tx)
  }
}

fn is_technician(tx: saved_state.Tx) -> Bool { tx.role >= Role.technician.rank() }

fn name_rules(before: State, after: State, edit tx: saved_state.Tx) {
  is_own = after.names.all_changes(before.names, (id, _, _) => id == tx.user_id)
  tx.guard_rule("only a technician can set someone else's name", is_own or is_technician(tx))
}

fn pool_rules(before: State, after: State, edit tx: saved_state.Tx) {
  by_technician = after.pools.all_changes(before.pools, (_, _, _) => is_technician(tx))
  tx.guard_rule("only a technician opens or edits a pool", by_technician)
}

fn count_rules(before: State, after: State, edit tx: saved_state.Tx) {
  by_technician = after.counts.all_changes(before.counts, (_, _, count) => {
    is_technician(tx) and count?.latest.technician_id == tx.user_id
  })

  tx.guard_rule("only a technician enters a count, in their own name", by_technician)

  has_begun = after.counts.all_changes(before.counts, ((pool_id, day), old_count, _) => {
    old_count is not none
      or (after.pools.get(pool_id) is some(pool)
        and pool.terms.covers(day)
        and day <= pool.today(tx.now))
  })

  tx.guard_rule("a count is for a day of the season that has begun", has_begun)

  keeps_figures = after.counts.all_changes(before.counts, (_, old_count, new_count) => {
    previous = old_count else return true
    new_count?.replaced == previous.replaced + [previous.latest]
  })

  tx.guard_rule("a correction keeps the figure that it replaces", keeps_figures)
}
