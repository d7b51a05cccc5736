// The rules about saved data. They run after every change, whichever mutation made it, and if one
// is broken, nothing is saved. state.tests breaks each of them on purpose.
part of state

pub State is saved_state.Stored {
  keeps_members = true
  keeps_jobs = true
  staff_role = Role.technician.rank()  // The lowest rank for an export that takes `Staff`.

  fn rules(before: State, after: State, edit tx: saved_state.Tx) {
    // A new table won't compile until it's listed here. Give it rules of its own.
    State { names: _, pools: _, counts: _, picks: _ } = after

    name_rules(before, after, edit tx)
    pool_rules(before, after, edit tx)
    call_off_rules(before, after, edit tx)
    count_rules(before, after, edit tx)
    pick_rules(before, after, edit tx)
  }
}

fn is_technician(tx: saved_state.Tx) -> Bool { tx.role >= Role.technician.rank() }

fn name_rules(before: State, after: State, edit tx: saved_state.Tx) {
  is_own = after.names.all_changes(before.names, (id, _, _) => id == tx.user_id)
  tx.guard_rule("only a technician can set someone else's name", is_own or is_technician(tx))
}

fn pool_rules(before: State, after: State, edit tx: saved_state.Tx) {
  by_technician = after.pools.all_changes(before.pools, (_, _, _) => is_technician(tx))
  tx.guard_rule("only a technician opens or edits a pool", by_technician)

  keeps_stakes = after.pools.all_changes(before.pools, (id, old_pool, new_pool) => {
    was = old_pool else return true
    new_pool is some(pool)
      and (not before.has_picks(id) or pool.terms.stakes() == was.terms.stakes())
  })

  tx.guard_rule("a pool is never removed, and its first claim fixes its stakes", keeps_stakes)

  only_grows = after.pools.all_changes(before.pools, (id, old_pool, new_pool) => {
    (some(was), some(pool)) = (old_pool, new_pool) else return true
    pool.terms.covers_season_of(was.terms) or not (before.has_picks(id) or before.has_counts(id))
  })

  tx.guard_rule("a season that has a guess or a count can only grow", only_grows)
}

fn call_off_rules(before: State, after: State, edit tx: saved_state.Tx) {
  by_admin_in_time = after.pools.all_changes(before.pools, (id, old_pool, new_pool) => {
    if new_pool?.is_called_off != true { return true }
    tx.role >= Role.admin.rank()
      and old_pool is some(was)
      and run.total(before.daily_counts(id)) < was.terms.target
  })

  tx.guard_rule(
    "only an admin calls off a pool, and only before its target is reached",
    by_admin_in_time,
  )

  is_final = after.pools.all_old_rows(before.pools, pool => not pool.is_called_off)
    and after.counts.all_changes(
      before.counts,
      ((id, _), _, _) => before.pools.get(id)?.is_called_off == false,
    )
    and after.picks.all_changes(
      before.picks,
      ((id, _), _, _) => before.pools.get(id)?.is_called_off == false,
    )
  tx.guard_rule("nothing changes in a pool that has been called off", is_final)
}

fn count_rules(before: State, after: State, edit tx: saved_state.Tx) {
  by_technician = after.counts.all_changes(before.counts, (_, _, count) => {
    is_technician(tx) and count?.latest.technician_id == tx.user_id
  })

  tx.guard_rule("only a technician enters a count, in their own name", by_technician)

  has_begun = after.counts.all_changes(before.counts, ((pool_id, day), old_count, _) => {
    old_count is not none
      or (after.pools.get(pool_id) is some(pool)
        and pool.terms.covers(day)
        and day <= pool.today(tx.now))
  })

  tx.guard_rule("a count is for a day of the season that has begun", has_begun)

  keeps_figures = after.counts.all_changes(before.counts, (_, old_count, new_count) => {
    previous = old_count else return true
    new_count?.replaced == previous.replaced + [previous.latest]
  })

  tx.guard_rule("a correction keeps the figure that it replaces", keeps_figures)
}

fn pick_rules(before: State, after: State, edit tx: saved_state.Tx) {
  // A change can add only one pick to a pool, so the rules below needn't compare new ones.
  is_appended = after.picks.all_changes(before.picks, ((pool_id, number), old_pick, _) => {
    old_pick is none and number == before.picks.count_under(pool_id)
  })

  tx.guard_rule("picks are added one at a time, and never changed", is_appended)

  is_own = after.picks.all_new_values(before.picks, pick => pick.player_id, id => id == tx.user_id)
  tx.guard_rule("nobody claims or moves for someone else", is_own)

  was_free = after.picks.all_changes(before.picks, ((pool_id, _), _, new_pick) => {
    new_pick is some(pick) and Board.after(before.picks_in(pool_id)).owner_of(pick.day) is none
  })

  tx.guard_rule("a day has only one owner", was_free)

  is_to_come = after.picks.all_changes(before.picks, ((pool_id, _), _, new_pick) => {
    new_pick is some(pick)
      and before.pools.get(pool_id) is some(pool)
      and pick.made_on == pool.today(tx.now)
      and pick.day > pick.made_on
      and pool.terms.covers(pick.day)
  })

  tx.guard_rule("a pick is for a day of the season that's still to come", is_to_come)

  was_open = after.picks.all_changes(before.picks, ((pool_id, _), _, _) => {
    before.pools.get(pool_id) is some(pool)
      and run.total(before.daily_counts(pool_id)) < pool.terms.target
  })

  tx.guard_rule("nobody claims or moves once the target is reached", was_open)
}
