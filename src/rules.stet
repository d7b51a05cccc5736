// The rules about saved data. They run after every change, whichever mutation made it, and if one
// is broken, nothing is saved. `stet prove` also shows that no mutation breaks one, which is
// what each `proved require` asks for, and state.tests breaks each of them on purpose.
//
// The rules spell out what the mutations get from helpers such as `Terms.covers`. If they shared
// those, a slip in one would change both sides, and the proof would still pass.
part of state

// The store takes its settings and its one hook from the same block as the rules.
pub State is saved_state.Stored {
  keeps_members = true
  keeps_jobs = true
  staff_role = Role.technician.rank()  // The lowest rank for an export that takes `Staff`.

  // This isn't a rule. The store runs it in every change, just before the rules.
  fn add_to_change(_before: State, edit after: State, edit tx: saved_state.Tx) {
    saves.count_one_more(edit after, tx.user_id)
  }

  fn rules(before: State, after: State, edit tx: saved_state.Tx) {
    // A new table won't compile until it's listed here. Give it rules of its own.
    State { names, pools, counts, picks, revisions, inviters, save_counts } = after
    is_technician = tx.role >= Role.technician.rank()

    // ### Names and invitations

    kept_names = tx.keeps_rule(
      "only a technician can set someone else's name",
      is_technician or names.all_changes(before.names, (id, _, _) => id == tx.user_id),
    )
    proved require kept_names

    kept_differences =
      tx.keeps_rule("nobody takes a name that someone else has", new_names_differ(before, after))
    proved require kept_differences

    kept_visible = tx.keeps_rule(
      "nobody is given a name that's only spaces and invisible characters",
      names.all_new_values(before.names, name => name, name => name_key(name) != ""),
    )
    proved require kept_visible

    kept_inviters = tx.keeps_rule(
      "only a technician sends or withdraws an invitation, and it's sent in their own name",
      inviters.all_changes(before.inviters, (_, _, sender_id) => {
        is_technician and (sender_id is none or sender_id == tx.user_id)
      }),
    )
    proved require kept_inviters

    // ### Pools

    kept_managers = tx.keeps_rule(
      "only a technician opens or edits a pool",
      pools.all_changes(before.pools, (_, _, _) => is_technician),
    )
    proved require kept_managers

    kept_terms = tx.keeps_rule(
      "a season lasts from 1 to 366 days, in a time zone that exists",
      pools.all_new_values(before.pools, pool => pool.terms, terms => is_playable(terms)),
    )
    proved require kept_terms

    kept_stakes = tx.keeps_rule(
      "a pool is never removed, and its first claim fixes its stakes",
      stakes_are_kept(before, after),
    )
    proved require kept_stakes

    kept_seasons = tx.keeps_rule(
      "a season that has a guess or a count can only grow",
      seasons_only_grow(before, after),
    )
    proved require kept_seasons

    kept_joining_days = tx.keeps_rule(
      "after the first claim, no edit changes whether a day that has begun was in time to join",
      past_joining_stands(before, after, tx.now),
    )
    proved require kept_joining_days

    kept_results = tx.keeps_rule(
      "only an admin calls off a pool, and only before its target is reached",
      call_offs_are_allowed(before, after, tx.role),
    )
    proved require kept_results

    kept_call_offs = tx.keeps_rule(
      "nothing changes in a pool that has been called off",
      call_offs_are_final(before, after),
    )
    proved require kept_call_offs

    // ### Revisions

    kept_records = tx.keeps_rule(
      "every change to a pool is recorded, with who made it and when",
      pool_changes_are_recorded(before, after, tx.user_id, tx.now),
    )
    proved require kept_records

    kept_revisions = tx.keeps_rule(
      "a revision is never changed or removed",
      revisions.all_old_rows(before.revisions, _ => false),
    )
    proved require kept_revisions

    kept_truth = tx.keeps_rule(
      "a revision is only added for a change to its pool",
      revisions_are_of_changes(before, after),
    )
    proved require kept_truth

    // The history shows a revision as one or the other.
    kept_apart = tx.keeps_rule(
      "a calling off doesn't change the terms too",
      pools.all_changes(before.pools, (_, was, pool) => {
        pool?.is_called_off != true or pool?.terms == was?.terms
      }),
    )
    proved require kept_apart

    // ### Counts

    kept_counters = tx.keeps_rule(
      "only a technician enters a count, in their own name",
      counts.all_changes(before.counts, (_, _, count) => {
        is_technician and count?.latest.technician_id == tx.user_id
      }),
    )
    proved require kept_counters

    kept_count_days = tx.keeps_rule(
      "a count is for a day of the season that has begun",
      counted_days_have_begun(before, after, tx.now),
    )
    proved require kept_count_days

    kept_figures = tx.keeps_rule(
      "a correction keeps the figure that it replaces",
      old_figures_are_kept(before, after),
    )
    proved require kept_figures

    // ### Picks

    kept_picks = tx.keeps_rule(
      "picks are added one at a time, and never changed",
      picks_are_appended(before, after),
    )
    proved require kept_picks

    kept_players = tx.keeps_rule(
      "nobody claims, moves or undoes for someone else",
      picks.all_new_values(before.picks, pick => pick.player_id, id => id == tx.user_id),
    )
    proved require kept_players

    kept_owners = tx.keeps_rule("a day has only one owner", picked_days_were_free(before, after))
    proved require kept_owners

    kept_pick_days = tx.keeps_rule(
      "a claim or a move is for a day of the season that's still to come",
      picked_days_are_to_come(before, after, tx.now),
    )
    proved require kept_pick_days

    kept_times = tx.keeps_rule(
      "a pick has the time at which it was made",
      picks.all_new_values(before.picks, pick => pick.at, at => at == tx.now),
    )
    proved require kept_times

    kept_undos = tx.keeps_rule(
      "an undo goes back to the day that the player's latest move left, once, within five minutes",
      undos_reverse_a_fresh_move(before, after),
    )
    proved require kept_undos

    kept_deadline = tx.keeps_rule(
      "nobody makes a first claim after the last day to join",
      first_claims_are_on_time(before, after),
    )
    proved require kept_deadline

    // Picks are the only rows that a player can pile up, and every view of a pool replays them.
    kept_sizes = tx.keeps_rule(
      "nobody makes more than a claim and 366 moves in a pool",
      picks_are_bounded(before, after),
    )
    proved require kept_sizes

    kept_closing = tx.keeps_rule(
      "nobody claims, moves or undoes once the target is reached",
      picks_precede_the_target(before, after),
    )
    proved require kept_closing

    // ### Counts of saves

    // A page that saw no rise would send its call again.
    kept_save_counts = tx.keeps_rule(
      "every change raises its own user's count of saves, and nobody else's",
      (save_counts.get(tx.user_id) else 0) > (before.save_counts.get(tx.user_id) else 0)
        and save_counts.all_changes(before.save_counts, (id, _, _) => id == tx.user_id),
    )
    proved require kept_save_counts
  }

  // These are true of all the rows, so they're also tested on those that another release saved.
  // Without them, a pool couldn't be replayed, or a player could be nearest on no day.
  fn invariants(before: State, after: State, edit checks: saved_state.Checks) {
    kept_numbers =
      checks.keeps_rule("a pool's picks are numbered from 0", picks_have_no_gaps(before, after))
    proved require kept_numbers

    kept_guesses =
      checks.keeps_rule("every pick is in its pool's season", picks_are_in_season(before, after))
    proved require kept_guesses
  }
}

fn date_in(zone: Str, now: Moment) -> Date? { tzdata.load(zone)?.to_local(now).date }

// ## Names

fn new_names_differ(before: State, after: State) -> Bool {
  after.names.all_changes(before.names, (_, old_name, new_name) => {
    name = new_name else return true
    is_respelled = old_name is some(was) and name_key(was) == name_key(name)
    is_respelled or after.names.count_by(it => it.name_key, name_key(name)) == 1
  })
}

// ## Pools

fn is_playable(terms: Terms) -> Bool {
  0 <= time.days_between(terms.first_day, terms.last_day) < 366
    and tzdata.load(terms.zone) is not none
}

fn stakes_are_kept(before: State, after: State) -> Bool {
  after.pools.all_changes(before.pools, (id, old_pool, new_pool) => {
    was = old_pool else return true
    pool = new_pool else return false
    if before.picks.count_under(id) == 0 { return true }
    pool.terms.target == was.terms.target
      and pool.terms.prize == was.terms.prize
      and pool.terms.zone == was.terms.zone
  })
}

fn seasons_only_grow(before: State, after: State) -> Bool {
  after.pools.all_changes(before.pools, (id, old_pool, new_pool) => {
    (some(was), some(pool)) = (old_pool, new_pool) else return true
    if before.picks.count_under(id) == 0 and before.counts.count_under(id) == 0 { return true }
    pool.terms.first_day <= was.terms.first_day and was.terms.last_day <= pool.terms.last_day
  })
}

// Without this, `first_claims_are_on_time` could be met by lifting the deadline for a moment.
fn past_joining_stands(before: State, after: State, now: Moment) -> Bool {
  after.pools.all_changes(before.pools, (id, old_pool, new_pool) => {
    (some(was), some(pool)) = (old_pool, new_pool) else return true
    if before.picks.count_under(id) == 0 { return true }
    if pool.terms.last_day_to_join == was.terms.last_day_to_join { return true }
    date_in(was.terms.zone, now) is some(today)
      and last_chance_so_far(pool.terms, today) == last_chance_so_far(was.terms, today)
  })
}

// The latest day, up to today, on which someone could have joined.
fn last_chance_so_far(terms: Terms, today: Date) -> Date {
  min(terms.last_day_to_join else today, today)
}

fn call_offs_are_allowed(before: State, after: State, role: Int) -> Bool {
  after.pools.all_changes(before.pools, (id, old_pool, new_pool) => {
    if new_pool?.is_called_off != true { return true }
    role >= Role.admin.rank()
      and old_pool is some(was)
      and run.total(before.daily_counts(id)) < was.terms.target
  })
}

fn call_offs_are_final(before: State, after: State) -> Bool {
  after.pools.all_old_rows(before.pools, pool => not pool.is_called_off)
    and after.counts.all_changes(before.counts, ((id, _), _, _) => before.is_still_on(id))
    and after.picks.all_changes(before.picks, ((id, _), _, _) => before.is_still_on(id))
}

fn State.is_still_on(self, pool_id: Str) -> Bool { @pools.get(pool_id)?.is_called_off == false }

// ## Revisions

fn pool_changes_are_recorded(before: State, after: State, editor_id: Str, at: Moment) -> Bool {
  after.pools.all_changes(before.pools, (id, old_pool, new_pool) => {
    (some(from), some(to)) = (old_pool, new_pool) else return true
    next = (id, before.revisions.count_under(id))
    from == to or after.revisions.get(next) == Revision { from, to, editor_id, at }
  })
}

// With the rule above, this leaves no way to add a revision that's untrue.
fn revisions_are_of_changes(before: State, after: State) -> Bool {
  after.revisions.all_changes(before.revisions, ((id, number), _, _) => {
    number == before.revisions.count_under(id)
      and before.pools.get(id) is some(was)
      and after.pools.get(id) != was
  })
}

// ## Counts

fn counted_days_have_begun(before: State, after: State, now: Moment) -> Bool {
  after.counts.all_changes(before.counts, ((pool_id, day), old_count, _) => {
    if old_count is not none { return true }
    after.pools.get(pool_id) is some(pool)
      and pool.terms.first_day <= day <= pool.terms.last_day
      and date_in(pool.terms.zone, now) is some(today)
      and day <= today
  })
}

fn old_figures_are_kept(before: State, after: State) -> Bool {
  after.counts.all_changes(before.counts, (_, old_count, new_count) => {
    was = old_count else return new_count?.replaced.size == 0
    new_count?.replaced == was.replaced + [was.latest]
  })
}

// ## Picks

// Since a change can add only one pick to a pool, the other rules needn't compare new ones.
fn picks_are_appended(before: State, after: State) -> Bool {
  after.picks.all_changes(before.picks, ((pool_id, number), old_pick, _) => {
    old_pick is none and number == before.picks.count_under(pool_id)
  })
}

fn picked_days_were_free(before: State, after: State) -> Bool {
  after.picks.all_changes(before.picks, ((pool_id, _), _, new_pick) => {
    new_pick is some(pick) and Board.after(before.picks_in(pool_id)).owner_of(pick.day) is none
  })
}

fn picked_days_are_to_come(before: State, after: State, now: Moment) -> Bool {
  after.picks.all_changes(before.picks, ((pool_id, _), _, new_pick) => {
    new_pick is some(pick)
      and before.pools.get(pool_id) is some(pool)
      and pick.made_on == date_in(pool.terms.zone, now)
      and (pick.is_undo or pick.day > pick.made_on)
      and pool.terms.first_day <= pick.day <= pool.terms.last_day
  })
}

fn undos_reverse_a_fresh_move(before: State, after: State) -> Bool {
  after.picks.all_changes(before.picks, ((pool_id, _), _, new_pick) => {
    undo = new_pick else return true
    if not undo.is_undo { return true }
    earlier = before.picks_in(pool_id)
    earlier.find_last_where(it => it.player_id == undo.player_id) is some(latest)
      and not earlier[latest].is_undo
      and earlier[latest].at <= undo.at
      and undo.at - earlier[latest].at < 5m
      and earlier[..latest].last_where(it => it.player_id == undo.player_id)?.day == undo.day
  })
}

fn first_claims_are_on_time(before: State, after: State) -> Bool {
  after.picks.all_changes(before.picks, ((pool_id, _), _, new_pick) => {
    pick = new_pick else return true
    deadline = before.pools.get(pool_id)?.terms.last_day_to_join else return true
    pick.made_on <= deadline or before.picks_in(pool_id).any(it => it.player_id == pick.player_id)
  })
}

// Undos needn't be counted, since there's at most one for each move.
fn picks_are_bounded(before: State, after: State) -> Bool {
  after.picks.all_changes(before.picks, ((pool_id, _), _, new_pick) => {
    pick = new_pick else return true
    pick.is_undo
      or before.picks_in(pool_id).count(it => it.player_id == pick.player_id and not it.is_undo)
        <= 366
  })
}

fn picks_precede_the_target(before: State, after: State) -> Bool {
  after.picks.all_changes(before.picks, ((pool_id, _), _, _) => {
    before.pools.get(pool_id) is some(pool)
      and run.total(before.daily_counts(pool_id)) < pool.terms.target
  })
}

fn picks_have_no_gaps(before: State, after: State) -> Bool {
  after.picks.all_changes(before.picks, ((pool_id, number), _, new_pick) => {
    new_pick is not none and 0 <= number < after.picks.count_under(pool_id)
  })
}

// `seasons_only_grow` keeps this true when the terms change.
fn picks_are_in_season(before: State, after: State) -> Bool {
  after.picks.all_changes(before.picks, ((pool_id, _), _, new_pick) => {
    pick = new_pick else return true
    after.pools.get(pool_id) is some(pool)
      and pool.terms.first_day <= pick.day <= pool.terms.last_day
  })
}
