// These tests break each rule in `State.rules` on purpose. The mutations never do, so nothing else
// would notice if a rule were weakened or removed.
import ../share/terms { characters_in }
import ./helpers/samples { march, pick, steelhead, undo }

const technician = Role.technician.rank()

// A pool in which 400 fish were counted on March 1, and Ann has March 10.
fn sample() -> State {
  var db = State {}
  db.pools.insert("pool", Pool { terms: steelhead() })
  db.counts.insert(("pool", march(1)), Count { latest: entry(400) })
  db.picks.insert(("pool", 0), pick("ann", 10))
  db
}

fn entry(fish: Fish, technician_id: Str = "tess") -> Entry {
  Entry { fish, technician_id, at: Moment.epoch() }
}

// Returns whether the rules let `user_id` make this edit on March 5. Any change to the pool is
// recorded, so that it isn't refused just for the lack of that.
fn is_allowed(
  user_id: Str,
  role: Int = 0,
  before: State = sample(),
  make_edit: fn(edit State),
) -> Bool {
  is_allowed_as_is(user_id, role, before, db => {
    make_edit(edit db)
    if (before.pools.get("pool"), db.pools.get("pool")) is (some(from), some(to)) and from != to {
      revision = Revision { from, to, editor_id: user_id, at: march(5).start_of_day() }
      db.revisions.insert(("pool", 0), revision)
    }
  })
}

fn is_allowed_as_is(user_id: Str, role: Int, before: State, make_edit: fn(edit State)) -> Bool {
  var after = copy before, tx = saved_state.fake_tx(user_id, march(5).start_of_day(), role)
  make_edit(edit after)
  saved_state.run_rules(before, after, edit tx)
  tx.broken_rule is none
}

test "only a technician can set someone else's name" {
  expect is_allowed("ann", current => current.names.put("ann", "Ann"))
  expect not is_allowed("bo", current => current.names.put("ann", "Ann"))
  expect is_allowed("bo", Role.technician.rank(), current => current.names.put("ann", "Ann"))
}

test "only a technician sends or withdraws an invitation, and it's sent in their own name" {
  expect is_allowed("tess", technician, db => db.inviters.put("di", "tess"))
  expect not is_allowed("tess", technician, db => db.inviters.put("di", "tom"))
  expect not is_allowed("ann", db => db.inviters.put("di", "ann"))

  var before = sample()
  before.inviters.put("di", "tom")
  expect is_allowed("tess", technician, before, db => db.inviters.remove("di"))
  expect not is_allowed("ann", before: before, db => db.inviters.remove("di"))
}

test "a change raises its own user's count of saves, and nobody else's" {
  expect not is_allowed("ann", db => db.save_counts.put("bo", 1))
  var before = sample()
  before.save_counts.put("ann", 5)
  expect not is_allowed("ann", before: before, db => db.save_counts.put("ann", 4))
}

test "only a technician opens or edits a pool" {
  (id, pool) = (each("pool", "new"), Pool { terms: Terms { ..steelhead(), species: "Coho" } })
  expect is_allowed("tess", technician, db => db.pools.put(id, pool))
  expect not is_allowed("ann", db => db.pools.put(id, pool))
}

fn set_terms(edit db: State, terms: Terms) { db.pools.put("pool", Pool { terms }) }

test "a season lasts from 1 to 366 days, in a time zone that exists" {
  (terms, is_fair) = each(
    (Terms { ..steelhead(), last_day: march(1) }, true),
    (Terms { ..steelhead(), last_day: Date { year: 2028, month: 2, day: 29 } }, true),
    (Terms { ..steelhead(), last_day: Date { year: 2028, month: 3, day: 1 } }, false),
    (Terms { ..steelhead(), first_day: march(2), last_day: march(1) }, false),
    (Terms { ..steelhead(), zone: "Alaska" }, false),
  )
  expect is_allowed("tess", technician, db => db.pools.put("new", Pool { terms })) == is_fair
}

test "a pool is never removed, and its first claim fixes its stakes" {
  terms = each(
    Terms { ..steelhead(), target: 500 },
    Terms { ..steelhead(), prize: 5 },
    Terms { ..steelhead(), zone: "Asia/Tokyo" },
  )
  expect not is_allowed("tess", technician, db => set_terms(edit db, terms))
  expect not is_allowed("tess", technician, db => db.pools.remove("pool"))

  var unplayed = sample()
  unplayed.picks.remove(("pool", 0))
  expect is_allowed("tess", technician, unplayed, db => set_terms(edit db, terms))
}

test "a season that has a guess or a count can only grow" {
  terms =
    each(Terms { ..steelhead(), first_day: march(2) }, Terms { ..steelhead(), last_day: march(30) })
  expect not is_allowed("tess", technician, db => set_terms(edit db, terms))

  (has_guess, has_count) = (each(true, false), each(true, false))
  var before = sample()
  if not has_guess { before.picks.remove(("pool", 0)) }
  if not has_count { before.counts.remove(("pool", march(1))) }
  expect is_allowed("tess", technician, before, db => set_terms(edit db, terms))
    == not (has_guess or has_count)
}

test "after the first claim, no edit changes whether a day that has begun was in time to join" {
  deadlines: List<Date?> = [none, march(3), march(4), march(5), march(6)]
  (was, wanted) = (deadlines[each(0..5)], deadlines[each(0..5)])
  has_guess = each(true, false)
  var before = sample()
  set_terms(edit before, Terms { ..steelhead(), last_day_to_join: was })
  if not has_guess { before.picks.remove(("pool", 0)) }

  is_past_the_same =
    march(1).through(march(5)).all(day => (day <= (was else day)) == (day <= (wanted else day)))
  terms = Terms { ..steelhead(), last_day_to_join: wanted }
  expect is_allowed("tess", technician, before, db => set_terms(edit db, terms))
    == (is_past_the_same or not has_guess)
}

fn call_off(edit db: State) {
  db.pools.put("pool", Pool { terms: steelhead(), is_called_off: true })
}

test "only an admin calls off a pool, and only before its target is reached" {
  expect is_allowed("admin", Role.admin.rank(), db => call_off(edit db))
  expect not is_allowed("tess", technician, db => call_off(edit db))

  var decided = sample()
  decided.counts.insert(("pool", march(2)), Count { latest: entry(600) })
  expect not is_allowed("admin", Role.admin.rank(), decided, db => call_off(edit db))
}

test "a calling off doesn't change the terms too" {
  renamed = Pool { terms: Terms { ..steelhead(), species: "Pink" }, is_called_off: true }
  expect not is_allowed("admin", Role.admin.rank(), db => db.pools.put("pool", renamed))
}

// Tess changes the species to Pink.
fn relabeling() -> Revision {
  Revision {
    from: Pool { terms: steelhead() },
    to: Pool { terms: Terms { ..steelhead(), species: "Pink" } },
    editor_id: "tess",
    at: march(5).start_of_day(),
  }
}

test "every change to a pool is recorded, with who made it and when" {
  truth = relabeling()
  recorded: Revision? = each(
    truth,
    none,
    Revision { ..truth, editor_id: "tom" },
    Revision { ..truth, at: Moment.epoch() },
    Revision { ..truth, from: truth.to },
    Revision { ..truth, to: truth.from },
  )
  is_saved = is_allowed_as_is("tess", technician, sample(), db => {
    db.pools.put("pool", truth.to)
    if recorded is some(revision) { db.revisions.insert(("pool", 0), revision) }
  })

  expect is_saved == (recorded == truth)
  expect not is_allowed_as_is("admin", Role.admin.rank(), sample(), db => call_off(edit db))
}

test "a revision is never changed, removed or made up" {
  var before = sample()
  before.pools.put("pool", relabeling().to)
  before.revisions.insert(("pool", 0), relabeling())
  forged = Revision { ..relabeling(), editor_id: "tom" }
  expect not is_allowed("tess", technician, before, db => db.revisions.remove(("pool", 0)))
  key = each(("pool", 0), ("pool", 1), ("other", 0))
  expect not is_allowed("tess", technician, before, db => db.revisions.put(key, forged))

  // Nor can a false one come with a true one.
  expect not is_allowed("tess", technician, db => {
    db.pools.put("pool", relabeling().to)
    db.revisions.insert(("pool", 1), forged)
  })
}

test "nothing changes in a pool that has been called off" {
  var off = sample()
  call_off(edit off)
  expect not is_allowed("tess", technician, off, db => set_terms(edit db, steelhead()))
  expect not is_allowed("tess", technician, off, db => force_pick(edit db, "tess", 11))
  expect not is_allowed("tess", technician, off, db => db.counts.put(("pool", march(2)), Count {
    latest: entry(7),
  }))
}

test "only a technician enters a count, in their own name" {
  key = ("pool", march(2))
  count = Count { latest: entry(7) }
  expect is_allowed("tess", technician, db => db.counts.put(key, count))
  expect not is_allowed("tess", db => db.counts.put(key, count))
  expect not is_allowed("tom", technician, db => db.counts.put(key, count))
}

test "a count is for a day of the season that has begun" {
  count = Count { latest: entry(7) }
  expect is_allowed("tess", technician, db => db.counts.put(("pool", march(5)), count))
  day = each(march(6), Date { year: 2027, month: 2, day: 28 })
  expect not is_allowed("tess", technician, db => db.counts.put(("pool", day), count))
  expect not is_allowed("tess", technician, db => db.counts.put(("other", march(5)), count))
}

test "a correction keeps the figure that it replaces" {
  key = ("pool", march(1))
  corrected = Count { latest: entry(40), replaced: [entry(400)] }
  expect is_allowed("tess", technician, db => db.counts.put(key, corrected))
  expect not is_allowed("tess", technician, db => db.counts.put(key, Count { latest: entry(40) }))
  expect not is_allowed("tess", technician, db => db.counts.remove(key))

  // A new count can't come with corrections that nobody made.
  expect not is_allowed("tess", technician, db => db.counts.put(("pool", march(2)), corrected))
}

// Adds a pick that's made on March 5, with none of the mutation's checks.
fn force_pick(edit db: State, player_id: Str, day: Int) {
  db.picks.insert(("pool", db.picks.count_under("pool")), pick(player_id, day, made_on: 5))
}

test "picks are added one at a time, and never changed" {
  expect is_allowed("ann", db => force_pick(edit db, "ann", 11))
  expect not is_allowed(
    "ann",
    db => db.picks.put(("pool", each(0, 2)), pick("ann", 11, made_on: 5)),
  )
  expect not is_allowed("ann", db => db.picks.remove(("pool", 0)))
}

test "nobody claims or moves for someone else" {
  expect not is_allowed("admin", Role.admin.rank(), db => force_pick(edit db, "ann", 11))
}

test "a day has only one owner" {
  expect not is_allowed("bo", db => force_pick(edit db, "bo", 10))
}

test "a pick is for a day of the season that's still to come" {
  expect is_allowed("bo", db => force_pick(edit db, "bo", each(6, 31)))
  expect not is_allowed("bo", db => force_pick(edit db, "bo", 5))
  backdated = Pick { ..pick("bo", 6, made_on: 5), made_on: march(4) }
  expect not is_allowed("bo", db => db.picks.put(("pool", 1), backdated))

  in_april = Pick { ..pick("bo", 6, made_on: 5), day: Date { year: 2027, month: 4, day: 1 } }
  expect not is_allowed("bo", db => db.picks.put(("pool", 1), in_april))
}

test "nobody makes a first claim after the last day to join" {
  last_day = each(4, 5)
  var before = sample()
  set_terms(edit before, Terms { ..steelhead(), last_day_to_join: march(last_day) })

  // A day in another pool doesn't count as having joined this one.
  before.picks.insert(("other", 0), pick("bo", 10))
  expect is_allowed("bo", before: before, db => force_pick(edit db, "bo", 11)) == (last_day == 5)
  expect is_allowed("ann", before: before, db => force_pick(edit db, "ann", 11))
}

test "nobody makes more than a claim and 366 moves in a pool" {
  moves = each(365, 366)
  var before = sample()
  for made in 0..moves { force_pick(edit before, "ann", 11 - made % 2) }
  expect is_allowed("ann", before: before, db => force_pick(edit db, "ann", 12)) == (moves == 365)
  expect is_allowed("bo", before: before, db => force_pick(edit db, "bo", 12))
}

test "a pick has the time at which it was made" {
  postdated = Pick { ..pick("ann", 11, made_on: 5), at: march(5).start_of_day() + 1s }
  expect not is_allowed("ann", db => db.picks.put(("pool", 1), postdated))
}

// Adds an undo that's made on March 5, with none of the mutation's checks.
fn force_undo(edit db: State, player_id: Str, day: Int) {
  db.picks.insert(("pool", db.picks.count_under("pool")), undo(player_id, day, made_on: 5))
}

// Ann had March 10, and has just moved to March 11 and then to March 12.
fn after_two_moves() -> State {
  var db = sample()
  for day in [11, 12] { force_pick(edit db, "ann", day) }
  db
}

test "an undo goes back to the day that the player's latest move left, and only once" {
  var before = after_two_moves()
  day = each(10, 11, 12, 13)
  expect is_allowed("ann", before: before, db => force_undo(edit db, "ann", day)) == (day == 11)
  force_undo(edit before, "ann", 11)
  expect not is_allowed("ann", before: before, db => force_undo(edit db, "ann", day))
}

test "only a move can be undone, and only by the player who made it" {
  var before = after_two_moves()
  expect not is_allowed("admin", Role.admin.rank(), before, db => force_undo(edit db, "ann", 11))
  expect not is_allowed("bo", before: before, db => force_undo(edit db, "bo", 11))
  force_pick(edit before, "bo", 20)
  expect not is_allowed("bo", before: before, db => force_undo(edit db, "bo", 11))
  expect is_allowed("ann", before: before, db => force_undo(edit db, "ann", 11))
}

test "an undo comes within five minutes of its move, even if its day has passed" {
  (age, is_in_time) = each((-1us, false), (0s, true), (5m - 1us, true), (5m, false))
  var before = sample()
  before.picks.put(("pool", 0), pick("ann", 2))
  before.picks.put(("pool", 1), Pick { ..pick("ann", 11), at: march(5).start_of_day() - age })
  expect is_allowed("ann", before: before, db => force_undo(edit db, "ann", 2)) == is_in_time
}

test "an undo needs a free day, in a pool that's still open" {
  var before = after_two_moves()
  match each("taken", "decided", "called off") {
    "taken" => force_pick(edit before, "bo", 11)
    "decided" => before.counts.insert(("pool", march(2)), Count { latest: entry(600) })
    else => call_off(edit before)
  }

  expect not is_allowed("ann", before: before, db => force_undo(edit db, "ann", 11))
}

test "an undone move is one of a player's 366, and its undo isn't" {
  var before = sample()
  for _ in 0..365 {
    force_pick(edit before, "ann", 11)
    force_undo(edit before, "ann", 10)
  }

  expect is_allowed("ann", before: before, db => force_pick(edit db, "ann", 11))
  force_pick(edit before, "ann", 11)
  expect is_allowed("ann", before: before, db => force_undo(edit db, "ann", 10))
  force_undo(edit before, "ann", 10)
  expect not is_allowed("ann", before: before, db => force_pick(edit db, "ann", 11))
}

test "it's the station's date that says whether a day has begun" {
  // It's still March 4 in Honolulu.
  var before = sample()
  set_terms(edit before, Terms { ..steelhead(), zone: "Pacific/Honolulu" })
  expect is_allowed("bo", before: before, db => db.picks.put(("pool", 1), Pick {
    ..pick("bo", 5, made_on: 5),
    made_on: march(4),
  }))

  expect not is_allowed("bo", before: before, db => force_pick(edit db, "bo", 6))

  (day, count) = (each(4, 5), Count { latest: entry(7) })
  expect is_allowed("tess", technician, before, db => db.counts.put(("pool", march(day)), count))
    == (day == 4)
}

test "nobody claims or moves once the target is reached" {
  fish = each(599, 600)
  var before = sample()
  before.counts.insert(("pool", march(2)), Count { latest: entry(fish) })
  expect is_allowed("ann", before: before, db => force_pick(edit db, "ann", 11)) == (fish == 599)
}

test "every pick is in its pool's season, even if one change makes the pick and cuts the season" {
  var unplayed = State {}
  set_terms(edit unplayed, steelhead())
  day = each(20, 21)
  is_saved = is_allowed("tess", technician, unplayed, db => {
    force_pick(edit db, "tess", day)
    set_terms(edit db, Terms { ..steelhead(), last_day: march(20) })
  })

  expect is_saved == (day == 20)
}

test "a pool's picks are numbered from 0, even in rows that another release saved" {
  number = each(-1, 1, 2)
  before = State {}
  var stored = copy before
  set_terms(edit stored, steelhead())
  stored.picks.insert(("pool", 0), pick("ann", 10))
  stored.picks.insert(("pool", number), pick("bo", 11))
  expect picks_have_no_gaps(before, stored) == (number == 1)
}

test "names are the same if they differ only in case, spacing or invisible characters" {
  respelled =
    each("ann lee", "ANNLEE", " A n n  L e e ", "Ann\u{a0}Lee", "Ann\tLee", "An\u{200b}n Lee")
  expect name_key(respelled) == name_key("Ann Lee")
  expect name_key("Åse") == name_key("a\u{30a}SE") and name_key("Åse") != name_key("Ase")
  expect name_key("Ann") != name_key("Anne") and name_key("Admin") != name_key("Admin 2")
}

// As README.md lists them.
fn invisible_characters() -> List<Char> {
  kinds = ["White_Space", "Default_Ignorable_Code_Point", "Control", "Format"]
  kinds.flat_map(kind => characters_in(kind)) + ['\u{fffc}', '\u{2800}']
}

test "no invisible character makes a new name, wherever it's put, or is a name by itself" {
  var before = sample()
  before.names.put("ann", "Åse")
  for hidden in invisible_characters() {
    for name in ["{hidden}Åse", "A{hidden}\u{30a}se", "Åse{hidden}{hidden}", "\u{ad}{hidden}"] {
      expect not is_allowed("bo", before: before, db => db.names.put("bo", name))
    }
  }
}

test "a name that was saved with a hidden character still fits, and its owner can play on" {
  saved = [("ann", "Ann"), ("bo", "Ann\u{fffc}"), ("cy", "\u{2800}")]
  var before = sample()
  for (id, name) in saved {
    before.names.put(id, UserName.of(name) else panic("it has to open"))
  }

  for (id, _) in saved {
    expect is_allowed(id, before: before, db => force_pick(edit db, id, 11))
    expect is_allowed(id, before: before, db => db.names.put(id, "Robin"))
  }
}

test "any other character does make a new name" (other: Char) {
  expect (name_key("Ann{other}") == name_key("Ann")) == invisible_characters().has(other)
}

test "nobody takes a name that someone else has, but those who share one can keep it" {
  var before = sample()
  for (id, name) in [("ann", "Ann"), ("annie", "ann"), ("bo", "Bo")] { before.names.put(id, name) }
  (id, name, is_fair) = each(
    ("bo", "A NN", false),
    ("new", "bo", false),
    ("ann", "Bo", false),
    ("bo", "BO", true),
    ("annie", "ANN", true),
    ("new", "Cy", true),
  )
  expect is_allowed("tess", technician, before, db => db.names.put(id, name)) == is_fair
  expect not is_allowed("tess", technician, before, db => {
    db.names.put("ann", "Robin")
    db.names.put("bo", "robin")
  })
}
