// Importing a sheet's counts. A preview is the import itself, made on a copy of the data.
import calls { Seen }
import time { Date }
import tzdata
import server/backend { Now, Staff, Tx }
import ../share/run { DailyCount, Fish }
import ../share/sheet_text { SheetText }
import ../share/terms { species_key }
import ./access
import ./preview { PoolPreview, Preview, is_listed_or_unchanged, preview_of }
import ./sheet { Mistake, Sheet, read_sheet }
import ./state { Count, Entry, Pool, State }

// A sheet that's refused lists its first mistakes, and says how many it has in all.
pub type Review = ready(Preview) | refused(mistakes: List<Mistake>, count: Int)

export query review(
  staff: Staff,
  db: State,
  now: Now,
  text: SheetText,
  should_replace: Bool,
) -> Review {
  sheet = sheet_in(text, db, staff, now)
  if sheet.mistake_count > 0 { return :refused(sheet.mistakes, sheet.mistake_count) }

  request = Request { should_replace, technician_id: staff.id, at: now }
  var trial = copy db

  // allow(lost-edit): a preview saves nothing
  :ready(carry_out(edit trial, staff, sheet, request))
}

const out_of_date = "Nothing was saved, since the preview has changed. Check it again."

// `seen` is the preview that the technician agreed to. This is one change to the store, so all of
// its counts are saved together, and none are if it fails.
export mutation save(
  staff: Staff,
  edit db: State,
  edit tx: Tx,
  text: SheetText,
  should_replace: Bool,
  seen: Seen<Preview>,
) {
  spec asked = Request { should_replace, technician_id: (old tx).user_id, at: (old tx).now }
  spec as_read = sheet_in(text, old db, staff, (old tx).now)

  // A sheet is saved whole, and only if it has no mistakes.
  claim if succeeds {
    as_read.mistake_count == 0 and is_imported(old db, db, as_read, asked)
  }

  claim if succeeds { takes_only_begun_days(old db, as_read, asked.at) }

  // What the technician agreed to is what happened.
  claim if succeeds { seen.value.is_true_of(old db, db) }

  // No count is erased, and none is touched unless the technician asked.
  claim every key: (Text, Date) {
    if (old db).counts.row(key) is some(was) {
      db.counts.row(key) is some(count)
        and (count == was or (should_replace and count.replaced == was.replaced + [was.latest]))
    }
  }

  sheet = sheet_in(text, db, staff, tx.now)
  if sheet.mistake_count > 0 {
    // It had none when it was previewed. This is `check_unchanged`'s code, at which the page asks
    // for a new preview.
    fail calls.invalid(out_of_date).with_code("changed_elsewhere")
  }

  request = Request { should_replace, technician_id: tx.user_id, at: tx.now }
  seen.check_unchanged(carry_out(edit db, staff, sheet, request), message: out_of_date)
}

fn sheet_in(text: Str, db: State, staff: Staff, now: Moment) -> Sheet {
  read_sheet(text, access.pools_for_sheet(db, staff).map(((_, pool)) => pool), now)
}

data Request { should_replace: Bool, technician_id: Text, at: Moment }

fn carry_out(edit db: State, staff: Staff, sheet: Sheet, request: Request) -> Preview {
  claim is_imported(old db, db, sheet, request)
  claim result.is_true_of(old db, db)
  claim takes_only_begun_days(old db, sheet, request.at)

  (before, pools) = (copy db, access.pools_for_sheet(db, staff))
  figures = figures_by_pool(db, staff, sheet, request.at)
  save_figures(edit db, figures, request)

  var previews = List<PoolPreview>()
  for done, (id, pool) in pools {
    invariant every shown in previews { shown.is_true_of(before, db) }
    invariant every earlier in pools[..done] {
      is_listed_or_unchanged(previews, earlier.0, before, db)
    }

    if preview_of(before, db, id, pool, figures, request.at) is some(shown) { previews.push(shown) }
  }

  Preview {
    ignored_columns: sheet.ignored_columns,
    skipped_count: sheet.skipped_count,
    pools: previews,
  }
}

// Returns the figures that the pools take, by pool and day.
fn figures_by_pool(db: State, staff: Staff, sheet: Sheet, now: Moment) -> Map<(Text, Date), Fish> {
  claim every id: Text {
    every day: Date { result.get((id, day)) == figure_for(db, sheet, id, day) }
  }

  claim takes_only_begun_days(db, sheet, now)

  var taken = Map<(Text, Date), Fish>()
  pools = access.pools_for_sheet(db, staff)
  for done, (id, pool) in pools {
    invariant every key, fish in taken {
      figure_for(db, sheet, key.0, key.1) == fish and has_begun(db.pools.row(key.0), key.1, now)
    }

    invariant every earlier in pools[..done] {
      every day: Date {
        figure_in(earlier.1, sheet, day) is none or taken.has((earlier.0, day))
      }
    }

    spec so_far = taken
    figures = figures_in(pool, sheet, now)
    for at, figure in figures {
      invariant every key, fish in taken {
        figure_for(db, sheet, key.0, key.1) == fish and has_begun(db.pools.row(key.0), key.1, now)
      }

      invariant every key, _ in so_far { taken.has(key) }
      invariant every earlier in figures[..at] { taken.has((id, earlier.day)) }

      taken[(id, figure.day)] = figure.fish
    }
  }

  taken
}

// Returns the figures that one pool takes.
fn figures_in(pool: Pool, sheet: Sheet, now: Moment) -> List<DailyCount> {
  claim every it in result {
    figure_in(pool, sheet, it.day) == it.fish and has_begun(pool, it.day, now)
  }

  claim every day: Date {
    figure_in(pool, sheet, day) is none or any it in result { it.day == day }
  }

  if pool.is_called_off { return [] }
  (species, today) = (species_key(pool.terms.species), pool.today(now))
  figures = pool.terms.first_day.through(pool.terms.last_day)
    .filter_map(day => DailyCount { day, fish: try sheet.figures.get((species, day)) })
  if figures.any(it => it.day > today) {
    panic("a figure for a day that hasn't begun is a mistake")
  }

  figures
}

fn save_figures(edit db: State, figures: Map<(Text, Date), Fish>, request: Request) {
  claim identical(db, State { ..old db, counts: db.counts })
  claim every key: (Text, Date) {
    is_updated((old db).counts.row(key), db.counts.row(key), figures.get(key), request)
  }

  for key, fish in figures {
    latest = Entry {
      fish,
      technician_id: request.technician_id,
      at: request.at,
      is_from_sheet: true,
    }

    match db.counts.get(key) {
      none => db.counts.put(key, Count { latest })
      some(saved) => if request.should_replace and fish != saved.latest.fish {
        db.counts.put(key, saved.corrected_to(latest))
      }
    }
  }
}

// ## What an import has to do

// Each day of each pool is updated by its figure, and nothing else changes.
spec fn is_imported(before: State, after: State, sheet: Sheet, request: Request) -> Bool {
  identical(after, State { ..before, counts: after.counts }) and every id: Text {
    every day: Date {
      is_updated(
        before.counts.row((id, day)),
        after.counts.row((id, day)),
        figure_for(before, sheet, id, day),
        request,
      )
    }
  }
}

spec fn figure_for(db: State, sheet: Sheet, pool_id: Str, day: Date) -> Fish? {
  figure_in(try db.pools.row(pool_id), sheet, day)
}

spec fn figure_in(pool: Pool, sheet: Sheet, day: Date) -> Fish? {
  if pool.is_called_off or day < pool.terms.first_day or day > pool.terms.last_day { return none }
  sheet.figures.get((species_key(pool.terms.species), day))
}

spec fn takes_only_begun_days(db: State, sheet: Sheet, now: Moment) -> Bool {
  every id: Text {
    every day: Date {
      figure_for(db, sheet, id, day) is none or has_begun(db.pools.row(id), day, now)
    }
  }
}

spec fn has_begun(pool: Pool?, day: Date, now: Moment) -> Bool {
  pool is some(it) and tzdata.load(it.terms.zone) is some(zone) and day <= zone.to_local(now).date
}

spec fn is_updated(before: Count?, after: Count?, figure: Fish?, request: Request) -> Bool {
  fish = figure else return after == before
  if before is some(was) and (was.latest.fish == fish or not request.should_replace) {
    return after == before
  }

  after is some(count)
    and count.latest
      == Entry { fish, technician_id: request.technician_id, at: request.at, is_from_sheet: true }
    and if before is some(was) {
      count.replaced == was.replaced + [was.latest]
    } else {
      count.replaced.size == 0
    }
}
