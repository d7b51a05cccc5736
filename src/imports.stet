// Importing a sheet's counts. A preview is the import itself, made on a copy of the data.
import calls { Seen }
import time { Date }
import server/backend { Now, Staff, Tx }
import ../share/run { Fish }
import ../share/sheet_text { SheetText }
import ./access
import ./preview { Preview, preview_of }
import ./sheet { Mistake, Sheet, heading_key, read_sheet }
import ./state { Count, Entry, Pool, State }

// A sheet that's refused lists its first mistakes, and says how many it has in all.
pub type Review = ready(Preview) | refused(mistakes: List<Mistake>, count: Int)

export query review(
  staff: Staff,
  db: State,
  now: Now,
  text: SheetText,
  should_replace: Bool,
) -> Review {
  pools = access.pools_for_sheet(db, staff)
  sheet = read_sheet(text, pools.map(((_, pool)) => pool), now)
  if sheet.mistake_count > 0 { return :refused(sheet.mistakes, sheet.mistake_count) }

  var trial = copy db

  // allow(lost-edit): a preview saves nothing
  :ready(carry_out(edit trial, pools, sheet, Request {
    should_replace,
    technician_id: staff.id,
    at: now,
  }))
}

const out_of_date = "Nothing was saved, since the preview has changed. Check it again."

// `seen` is the preview that the technician agreed to. This is one change to the store, so all of
// its counts are saved together, and none are if it fails.
export mutation save(
  staff: Staff,
  edit db: State,
  edit tx: Tx,
  text: SheetText,
  should_replace: Bool,
  seen: Seen<Preview>,
) {
  pools = access.pools_for_sheet(db, staff)
  sheet = read_sheet(text, pools.map(((_, pool)) => pool), tx.now)
  if sheet.mistake_count > 0 {
    fail calls.invalid(out_of_date).with_code("changed_elsewhere")
  }

  request = Request { should_replace, technician_id: tx.user_id, at: tx.now }
  seen.check_unchanged(carry_out(edit db, pools, sheet, request), message: out_of_date)
}

data Request { should_replace: Bool, technician_id: Text, at: Moment }

fn carry_out(edit db: State, pools: [(Text, Pool)], sheet: Sheet, request: Request) -> Preview {
  before = copy db
  figures = figures_by_pool(pools, sheet)
  for key, fish in figures {
    if count_after(db.counts.get(key), fish, request) is some(count) { db.counts.put(key, count) }
  }

  Preview {
    ignored_columns: sheet.ignored_columns,
    skipped_count: sheet.skipped_count,
    pools: pools.filter_map(((id, pool)) => preview_of(before, db, id, pool, figures, request.at)),
  }
}

// Returns the figures that the pools take, by pool and day.
fn figures_by_pool(pools: [(Text, Pool)], sheet: Sheet) -> Map<(Text, Date), Fish> {
  var taken = Map<(Text, Date), Fish>()
  for (id, pool) in pools {
    if pool.is_called_off { continue }
    species = heading_key(pool.terms.species)
    for day in pool.terms.first_day.through(pool.terms.last_day) {
      if sheet.figures.get((species, day)) is some(fish) { taken[(id, day)] = fish }
    }
  }

  taken
}

// Returns none if the day stays as it is.
fn count_after(saved: Count?, fish: Fish, request: Request) -> Count? {
  latest = Entry { fish, technician_id: request.technician_id, at: request.at, is_from_sheet: true }
  count = saved else return Count { latest }
  if fish == count.latest.fish or not request.should_replace { return none }
  Count { latest, replaced: count.replaced + [count.latest] }
}
