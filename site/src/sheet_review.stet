// What the server made of a sheet: its mistakes, or what saving it would do.
import locale
import extra/data_table
import ../../src/preview { Difference, Outcome, PoolPreview, Preview }
import ../../src/sheet { Mistake }
import ./wording

pub view Mistakes(mistakes: List<Mistake>, count: Int) {
  <section>
    <h2>"Mistakes"</h2>
    <p class="alert danger" role="alert">
      "Nothing can be saved from this sheet, since it has {count.with_noun("mistake", "mistakes")}."
      if count > mistakes.size { " These are the first {mistakes.size}." }
    </p>
    <ul class="mistakes">
      for i, mistake in mistakes key i {
        column = mistake.column.map(name => ", {name}") else ""
        <li><strong>"Line {mistake.line}{column}:"</strong>" {mistake.reason}"</li>
      }
    </ul>
  </section>
}

pub fn counts_to_save(preview: Preview) -> Int {
  preview.pools.sum(pool => pool.new_days + pool.differences.count(it => it.is_replaced))
}

pub view SheetPreview(preview: Preview, is_saving: Bool, on.save) {
  live count = counts_to_save(preview)

  <section class="stack">
    <h2>"What would change"</h2>
    <div class="left-out" role="status">
      if not preview.ignored_columns.is_empty() {
        <p>"Ignored columns: {preview.ignored_columns.join(", ")}"</p>
      }
      <p>
        if preview.skipped_count == 0 {
          "No figures are skipped."
        } else {
          "{preview.skipped_count.with_noun("figure that no pool takes is", "figures that no pool takes are")} skipped."
        }
      </p>
    </div>
    for pool in preview.pools { <PoolChanges pool={pool}/> }
    if @count == 0 {
      <p class="alert">"Nothing would change, so there's nothing to save."</p>
    } else {
      <div class="row">
        <button class="primary" disabled={is_saving} on.click={on.save()}>
          "Save {@count.with_noun("count", "counts")}"
        </button>
      </div>
    }
  </section>
}

view PoolChanges(pool: PoolPreview) {
  <article class="card stack">
    <hgroup>
      <h3>{pool.title}</h3>
      <p>"Target: {pool.target.with_commas()} fish"</p>
    </hgroup>
    <p>
      "{pool.new_days.with_noun("day is", "days are")} new, and {pool.same_days.with_noun("is", "are")} the same. The total will be "
      <strong>{pool.total.with_commas()}</strong>"."
    </p>
    if not pool.differences.is_empty() { <Differences days={pool.differences}/> }
    <p><span class="muted">"Before: "</span>{describe(pool.before)}</p>
    <p class.changed={pool.after != pool.before}>
      <span class="muted">"After: "</span>{describe(pool.after)}
    </p>
  </article>
}

fn describe(outcome: Outcome) -> Text {
  day = outcome.target_day
    else return if outcome.phase is :open {
      "Open, with no winner."
    } else {
      "Fell short, with no winner."
    }

  win = outcome.winner.map(it => "{it.name} wins {wording.points(it.points)}") else "Nobody wins"
  picks = wording.picks(outcome.picks_set_aside, outcome.undos_set_aside)
  are = if outcome.picks_set_aside == 1 { "is" } else { "are" }
  "Target reached on {wording.day(day)}. {win}. {picks} {are} set aside."
}

view Differences(days: List<Difference>) {
  live columns = [
    data_table.column("day", "Day that differs"),
    data_table.column("saved", "Saved count"),
    data_table.column("figure", "In the sheet"),
    data_table.column("is_replaced", "On saving"),
  ]
  live table = data_table.table(days, it => "{it.day}", @columns)

  <data_table.Table table={@table} label="Days that differ">
    view cell(difference, field) {
      match field {
        "day" => "{locale.date(difference.day)}"
        "saved" => "{difference.saved.with_commas()}"
        "figure" => "{difference.figure.with_commas()}"
        else => if difference.is_replaced {
          <span class="badge warning">"Will be replaced"</span>
        } else {
          <span class="badge">"Stays as it is"</span>
        }
      }
    }
  </data_table.Table>
  if @table.page_count > 1 { <data_table.Footer table={@table}/> }
}
