// The dialogs in which a technician enters a count, or corrects one.
import calls { Edit }
import editing { Draft }
import form_state
import time { Date }
import widgets/dialog
import widgets/toasts
import ../../share/run
import ../../share/run { DailyCount, Fish }
import ../../src/counts
import ../../src/reports
import ../../src/reports { PoolReport }
import ./layout { Field }
import ./saving
import ./wording

// This is the day after the latest count, or else the latest day that was missed.
pub fn next_to_count(pool: PoolReport) -> Date? {
  days = run.uncounted_days(pool.counts, pool.terms, pool.today)
  days.first_where(day => pool.counts.all(it => it.day < day)) else days.last()
}

fn has_count(pool_id: Text, count: DailyCount) -> Bool {
  (await Server.reports.pool(pool_id)).counts.has(count)
}

pub view EnterCount(pool: PoolReport, day: Date, on.close) {
  var draft = Draft<DailyCount>.blank().preset((edit count) => count.day.set(day))

  fn save(count: DailyCount) {
    await saving.carry_out(
      () => await Server.counts.enter(pool.id, count.day, count.fish),
      stands: _ => await has_count(pool.id, count),
    )
    toasts.show(
      "Saved {count.fish.with_commas()} fish for {wording.day(count.day)}.",
      kind: :success,
    )
  }

  <dialog.Dialog aria-label="New count" on.close={on.close()}>
    <form
      edits={edit @draft}
      key={pool.id}
      on.submit={
        await save(form)
        await on.close()
      }
    >
      <h2>"New count"</h2>
      <Field label="Day" type="date" value={edit @draft.day} required/>
      <Field label="Fish that day" inputmode="numeric" value={edit @draft.fish} required autofocus/>
      if @draft.value() is some(count)
          and run.uncounted_days(pool.counts, pool.terms, pool.today).has(count.day) {
        <Consequence pool={pool} count={count}/>
      }
      <Buttons on.close={on.close()}/>
    </form>
  </dialog.Dialog>
}

pub view CorrectCount(pool: PoolReport, saved: DailyCount, on.close) {
  var draft = Draft.of(saved.fish)

  fn save(change: Edit<Fish>) {
    count = DailyCount { day: saved.day, fish: form_state.typed(change) }
    await saving.carry_out(
      () => await Server.counts.correct(pool.id, count.day, change),
      stands: _ => await has_count(pool.id, count),
    )
  }

  <dialog.Dialog aria-label="Correction" on.close={on.close()}>
    <form
      edits={edit @draft}
      key={"{saved.day}"}
      on.submit={
        await save(form)
        await on.close()
      }
    >
      <h2>"Correct the count for {wording.day(saved.day)}"</h2>
      <Field
        label="Fish that day"
        inputmode="numeric"
        value={edit @draft}
        required
        autofocus
        hint="Everyone can see the old figure in the history."
      />
      if @draft.value() is some(fish) {
        <Consequence pool={pool} count={DailyCount { day: saved.day, fish }}/>
      }
      <Buttons on.close={on.close()}/>
    </form>
  </dialog.Dialog>
}

view Buttons(on.close) {
  <footer>
    <button type="button" on.click={on.close()}>"Cancel"</button>
    <button class="primary">"Save the count"</button>
  </footer>
}

// One extra digit can end a pool, so this says what a figure would do before it's saved.
view Consequence(pool: PoolReport, count: DailyCount) {
  live new_counts = run.with_count(pool.counts, count)
  live target_day = run.target_day(@new_counts, pool.terms.target)

  <div class="stack" role="status">
    <p>"That makes {run.total(@new_counts).with_commas()} in all."</p>
    if @target_day != pool.target_day {
      <p class="alert warning">{warning(pool.target_day, @target_day)}</p>
    }
  </div>
}

fn warning(old_target_day: Date?, new_target_day: Date?) -> Text {
  match (old_target_day, new_target_day) {
    (none, some(day)) => "This reaches the target on {wording.day(day)}, and decides the pool."
    (some(_), some(day)) =>
      "This moves the target's day to {wording.day(day)}, which may change the winner."
    (_, none) => "This takes the total back under the target, and undoes the result."
  }
}
