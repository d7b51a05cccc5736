// The figures above the chart.
import ../../share/run
import ../../src/reports { EarlierRun, PoolReport }
import ./pace
import ./wording

pub view RunStats(pool: PoolReport, earlier: EarlierRun?) {
  live total = run.total(pool.counts)
  live progress = if pool.target_day is some(day) {
    "Target reached on {wording.day(day)}"
  } else {
    "{(pool.terms.target - @total).with_commas()} to go"
  }

  <dl class="stats">
    <Stat label="Fish so far" figure={@total.with_commas()} note={@progress}/>
    if pool.counts.last() is some(latest) {
      <Stat
        label="Latest count"
        figure={latest.fish.with_commas()}
        note="On {wording.day(latest.day)}"
      />
    } else {
      <Stat
        label="Counting starts"
        figure={wording.day(pool.terms.first_day)}
        note="No counts yet"
      />
    }
    if pool.phase is :open and pace.recent(pool.counts) is some(recent) {
      <Stat
        label="Target, at this pace"
        figure={forecast_text(pool)}
        note="{recent.fish.with_commas()} fish in {recent.days.with_noun("day", "days")}"
      />
    }
    if earlier is some(then) {
      <Stat
        label="Target, in {then.season}"
        figure={then.target_day.map(wording.day) else "Not reached"}
        note="{run.total(then.counts).with_commas()} fish that season"
      />
    }
  </dl>
}

fn forecast_text(pool: PoolReport) -> Text {
  day = pace.forecast(pool.counts, pool.terms.target) else return "Not in sight"
  if pool.terms.covers(day) { wording.day(day) } else { "After {wording.day(pool.terms.last_day)}" }
}

view Stat(label: Str, figure: Str, note: Str) {
  <div><dt>{label}</dt><dd>{figure}</dd><dd>{note}</dd></div>
}
