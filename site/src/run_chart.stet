// The running total, above the stretch of days on which each player would be nearest. The two share
// one axis, so the winner is whoever lies under the point where the total meets the target.
import time { Date }
import ../../share/run
import ../../src/reports { EarlierRun, Player, PoolReport }
import ./pace
import ./plot { Plot }
import ./wording

pub view RunChart(pool: PoolReport, earlier: EarlierRun?) {
  live plot = Plot(pool.terms, run.total(pool.counts))
  var pointed: Date? = none

  <figure class="card">
    <figcaption>
      <h2>"The run"</h2>
      if @pointed is some(day) {
        <p class="readout">{readout(pool, day)}</p>
      } else {
        <Legend
          has_forecast={forecast_line(pool, @plot) is not none}
          earlier_season={earlier?.season}
        />
      }
    </figcaption>
    <div class="frame" dir="ltr" on.mouseleave={@pointed = none}>
      <Totals pool={pool} earlier={earlier} plot={@plot}/>
      <div class="dates" aria-hidden="true">
        for day in @plot.labeled_days() key "{day}" {
          <span style.left="{@plot.middle(day)}%">{wording.day(day)}</span>
        }
      </div>
      <ol aria-label="Who would be nearest">
        for player in pool.players { <Lane pool={pool} player={player} plot={@plot}/> }
      </ol>
      if pool.players.is_empty() {
        <p class="muted no-lanes">"Each player's stretch of winning days will appear here."</p>
      }
      <div class="day-columns" aria-hidden="true">
        for day in @plot.days() key "{day}" {
          <div class.pointed={day == @pointed} on.pointerenter={@pointed = day}></div>
        }
      </div>
      if pool.target_day is some(day) {
        <Marker class="reached" left={@plot.middle(day)} label={wording.day(day)}/>
      } else if pool.terms.covers(pool.today) {
        <Marker left={@plot.middle(pool.today)} label="Today"/>
      }
    </div>
  </figure>
}

fn readout(pool: PoolReport, day: Date) -> Text {
  var parts: List<Text> = [wording.day(day)]
  if run.running_totals(pool.counts).first_where(it => it.day == day) is some(counted) {
    parts.push("{counted.fish.with_commas()} fish, {counted.total.with_commas()} in all")
  }

  if pool.players.first_where(it => it.stretch.first <= day <= it.stretch.last) is some(player) {
    parts.push("{player.name} is nearest")
  }

  parts.join(" · ")
}

view Legend(has_forecast: Bool, earlier_season: Int?) {
  <p class="legend">
    <span class="key-total">"Running total"</span>
    <span class="key-daily">"Daily count"</span>
    if has_forecast { <span class="key-forecast">"At this pace"</span> }
    if earlier_season is some(season) { <span class="key-earlier">"{season}"</span> }
    <span class="key-stretch">"Days when nearest"</span>
  </p>
}

view Marker(left: F64, label: Str, ...div) {
  <div class="marker" style.left="{left.round_to(2)}%" ...><span>{label}</span></div>
}

// The SVG is stretched to fit its box, so the words are HTML, which keeps its size on a phone.
view Totals(pool: PoolReport, earlier: EarlierRun?, plot: Plot) {
  live totals = run.running_totals(pool.counts)

  <div class="totals">
    for fish in plot.gridlines() {
      <div class="gridline" style.bottom="{plot.height(fish)}%" aria-hidden="true">
        <span>{fish.with_commas()}</span>
      </div>
    }
    if pool.me?.stretch is some(mine) {
      <div
        class="my-days"
        style.left="{plot.left(mine.first)}%"
        style.width="{plot.width(mine.first, mine.last)}%"
      ></div>
    }
    <svg
      viewBox="0 0 100 100"
      preserveAspectRatio="none"
      role="img"
      aria-label="The running total, by day"
    >
      <polygon class="water" points={plot.area(@totals)}/>
      for counted in @totals key "{counted.day}" {
        (width, height) = (plot.width(counted.day, counted.day) * 0.6, plot.height(counted.fish))
        <rect
          x={plot.middle(counted.day) - width / 2.0}
          y={100.0 - height}
          width={width}
          height={height}
        />
      }
      if earlier is some(then) {
        <polyline class="earlier" points={plot.line(run.running_totals(then.counts))}/>
      }
      if forecast_line(pool, plot) is some(points) { <polyline class="forecast" points={points}/> }
      <polyline class="total" points={plot.line(@totals)}/>
    </svg>
    <div class="target" style.bottom="{plot.height(pool.terms.target).round_to(2)}%">
      <span>"Target: {pool.terms.target.with_commas()}"</span>
    </div>
  </div>
}

fn forecast_line(pool: PoolReport, plot: Plot) -> Text? {
  if pool.phase is not :open { return none }
  (latest, day) = (try pool.counts.last(), try pace.forecast(pool.counts, pool.terms.target))
  "{plot.point(latest.day, run.total(pool.counts))} {plot.point(day, pool.terms.target)}"
}

view Lane(pool: PoolReport, player: Player, plot: Plot) {
  live days = player.stretch

  <li
    class.mine={player.is_me}
    class.out={player.outlook is :passed | :lost}
    class.won={player.outlook is :won}
  >
    <span class="name wide-only">{player.name}</span>
    <span class="short-name narrow-only">{wording.short_name(player)}</span>
    <span
      class="stretch"
      role="img"
      aria-label="Guessed {wording.day(player.day)}, nearest on {wording.stretch(@days)}"
      style.left="{plot.left(@days.first).round_to(2)}%"
      style.width="{plot.width(@days.first, @days.last).round_to(2)}%"
    ></span>
    <span class="guess" style.left="{plot.middle(player.day).round_to(2)}%"></span>
  </li>
}
