// The first screen has a card for each open pool, and a table of those that are over.
import fields
import icons { Icon }
import locale
import time { Date }
import extra/data_table
import ../../share/run
import ../../src/account
import ../../src/contest { Phase }
import ../../src/reports { PoolReport }
import ./layout { Shell }
import ./phase_badge { PhaseBadge }
import ./salmon { Salmon }
import ./wording

view PoolsScreen() at "/" in Shell {
  live pools = await Server.reports.all_pools()
  live is_technician = await Server.account.is_technician()
  live open = @pools.filter(pool => pool.phase is :open).reversed()
  live past = @pools.filter(pool => pool.phase is not :open)

  <header>
    <hgroup>
      <h1>"Pools"</h1>
      <p>"Claim a day, watch the run, and move if you dare. Each move halves your points."</p>
    </hgroup>
    if @is_technician {
      <div class="row">
        <a class="button" href="/pools/import"><Icon name={icons.sheet}/>"Import counts"</a>
        <a class="button primary" href="/pools/new"><Icon name={icons.plus}/>"Open a pool"</a>
      </div>
    }
  </header>
  if @open.is_empty() {
    <p class="empty">"No pool is open. A technician opens one before each run."</p>
  } else {
    <div class="pool-cards">
      for pool in @open { <PoolCard pool={pool}/> }
    </div>
  }
  if not @past.is_empty() {
    <section><h2>"Past pools"</h2><PastPools pools={@past}/></section>
  }
}

view PoolCard(pool: PoolReport) {
  live total = run.total(pool.counts)

  <article class="card stack">
    <hgroup>
      <h2><a href="/pools/{pool.id}">{pool.terms.title()}</a></h2>
      <p>
        "{wording.days(pool.terms.first_day, pool.terms.last_day)} · {pool.players.size.with_noun("player", "players")}"
      </p>
    </hgroup>
    <p class="tally">
      <strong>{@total.with_commas()}</strong>" of {pool.terms.target.with_commas()} fish"
    </p>
    <div class="river">
      <div style.width="{@total * 100 / pool.terms.target}%">
        <Salmon class="swimmer"/>
      </div>
    </div>
    if pool.me is some(me) {
      <p class="my-day">"Your day is {wording.day(me.day)}, for {wording.points(me.points)}."</p>
    } else if pool.refusal is some(reason) {
      <p class="muted">{reason}</p>
    } else {
      <p class="invitation">"Claim a day, for {wording.points(pool.offer.points)} →"</p>
    }
  </article>
}

data PastPool {
  id: Text,
  title: Text,
  phase: Phase,
  target_day: Date?,
  winner: Text?,
  points: Int?,
  total: Int,
}

PastPool is fields.Fields

fn PastPool.new(pool: PoolReport) -> PastPool {
  PastPool {
    id: pool.id,
    title: pool.terms.title(),
    phase: pool.phase,
    target_day: pool.target_day,
    winner: pool.winner?.name,
    points: pool.winner?.points,
    total: run.total(pool.counts),
  }
}

view PastPools(pools: List<PoolReport>) {
  live columns = [
    data_table.column("title", "Pool", width: 240),
    data_table.column("phase", "Result"),
    data_table.column("target_day", "Reached on"),
    data_table.column("winner", "Winner", width: 240),
    data_table.column("points", "Points"),
    data_table.column("total", "Fish counted"),
  ]
  live table = data_table.table(pools.map(PastPool.new), pool => pool.id, @columns, is_paged: false)

  <data_table.Table table={@table} label="Past pools">
    view cell(pool, field) {
      match field {
        "title" => <a class="row-link" href="/pools/{pool.id}">{pool.title}</a>
        "phase" => <PhaseBadge phase={pool.phase}/>
        "target_day" => if pool.target_day is some(day) { {locale.date(day)} }
        "points" => if pool.points is some(points) { {points.with_commas()} }
        "total" => "{pool.total.with_commas()}"
        else => "{@table.cell_text(pool, field)}"
      }
    }
  </data_table.Table>
}
