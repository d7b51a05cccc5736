// One pool: how it stands, its chart, and tabs for the detail.
import icons { Icon }
import time { Date }
import widgets/tabs
import ../../src/reports
import ../../src/reports { PoolReport }
import ./banner { Banner }
import ./count_dialogs { CorrectCount, EnterCount, next_to_count }
import ./count_table { CountTable }
import ./day_picker { DayPicker }
import ./history_table { HistoryTable }
import ./layout { Shell }
import ./phase_badge { PhaseBadge }
import ./player_table { PlayerTable }
import ./run_chart { RunChart }
import ./run_stats { RunStats }
import ./undo_bar { UndoBar }
import ./wording

table Detail | label: Str {
  calendar   | "Calendar"
  players    | "Players"
  counts     | "Daily counts"
  history    | "History"
}

view PoolScreen(id: Text, edit show: Detail = :calendar) at "/pools/{id}" in Shell {
  live pool = await Server.reports.pool(id)
  live earlier = await Server.reports.earlier_run(id)
  var entering: Date? = none
  var correcting: Date? = none

  <title>{@pool.terms.title()}</title>
  <header>
    <Heading pool={@pool}/>
    if @pool.may_manage {
      <div class="row">
        <a class="button" href="/pools/{id}/edit">"Edit pool"</a>
        if next_to_count(@pool) is some(day) {
          <button class="primary" on.click={@entering = day}>
            <Icon name={icons.plus}/>"Enter a count"
          </button>
        }
      </div>
    }
  </header>
  <Banner
    pool={@pool}
    on.choose={
      @show = :calendar
      Window.focus("calendar")
    }
  />
  if @pool.undo is some(offer) {
    <UndoBar pool_id={id} today={@pool.today} offer={offer}/>
  }
  <RunStats pool={@pool} earlier={@earlier}/>
  <RunChart pool={@pool} earlier={@earlier}/>
  <tabs.Tabs
    id="detail"
    aria-label="Detail"
    items={Detail.all}
    selected={@show}
    on.select={@show = value}
  >
    view label(detail) { {detail.label} }
  </tabs.Tabs>
  <tabs.Panel id="detail" class="stack detail-{@show.name}">
    match @show {
      :calendar => <DayPicker pool={@pool}/>
      :players => <PlayerTable players={@pool.players}/>
      :counts => <CountTable
        pool={@pool}
        on.enter={@entering = value}
        on.correct={@correcting = value}
      />
      :history => <HistoryTable pool_id={id}/>
    }
  </tabs.Panel>
  if @entering is some(day) {
    <EnterCount pool={@pool} day={day} on.close={@entering = none}/>
  }
  if @pool.counts.first_where(count => count.day == @correcting) is some(saved) {
    <CorrectCount pool={@pool} saved={saved} on.close={@correcting = none}/>
  }
}

view Heading(pool: PoolReport) {
  live terms = pool.terms

  <hgroup>
    <div class="row"><h1>{@terms.title()}</h1><PhaseBadge phase={pool.phase}/></div>
    <p>
      "The day of the {wording.ordinal(@terms.target)} fish · {wording.days(@terms.first_day, @terms.last_day)}"
    </p>
  </hgroup>
}
