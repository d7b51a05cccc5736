// One pool: how it stands, and the calendar on which a player claims a day.
import ../../src/reports
import ./banner { Banner }
import ./day_picker { DayPicker }
import ./layout { Shell }
import ./phase_badge { PhaseBadge }
import ./run_chart { RunChart }
import ./wording

view PoolScreen(id: Text) at "/pools/{id}" in Shell {
  live pool = await Server.reports.pool(id)
  live terms = @pool.terms

  <title>{@terms.title()}</title>
  <header>
    <hgroup>
      <div class="row"><h1>{@terms.title()}</h1><PhaseBadge phase={@pool.phase}/></div>
      <p>
        "The day of the {wording.ordinal(@terms.target)} fish · {wording.days(@terms.first_day, @terms.last_day)}"
      </p>
    </hgroup>
  </header>
  <Banner pool={@pool}/>
  <RunChart pool={@pool}/>
  <DayPicker pool={@pool}/>
}
