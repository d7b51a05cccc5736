// The form in which a technician opens a pool.
import editing { Draft }
import locale
import router
import ../../share/terms { Terms }
import ../../src/pools
import ./layout { Field, Shell }

view NewPoolScreen() at "/pools/new" in Shell {
  live zones = await Server.pools.zones()
  var draft = Draft<Terms>.blank().preset((edit terms) => suggest(edit terms))

  <title>"Open a pool"</title>
  <h1>"Open a pool"</h1>
  <form
    class="card"
    edits={edit @draft}
    key={1}
    on.submit={
      id = await Server.pools.open(form)
      router.push("/pools/{id}")
    }
  >
    <TermsFields terms={edit @draft} zones={@zones}/>
    <footer>
      <button type="button" on.click={router.push("/")}>"Cancel"</button>
      <button class="primary">"Open the pool"</button>
    </footer>
  </form>
}

fn suggest(edit terms: Draft<Terms>) {
  terms.target.set(1000)
  terms.prize.set(128)  // This halves evenly, all the way down to 1.
  terms.zone.set(locale.zone_name() else "UTC")
}

view TermsFields(edit terms: Draft<Terms>, zones: List<Text>) {
  <Field label="Species" value={edit @terms.species} placeholder="Sockeye" required autofocus/>
  <div class="three">
    <Field label="Counting starts" type="date" value={edit @terms.first_day} required/>
    <Field
      label="Counting ends"
      type="date"
      value={edit @terms.last_day}
      required
      hint="You can lengthen the season later."
    />
    <Field
      label="Last day to join"
      type="date"
      value={edit @terms.last_day_to_join}
      hint="Optional. It stops people from waiting to see the run, and then claiming for full points."
    />
  </div>
  <div class="three">
    <Field label="Target, in fish" inputmode="numeric" value={edit @terms.target} required/>
    <Field
      label="Prize, in points"
      inputmode="numeric"
      value={edit @terms.prize}
      required
      hint="Halved at each move, and rounded down."
    />
    <div>
      <label>
        "Station's time zone"
        <select value={edit @terms.zone}>
          for zone in zones { <option value={zone}>{zone.replace("_", " ")}</option> }
        </select>
      </label>
    </div>
  </div>
}
