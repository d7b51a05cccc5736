// The forms in which a technician opens a pool, or changes its terms.
import calls { Edit }
import editing { Draft }
import form_state
import locale
import router
import text_search
import unicode
import widgets/combobox
import widgets/dialog
import ../../share/terms { Terms }
import ../../src/account
import ../../src/pools
import ../../src/reports
import ./layout { Field, Shell }
import ./saving

view NewPoolScreen() at "/pools/new" in Shell {
  live zones = await Server.pools.zones()
  var draft = Draft<Terms>.blank().preset((edit terms) => suggest(edit terms))

  <title>"Open a pool"</title>
  <h1>"Open a pool"</h1>
  <form
    class="card"
    edits={edit @draft}
    key={1}
    on.submit={
      id = await open_pool(form)
      router.push("/pools/{id}")
    }
  >
    <TermsFields terms={edit @draft} zones={@zones} needs_last_day_to_join/>
    <footer>
      <button type="button" on.click={router.push("/")}>"Cancel"</button>
      <button class="primary">"Open the pool"</button>
    </footer>
  </form>
}

// A pool that has only been edited since is still the one that was asked for.
fn open_pool(terms: Terms) -> Text {
  await saving.carry_out(
    () => await Server.pools.open(terms),
    stands: id => (await Server.reports.pool(id)).phase is not :called_off,
  )
}

fn suggest(edit terms: Draft<Terms>) {
  terms.target.set(1000)
  terms.prize.set(128)  // This halves evenly, all the way down to 1.
  terms.zone.set(locale.zone_name() else "UTC")
}

view EditPoolScreen(id: Text) at "/pools/{id}/edit" in Shell {
  live zones = await Server.pools.zones()
  live pool = await Server.reports.pool(id)
  live is_admin = await Server.account.is_admin()
  var draft = Draft.of(@pool.terms)

  // A claim that's set aside fixes the stakes too, though its player isn't listed.
  live has_claims = not @pool.players.is_empty() or @pool.picks_set_aside > 0

  <title>"Edit {@pool.terms.title()}"</title>
  <h1>"Edit {@pool.terms.title()}"</h1>
  <form
    class="card"
    edits={edit @draft}
    key={id}
    on.submit={
      await update_pool(id, form)
      router.push("/pools/{id}")
    }
  >
    <TermsFields terms={edit @draft} zones={@zones} has_fixed_stakes={@has_claims}/>
    <footer>
      <button type="button" on.click={router.push("/pools/{id}")}>"Cancel"</button>
      <button class="primary">"Save"</button>
    </footer>
  </form>
  if @is_admin and @pool.phase is :open | :fell_short {
    <CallOff id={id} title={@pool.terms.title()}/>
  }
}

fn update_pool(id: Text, change: Edit<Terms>) {
  typed = form_state.typed(change)

  // The server trims the species, so the terms as they were typed might never match the saved ones.
  terms = Terms { ..typed, species: unicode.trim(typed.species) }
  await saving.carry_out(
    () => await Server.pools.update(id, change),
    stands: _ => (await Server.reports.pool(id)).terms == terms,
  )
}

view CallOff(id: Text, title: Text) {
  <div class="row">
    <p class="muted">"Opened by mistake, or has the weir washed out?"</p>
    <button
      on.click={
        detail = "Nobody will score from it. This can't be undone."
        if await dialog.confirm(
          "Call off {title}?",
          detail,
          accept: "Call it off",
          is_destructive: true,
        ) {
          await Server.pools.call_off(id)
          router.push("/pools/{id}")
        }
      }
    >
      "Call off this pool"
    </button>
  </div>
}

view TermsFields(
  edit terms: Draft<Terms>,
  zones: List<Text>,
  has_fixed_stakes: Bool = false,
  needs_last_day_to_join: Bool = false,
) {
  <Field label="Species" value={edit @terms.species} placeholder="Sockeye" required autofocus/>
  <div class="three">
    <Field label="Counting starts" type="date" value={edit @terms.first_day} required/>
    <Field
      label="Counting ends"
      type="date"
      value={edit @terms.last_day}
      required
      hint="You can lengthen the season later."
    />
    <Field
      label="Last day to join"
      type="date"
      value={edit @terms.last_day_to_join}
      required={needs_last_day_to_join}
      hint="It stops people from waiting to see the run, and then claiming for full points. Once someone has claimed, it can't change after it has passed."
    />
  </div>
  <div class="three">
    <Field
      label="Target, in fish"
      inputmode="numeric"
      value={edit @terms.target}
      disabled={has_fixed_stakes}
      required
    />
    <Field
      label="Prize, in points"
      inputmode="numeric"
      value={edit @terms.prize}
      disabled={has_fixed_stakes}
      required
      hint="Halved at each move, and rounded down."
    />
    if has_fixed_stakes {
      <Field label="Station's time zone" value={edit @terms.zone} disabled/>
    } else {
      <ZoneField zone={edit @terms.zone} zones={zones}/>
    }
  </div>
  if has_fixed_stakes {
    <p class="alert">
      "Someone has claimed a day, so the target, the prize and the time zone are fixed."
    </p>
  }
}

view ZoneField(edit zone: Draft<Text>, zones: List<Text>) {
  // A zone's name has underscores for spaces, as in America/Los_Angeles.
  live matches = zones.filter(name => text_search.contains(name, @zone.text().replace(" ", "_")))

  <div>
    <label>
      "Station's time zone"
      <combobox.Combobox
        text={@zone.text()}
        options={@matches}
        mode={:auto_highlight}
        no_options="Try the nearest large city."
        on.input={@zone.set(value)}
        on.pick={@zone.set(value)}
      >
        view row(name) { {name} }
      </combobox.Combobox>
    </label>
  </div>
}
