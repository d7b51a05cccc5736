// Where a technician pastes a sheet or chooses its file, checks its preview, and saves it.
import calls { Seen }
import icons { Icon }
import router
import uploads
import extra/code_view
import widgets/toasts
import ../../share/sheet_text
import ../../share/sheet_text { SheetText }
import ../../src/account
import ../../src/imports
import ../../src/imports { Review }
import ../../src/preview { Preview }
import ./layout { Shell }
import ./saving
import ./sheet_file
import ./sheet_review { Mistakes, SheetPreview, counts_to_save }

view ImportScreen() at "/pools/import" in Shell {
  live is_technician = await Server.account.is_technician()

  <title>"Import counts"</title>
  if @is_technician {
    <Importer/>
  } else {
    <h1>"Only a technician or an admin can import counts."</h1>
  }
}

// What the server was asked, and what it said. This doesn't follow other people's changes, so a
// preview never changes under its reader without their being told.
data Checked { text: SheetText, should_replace: Bool, review: Review }

fn save_sheet(asked: Checked, shown: Preview) {
  // allow(unchecked-edit): the preview is kept in a var, which no refresh changes
  seen = Seen.of(shown)
  await saving.carry_out(
    () => await Server.imports.save(asked.text, asked.should_replace, seen),
    stands: _ => await Server.imports.review(asked.text, asked.should_replace) is :ready(now)
      and is_still_saved(shown, now),
  )
}

// Each count that a sheet saved is "the same" in its next preview. Having nothing left to save
// isn't enough, since a day that has been corrected since then differs, and may just be left as it
// is.
fn is_still_saved(shown: Preview, now: Preview) -> Bool {
  counts_to_save(now) == 0 and same_days(now) == same_days(shown) + counts_to_save(shown)
}

fn same_days(shown: Preview) -> Int { shown.pools.sum(pool => pool.same_days) }

view Importer() {
  var text = ""
  var should_replace = false
  var checked: Checked? = none
  var notice: Text? = none

  action check(reason: Text? = none) {
    restart if running

    @notice = reason
    sheet = SheetText.of(@text) else {
      @checked = none
      @notice = sheet_text.too_long
      return
    }

    is_ticked = @should_replace
    review = await Server.imports.review(sheet, is_ticked)
    @checked = Checked { text: sheet, should_replace: is_ticked, review }
  }

  fn load(file: File) {
    @text = await sheet_file.text_of(file) catch e {
      @checked = none
      @notice = e.reason
      return
    }

    check()
  }

  action save(asked: Checked, shown: Preview) {
    skip if running

    await save_sheet(asked, shown) catch e {
      if e.code != "changed_elsewhere" { fail e }
      @checked = none
      check(reason: e.message)
      return
    }

    toasts.show("Saved {counts_to_save(shown).with_noun("count", "counts")}.", kind: :success)
    router.push("/")
  }

  <header>
    <hgroup>
      <h1>"Import counts"</h1>
      <p>
        "Paste the station's sheet, or choose its file. Its header needs a Date column, and a column for each species. Write dates like 2027-03-05."
      </p>
    </hgroup>
  </header>
  <form class="sheet" key={1} on.submit={check()}>
    <code_view.CodeField
      aria-label="Sheet"
      value={edit @text}
      indent="\t"
      placeholder="Date,Coho,Pink"
    />
    <div class="row">
      <uploads.FileButton
        accept=".csv,.tsv,.txt,text/csv,text/tab-separated-values,text/plain"
        multiple={false}
        on.files={if value.first() is some(file) { await load(file) }}
      >
        <Icon name={icons.upload}/>"Choose a file"
      </uploads.FileButton>
      <button disabled={@text.is_blank()}>"Preview"</button>
    </div>
  </form>

  // This is outside the form, and isn't stored, so that it never starts ticked.
  <label data-never-store="">
    <input
      type="checkbox"
      checked={edit @should_replace}
      on.change={if @checked is not none or check.running { check() }}
    />
    "Replace counts that differ"
  </label>
  if @notice is some(message) { <p class="alert warning" role="alert">{message}</p> }
  if @checked is some(asked) {
    match asked.review {
      // These stay while the text is being mended.
      :refused(mistakes, count) => <Mistakes mistakes={mistakes} count={count}/>
      :ready(shown) => if asked.text == @text and asked.should_replace == @should_replace {
        <SheetPreview preview={shown} is_saving={save.running} on.save={save(asked, shown)}/>
      }
    }
  }
}
