// Follows "Trying it" in README.md, on a day when it's March 1, 2027.
import test_tabs { BrowserTab, css }
import server/scenarios { anonymous, checkpoint, move_clock, wait }
import ./main { play }
import ./helpers/pages { banner, preview_by_page, sign_in_by_form }
import ./helpers/users { mailed_code }

const sheet = """
  Date,Coho,Notes
  2026-09-01,300,
  2026-09-02,"1,200","High water, weir open"
  2026-09-03,450,
  """

fn open_coho(tab: BrowserTab, first_day: Str, last_day: Str) {
  tab.click("Pools")
  tab.click("Open a pool")
  tab.type("Species", "Coho")
  for field in ["Counting starts", "Last day to join"] { tab.type(field, first_day) }
  tab.type("Counting ends", last_day)
  tab.click("Open the pool")
}

fn enter_count(tab: BrowserTab, fish: Str) {
  tab.click("Pools")
  tab.click("Coho 2027")
  tab.click("Enter a count")
  tab.type("Fish that day", fish)
  tab.click("Save the count")
  wait(3s)
}

test "the README's example runs as it's shown" with scenarios, test_tabs {
  set_time_limit(2m)
  play(() => {
    (admin, since) = (anonymous().open_tab("/"), checkpoint())
    sign_in_by_form(admin, "admin", "a-password")
    open_coho(admin, "2027-03-01", "2027-04-01")

    admin.click("People")
    admin.type("Their name", "Ann")
    admin.type("Their email", "ann@example.com")
    admin.click("Invite")
    ann = anonymous().open_tab("/reset#{mailed_code("ann", since)}", browser: "private")
    ann.type("Password", "anns-password")
    ann.click("Set password")
    ann.click("Sign in with it")
    sign_in_by_form(ann, "ann", "anns-password")

    ann.click("Coho 2027")
    ann.click("Mar 2")
    ann.click("Claim this day")
    expect banner(ann)[1].contains("you win 128 points")

    enter_count(admin, "400")
    expect ann.is_visible("600 to go")

    open_coho(admin, "2026-09-01", "2026-09-30")
    admin.click("Pools")
    admin.click("Import counts")
    preview_by_page(admin, sheet)
    admin.click("Save 3 counts")
    wait(3s)
    expect ann.texts(css(".stats div:last-child > *"))
      == ["Target, in 2026", "Sep 2", "1,950 fish that season"]

    move_clock(24h)
    wait(3s)
    enter_count(admin, "600")
    expect banner(ann)[0] == "You win 128 points"
  })
}
