import calls { Edit }
import server/scenarios { TestClient, checkpoint, move_clock }
import ../share/terms { Terms }
import ./account { joined, signed_in }
import ./counts
import ./main { play }
import ./people { invited }
import ./picks { claiming, moving }
import ./pools
import ./pools { march, steelhead }
import ./preview { Outcome, Winner }
import ./reports
import ./sheet { sheet_s, six_mistakes }

// The first three are pools' ids.
pub data Weir {
  coho: Text,
  big_coho: Text,
  pink: Text,
  admin: TestClient,
  tess: TestClient,
  ann: TestClient,
  bo: TestClient,
}

// It's March 1, and nothing has been counted. In the first pool, Ann has March 4 and Bo March 6.
fn weir_on_march_1(pink_zone: Str = "UTC") -> Weir {
  admin = signed_in("admin")
  weir = Weir {
    coho: admin.send(Server.pools.open(Terms { ..steelhead(), species: "Coho" })),
    big_coho: admin.send(Server.pools.open(Terms { ..steelhead(), species: "Coho", target: 2000 })),
    pink: admin.send(Server.pools.open(Terms { ..steelhead(), species: "Pink", zone: pink_zone })),
    admin,
    tess: invited("tess", :technician).0,
    ann: joined("ann"),
    bo: joined("bo"),
  }

  weir.ann.send(claiming(weir.coho, 4))
  weir.bo.send(claiming(weir.coho, 6))
  weir
}

// The same, at noon on March 9.
pub fn weir() -> Weir {
  made = weir_on_march_1()
  skip_to(9, 12h)
  made
}

fn skip_to(day: Int, time: Duration) {
  move_clock(Duration.from_ms((march(day).start_of_day() + time).ms() - checkpoint().at))
}

fn Weir.preview(self, text: Str, should_replace: Bool = false) -> Preview {
  :ready(shown) =
    @tess.send(Server.imports.review(text, should_replace)) else panic("the sheet has mistakes")
  shown
}

// Each pool's days of March that have a count, and those counts.
pub fn Weir.counts(self) -> List<List<(Int, Int)>> {
  [@coho, @big_coho, @pink].map(id => {
    @ann.send(Server.reports.pool(id)).counts.map(it => (Int(it.day.day), Int(it.fish)))
  })
}

const undecided = Outcome { phase: :open, target_day: none, winner: none, picks_set_aside: 0 }

fn won_on_march_5(name: Text?, picks_set_aside: Int = 0) -> Outcome {
  winner = name.map(it => Winner { name: it, points: 100 })
  Outcome { phase: :decided, target_day: march(5), winner, picks_set_aside }
}

test "a preview says what a sheet would do to each pool, and saves nothing" with scenarios {
  play(() => {
    scene = weir()
    shown = scene.preview(sheet_s)
    expect shown.ignored_columns == ["Notes"] and shown.skipped_count == 1
    expect shown.pools.map(it => (it.title, it.target, it.new_days, it.same_days, it.total)) == [
      ("Coho 2027", 1000, 4, 0, 1000), ("Coho 2027", 2000, 4, 0, 1000),
      ("Pink 2027", 1000, 3, 0, 1240),
    ]
    expect shown.pools.all(it => it.before == undecided and it.differences == [])
    expect shown.pools.map(it => it.after)
      == [won_on_march_5("ann"), undecided, won_on_march_5(none)]
    expect scene.counts() == [[], [], []]
  })
}

test "a sheet with mistakes has no preview" with scenarios {
  play(() => {
    expect weir().tess.send(Server.imports.review(six_mistakes, false)) is :refused(mistakes, 6)
      and mistakes.map(it => it.line) == [3, 4, 4, 5, 6, 7]
  })
}
