// A station with three pools, for the tests that import a sheet.
import calls { ExportCall, Seen }
import server/scenarios { TestClient }
import ../../share/terms { Terms }
import ../history
import ../imports
import ../pools
import ../preview { Preview }
import ../reports
import ./samples { steelhead }
import ./server { claiming, set_clock }
import ./users { invited, joined, signed_in }

// The first three are pools' ids.
pub data Weir {
  coho: Text,
  big_coho: Text,
  pink: Text,
  admin: TestClient,
  tess: TestClient,
  ann: TestClient,
  bo: TestClient,
}

// It's March 1, and nothing has been counted. In the first pool, Ann has March 4 and Bo March 6.
pub fn weir_on_march_1(pink_zone: Str = "UTC") -> Weir {
  admin = signed_in("admin")
  weir = Weir {
    coho: admin.send(Server.pools.open(Terms { ..steelhead(), species: "Coho" })),
    big_coho: admin.send(Server.pools.open(Terms { ..steelhead(), species: "Coho", target: 2000 })),
    pink: admin.send(Server.pools.open(Terms { ..steelhead(), species: "Pink", zone: pink_zone })),
    admin,
    tess: invited("tess", :technician).0,
    ann: joined("ann"),
    bo: joined("bo"),
  }

  weir.ann.send(claiming(weir.coho, 4))
  weir.bo.send(claiming(weir.coho, 6))
  weir
}

// The same, at noon on March 9.
pub fn weir() -> Weir {
  made = weir_on_march_1()
  set_clock(9, 12h)
  made
}

pub fn Weir.preview(self, text: Str, should_replace: Bool = false) -> Preview {
  :ready(shown) =
    @tess.send(Server.imports.review(text, should_replace)) else panic("the sheet has mistakes")
  shown
}

// The call that saves a sheet as it previews now.
pub fn Weir.saving(self, text: Str, should_replace: Bool = false) -> ExportCall<()> {
  Server.imports.save(text, should_replace, Seen.of(@preview(text, should_replace)))
}

pub fn Weir.save(self, text: Str, should_replace: Bool = false) {
  @tess.send(@saving(text, should_replace))
}

// Each pool's days of March that have a count, and those counts.
pub fn Weir.counts(self) -> List<List<(Int, Int)>> {
  [@coho, @big_coho, @pink].map(id => {
    @ann.send(Server.reports.pool(id)).counts.map(it => (Int(it.day.day), Int(it.fish)))
  })
}

// What `Weir.counts` gives once `march_sheet` is saved.
pub const march_sheet_counts: List<List<(Int, Int)>> = [
  [(1, 300), (2, 300), (3, 300), (5, 100)],
  [(1, 300), (2, 300), (3, 300), (5, 100)],
  [(1, 0), (3, 40), (5, 1200)],
]

// How many counts and corrections the three histories list.
pub fn Weir.entries(self) -> Int {
  [@coho, @big_coho, @pink].sum(id => {
    @ann.send(Server.history.of_pool(id))
      .count(it => it.deed is :counted(_, _) | :corrected(_, _, _))
  })
}
