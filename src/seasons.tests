// Plays two pools through the real server, and after each step compares what it says with pools
// that are kept by hand.
import calls { Edit, ExportCall, Seen }
import server/scenarios { TestClient, move_clock }
import ../share/terms { Terms }
import ./by_hand { HandPool, Holding, date }
import ./contest { Phase }
import ./counts
import ./history
import ./history { Deed }
import ./imports
import ./main { play }
import ./picks
import ./picks { PickOffer }
import ./pools
import ./preview { Difference, Outcome, PoolPreview, Preview, Winner }
import ./reports
import ./standings
import ./helpers/samples { pick, steelhead, undo }
import ./helpers/server { crash_and_restart, undoing }
import ./helpers/users { joined, signed_in }

type Run = steelhead | coho
type Who = ann | bo | cy

type Change =
  | longer
  | shorter
  | richer
  | easier
  | last_day_to_join
  | backdated
  | open_to_all
  | renamed

// How many days after the station's today, or before it.
type Days = Int where -1 <= it <= 4
type Hundreds = Int where 0 <= it <= 9

type Minutes = Int where 0 <= it <= 5
type PicksBack = Int where 0 <= it <= 2

// A sheet for four days, latest first. Each line's figures are by Run.
data Paste { ago: Days, lines: [[Hundreds?; 2]; 4], should_replace: Bool }

// A count corrects any that its day has already. `retract` corrects the count for the target's day
// to 0, since few generated counts happen to reopen a pool. An undo is for the player's latest
// pick, or one that's some way before it, whoever made that.
type Step =
  | pick(Run, Who, ahead: Days)
  | undo(Run, Who, PicksBack)
  | count(Run, ago: Days, Hundreds)
  | retract(Run)
  | paste(Paste)
  | change(Run, Change)
  | call_off(Run)
  | crash
  | pause(Minutes)
  | next_day

data Station {
  admin: TestClient,
  players: List<TestClient>,  // by Who
  ids: List<Text>,            // by Run
  by_hand: List<HandPool>,    // by Run
  utc_day: Int = 1,
  minute: Int = 0,  // after 09:00 UTC
}

// The coho differ from the steelhead in their season, their stakes and their station's date.
fn Station.new() -> Station {
  both = [
    Terms { ..steelhead(), first_day: date(2), last_day: date(9) },
    Terms {
      species: "Coho",
      target: 1200,
      prize: 25,
      first_day: date(-60),
      last_day: date(7),
      zone: "Pacific/Honolulu",
    },
  ]

  admin = signed_in("admin")
  Station {
    players: Who.all.map(who => joined(who.name)),
    ids: both.map(terms => admin.send(Server.pools.open(terms))),
    by_hand: both.map(terms => HandPool { terms }),
    admin,
  }
}

// It's always in the hour after 09:00 UTC, which is 23:00 on the day before in Honolulu.
fn Station.today(self, run: Run) -> Int {
  if run is :coho { @utc_day - 1 } else { @utc_day }
}

fn is_accepted<T: Owned>(client: TestClient, call: ExportCall<T>) -> Bool {
  _ = client.send(call) catch e {
    expect e.kind is :invalid  // A broken rule would be a 500.
    return false
  }

  true
}

fn changed(terms: Terms, change: Change, today: Int) -> Terms {
  match change {
    :longer => Terms { ..terms, last_day: date(14) }
    :shorter => Terms { ..terms, last_day: date(5) }
    :richer => Terms { ..terms, prize: 333 }
    :easier => Terms { ..terms, target: 500 }
    :last_day_to_join => Terms { ..terms, last_day_to_join: date(today) }
    :backdated => Terms { ..terms, last_day_to_join: date(today - 1) }
    :open_to_all => Terms { ..terms, last_day_to_join: none }
    :renamed => Terms { ..terms, species: "STEEL HEAD" }
  }
}

fn offer_by_hand(pool: HandPool, who: Who) -> PickOffer {
  held = pool.holding(who.name)
  PickOffer {
    held_day: held.map(it => date(it.day)),
    points: held.map(it => it.points / 2) else pool.terms.prize,
    target: pool.terms.target,
  }
}

fn Station.take_day(edit self, run: Run, who: Who, day: Int) {
  (id, today, minute) = (@ids[Int(run)], @today(run), @minute)
  edit pool = @by_hand[Int(run)]
  call = Server.picks.take_day(id, date(day), Seen.of(offer_by_hand(pool, who)))
  expect is_accepted(@players[Int(who)], call) == pool.take_day(who.name, day, today, minute)
}

fn Station.undo(edit self, run: Run, who: Who, back: Int) {
  (id, today, minute) = (@ids[Int(run)], @today(run), @minute)
  edit pool = @by_hand[Int(run)]
  number = (pool.latest_slip_of(who.name) else 0) - back
  if pool.slips.get(number)?.holding.player != who.name {
    expect @players[Int(who)].send(undoing(id, number)) fails e and e.kind is :forbidden
    return
  }

  expect is_accepted(@players[Int(who)], undoing(id, number))
    == pool.undo(who.name, number, today, minute)
}

fn Station.enter_count(edit self, run: Run, day: Int, fish: Int) {
  (id, today) = (@ids[Int(run)], @today(run))
  edit pool = @by_hand[Int(run)]
  is_saved = if pool.fish.get(day) is some(was) {
    is_accepted(@admin, Server.counts.correct(id, date(day), Edit.of(was, fish)))
  } else {
    is_accepted(@admin, Server.counts.enter(id, date(day), fish))
  }

  expect is_saved == pool.count(day, fish, today)
}

fn outcome_by_hand(pool: HandPool, today: Int) -> Outcome {
  Outcome {
    phase: phase_by_hand(pool, today),
    target_day: pool.target_day().map(date),
    winner: pool.winner().map(it => Winner { name: it.player, points: it.points }),
    picks_set_aside: pool.set_aside(),
    undos_set_aside: pool.undos_set_aside(),
  }
}

// Enters a pool's figures one at a time, and returns what the preview should have said.
fn Station.retype(edit self, run: Run, figures: [(Int, Int)], should_replace: Bool) -> PoolPreview {
  (id, today, was) = (@ids[Int(run)], @today(run), copy @by_hand[Int(run)])
  edit pool = @by_hand[Int(run)]
  var differences = List<Difference>()
  for (day, figure) in figures {
    if should_replace or not was.fish.has(day) { expect pool.count(day, figure, today) }
    if was.fish.get(day) is some(saved) and saved != figure {
      differences.push(Difference { day: date(day), saved, figure, is_replaced: should_replace })
    }
  }

  new_days = pool.fish.size - was.fish.size
  PoolPreview {
    id,
    title: "{pool.terms.species} {pool.terms.first_day.year}",
    target: pool.terms.target,
    new_days,
    same_days: figures.size - new_days - differences.size,
    differences,
    total: pool.fish.values().sum(),
    before: outcome_by_hand(was, today),
    after: outcome_by_hand(pool, today),
  }
}

fn Station.paste(edit self, sheet: Paste) {
  var text = "Date,Steelhead,Coho", columns = [Map<Int, Int>(), Map<Int, Int>()]
  for i, cells in sheet.lines {
    day = @utc_day - sheet.ago - i
    text.add("\n{date(day)}")
    for at, cell in cells {
      text.add(cell.map(hundreds => ",{100 * hundreds}") else ",")
      if cell is some(hundreds) { columns[at][day] = 100 * hundreds }
    }
  }

  // A coho pool that's renamed takes the steelhead's figures.
  has_coho = @by_hand.any(pool => pool.terms.species == "Coho")
  read_for = [0, if has_coho { 1 } else { 0 }]
  shares = Run.all.map(run => @by_hand[Int(run)].share_of(columns[read_for[Int(run)]]))
  review = @admin.send(Server.imports.review(text, sheet.should_replace))
  if Run.all.any(run => shares[Int(run)].any(((day, _)) => day > @today(run))) {
    expect review is :refused(_, _)
    return
  }

  taken = Set.of(Run.all.flat_map(run => shares[Int(run)].map(it => (read_for[Int(run)], it.0))))
  var expected = Preview {
    ignored_columns: if has_coho { [] } else { ["Coho"] },
    skipped_count: columns[0].size + (if has_coho { columns[1].size } else { 0 }) - taken.size,
    pools: [],
  }

  for run in Run.all {
    if shares[Int(run)].is_empty() { continue }
    expected.pools.push(@retype(run, shares[Int(run)], sheet.should_replace))
  }

  expect review == :ready(expected)
  @admin.send(Server.imports.save(text, sheet.should_replace, Seen.of(expected)))
}

fn Station.take_step(edit self, step: Step) {
  match step {
    :pick(run, who, ahead) => @take_day(run, who, @today(run) + ahead)
    :undo(run, who, back) => @undo(run, who, back)
    :count(run, ago, hundreds) => @enter_count(run, @today(run) - ago, 100 * hundreds)
    :retract(run) => if @by_hand[Int(run)].target_day() is some(day) { @enter_count(run, day, 0) }
    :paste(sheet) => @paste(sheet)
    :change(run, change) => {
      terms = changed(@by_hand[Int(run)].terms, change, @today(run))
      call = Server.pools.update(@ids[Int(run)], Edit.of(@by_hand[Int(run)].terms, terms))
      expect is_accepted(@admin, call) == @by_hand[Int(run)].set_terms(terms, @today(run))
    }
    :call_off(run) => expect is_accepted(@admin, Server.pools.call_off(@ids[Int(run)]))
      == @by_hand[Int(run)].call_off()
    :crash => crash_and_restart()
    :pause(minutes) => {
      move_clock(1m * minutes)
      @minute += minutes
    }
    :next_day => {
      move_clock(24h - 1m * @minute)
      @utc_day += 1
      @minute = 0
    }
  }

  @compare_pools()
  @compare_standings(none, none, Run.all)
}

fn phase_by_hand(pool: HandPool, today: Int) -> Phase {
  if pool.is_called_off { return :called_off }
  if pool.target_day() is not none { return :decided }
  if date(today) > pool.terms.last_day { :fell_short } else { :open }
}

fn Station.compare_pools(self) {
  all = @players[0].send(Server.reports.all_pools())
  for run in Run.all {
    shown = all.first_where(it => it.id == @ids[Int(run)]) else panic("a pool isn't listed")
    pool = @by_hand[Int(run)]
    expect shown.terms == pool.terms and shown.today == date(@today(run))
    expect shown.phase == phase_by_hand(pool, @today(run))
    expect shown.counts.map(it => (it.day, Int(it.fish)))
      == pool.fish.map((day, fish) => (date(day), fish)).sorted()
    expect shown.target_day == pool.target_day().map(date)
    expect shown.picks_set_aside == pool.set_aside()
    expect shown.undos_set_aside == pool.undos_set_aside()
    expect shown.players.map(it => (it.name, it.day, it.moves, it.points))
      == pool.calendar().map(it => (it.player, date(it.day), it.moves, it.points))
    expect shown.winner.map(it => (it.name, it.points))
      == pool.winner().map(it => (it.player, it.points))
    expect shown.offer == offer_by_hand(pool, :ann)
    latest = pool.latest_slip_of("ann") else 0
    usable = if shown.undo?.obstacle is none { shown.undo } else { none }
    expect usable.map(it => (Int(it.latest.number), it.latest.from, it.points))
      == pool.after_undo("ann", latest, @today(run), @minute)
        .map(it => (latest, date(it.day), it.points))
  }
}

// `runs` are the pools that should count.
fn Station.compare_standings(self, season: Int?, species: Text?, runs: [Run]) {
  decided = runs.map(run => @by_hand[Int(run)]).filter(pool => pool.target_day() is not none)
  rows = @players[0].send(Server.standings.of(season, species)).rows
  expected = Who.all.filter_map(who => {
    held = decided.filter_map(pool => pool.holding(who.name))
    won = decided.filter_map(pool => pool.winner()).filter(it => it.player == who.name)
    if held.is_empty() { return none }
    (
      Text(who.name),
      won.sum(it => it.points),
      Int(won.size),
      Int(held.size),
      held.sum(it => it.moves),
    )
  })

  expect rows.map(it => (it.name, it.points, it.wins, it.played, it.moves)).sorted() == expected
}

fn Station.compare_edits(self, run: Run) {
  pool = @by_hand[Int(run)]
  var expected = pool.edits.map(((from, to)) => Deed.edited(from, to))
  if pool.is_called_off { expected.push(:called_off) }
  deeds = @players[0].send(Server.history.of_pool(@ids[Int(run)])).map(event => event.deed)
  expect deeds.filter(deed => deed is :edited(_, _) | :called_off) == expected.reversed()
}

fn Station.take_steps(edit self, steps: [Step]) {
  for step in steps { @take_step(step) }

  for run in Run.all { @compare_edits(run) }
  @compare_standings(2026, none, [:coho])
  is_renamed = @by_hand[Int(Run.coho)].terms.species != "Coho"
  @compare_standings(none, "steelhead", if is_renamed { Run.all } else { [:steelhead] })
}

test "a move that was set aside counts again when its pool reopens, and can then win"
    with scenarios {
  play(() => {
    var station = Station()
    station.take_steps([
      :pick(:steelhead, :ann, 2), :pick(:steelhead, :bo, 4), :next_day,
      :count(:steelhead, 0, 9), :next_day, :next_day,

      // It's March 4. Ann leaves March 3 for March 7, and Cy joins, before March 3 is counted.
      :pick(:steelhead, :ann, 3), :pick(:steelhead, :cy, 4), :count(:steelhead, 1, 1),
    ])
    expect station.by_hand[0].set_aside() == 2
    expect station.by_hand[0].winner() == Holding { player: "ann", day: 3, moves: 0, points: 100 }

    // Bo can't have the day that Cy gets back. The fish then passes on Ann's new day.
    station.take_steps([
      :retract(:steelhead), :crash, :pick(:steelhead, :bo, 4), :next_day, :next_day, :next_day,
      :count(:steelhead, 0, 1),
    ])
    expect station.by_hand[0].calendar().map(it => it.day) == [5, 7, 8]
    expect station.by_hand[0].winner() == Holding { player: "ann", day: 7, moves: 1, points: 50 }
  })
}

// Most of a day's steps are picks and counts, since a pool that's called off has little left to
// try.
data Day {
  picks: [(Run, Who, Days); 3],
  counts: [(Run, Days, Hundreds); 2],
  retract: Run?,
  change: (Run, Change)?,
}

type DayNumber = Int where 0 <= it <= 9

test "two generated seasons match pools that are kept by hand" (
  days: [Day; 10],
  call_off: (DayNumber, Run)?,
  crash_on: DayNumber,
) with scenarios {
  set_time_limit(2m)
  var steps = List<Step>()
  for number, day in days {
    if day.retract is some(run) { steps.push(:retract(run)) }
    if day.change is some((run, change)) { steps.push(:change(run, change)) }
    for (run, who, ahead) in day.picks { steps.push(:pick(run, who, ahead)) }
    for (run, ago, hundreds) in day.counts { steps.push(:count(run, ago, hundreds)) }
    if call_off is some((on, run)) and on == number { steps.push(:call_off(run)) }
    if crash_on == number { steps.push(:crash) }
    steps.push(:next_day)
  }

  play(() => {
    var station = Station()
    station.take_steps(steps)
  })
}

data SheetDay { picks: [(Run, Who, Days); 2], count: (Run, Days, Hundreds), sheet: Paste }

test "generated sheets preview and save just what retyping them would" (
  days: [SheetDay; 10],
  change: (DayNumber, Run, Change),
  call_off: (DayNumber, Run)?,
) with scenarios {
  set_time_limit(2m)
  var steps = List<Step>()
  for number, day in days {
    if change.0 == number { steps.push(:change(change.1, change.2)) }
    if call_off is some((on, run)) and on == number { steps.push(:call_off(run)) }
    for (run, who, ahead) in day.picks { steps.push(:pick(run, who, ahead)) }
    steps.extend([:count(day.count.0, day.count.1, day.count.2), :paste(day.sheet), :next_day])
  }

  play(() => {
    var station = Station()
    station.take_steps(steps)
  })
}

// Someone picks, perhaps someone else does, some minutes pass, and the first tries to undo.
data Regret { who: Who, ahead: Days, rival: (Who, Days)?, pause: Minutes, first_try: PicksBack }

data RegretDay { regrets: [Regret; 4], count: (Days, Hundreds), should_retract: Bool }

test "generated undos give back just what pools that are kept by hand do" (
  run: Run,
  days: [RegretDay; 5],
  crash_on: DayNumber,
) with scenarios {
  set_time_limit(2m)
  var steps = List<Step>()
  for number, day in days {
    if day.should_retract { steps.push(:retract(run)) }
    for regret in day.regrets {
      steps.push(:pick(run, regret.who, regret.ahead))
      if regret.rival is some((who, ahead)) { steps.push(:pick(run, who, ahead)) }
      steps.extend([:pause(regret.pause), :undo(run, regret.who, regret.first_try)])
      steps.push(:undo(run, regret.who, 0))
    }

    if crash_on == number { steps.push(:crash) }
    steps.extend([:count(run, day.count.0, day.count.1), :next_day])
  }

  play(() => {
    var station = Station()
    station.take_steps(steps)
  })
}
