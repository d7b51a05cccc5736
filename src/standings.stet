// The points that each player has won, across seasons and species.
import fields
import time
import server/backend { Now, User }
import ../share/terms { species_key }
import ./access
import ./account
import ./contest { Contest }
import ./state { State }

pub data Standing {
  key id: Text,
  name: Text,
  is_me: Bool,
  rank: Int = 0,
  points: Int,
  wins: Int,
  played: Int,
  moves: Int,

  // How many days their final guesses were from the target's day, on average.
  average_miss: F64,
}

pub Standing is fields.Fields

// `seasons` and `species` are the choices for narrowing the standings.
pub data Standings { rows: List<Standing>, seasons: List<Int>, species: List<Text> }

// How one player did in one pool.
data Finish { player_id: Text, is_win: Bool, points: Int, moves: Int, miss: Int }

export query of(user: User, db: State, now: Now, season: Int?, species: Text?) -> Standings {
  // `access.contests` claims to give each saved pool once.
  spec pools = access.contests(db, user, now).filter(pool => is_asked_for(pool, season, species))
  claim succeeds and adds_up(result.rows, pools) and is_ranked(result.rows)

  all = access.contests(db, user, now)
  decided = all.filter(pool => pool.phase is :decided)
  chosen = all.filter(
    pool => (season is none or pool.terms.season() == season)
      and (species is not some(name) or species_key(name) == species_key(pool.terms.species))
  )

  prove identical(chosen, pools)
  Standings {
    rows: ranked(add_up(db, all_finishes(chosen), user.id)),
    seasons: seasons_in(decided),
    species: species_in(decided),
  }
}

// The latest comes first. A Map keeps each key once, in the order of the pools, which is by date.
fn seasons_in(pools: [Contest]) -> List<Int> {
  Map.of(pools, pool => (pool.terms.season(), true)).keys().reversed()
}

// Each species is spelled as it was in its first pool.
fn species_in(pools: [Contest]) -> List<Text> {
  var spellings = Map<Text, Text>()
  for pool in pools {
    _ = spellings.get_or_insert(species_key(pool.terms.species), pool.terms.species)
  }

  spellings.values().sorted_by(name => species_key(name))
}

fn finishes(pool: Contest) -> List<Finish> {
  claim every id: Text {
    points_in(result, id) == pool.ledger().points_won(id)
      and wins_in(result, id) == (if pool.ledger().has_won(id) { 1 } else { 0 })
      and plays_in(result, id) == (if has_played(pool, id) { 1 } else { 0 })
  }

  (:decided, some(target_day)) = (pool.phase, pool.target_day) else return []
  winner_id = pool.winner_id()
  found = pool.board.guesses.map((player_id, guess) => Finish {
    player_id,
    is_win: player_id == winner_id,
    points: if player_id == winner_id { pool.points_of(player_id) } else { 0 },
    moves: guess.moves,
    miss: time.days_between(guess.day, target_day).abs(),
  })

  prove every it in found {
    has_played(pool, it.player_id)
      and it.is_win == pool.ledger().has_won(it.player_id)
      and it.points == pool.ledger().points_won(it.player_id)
  }

  prove every id: Text {
    not has_played(pool, id) or any it in found { it.player_id == id }
  }

  proof each_counts_once(found)
  found
}

fn all_finishes(pools: [Contest]) -> List<Finish> {
  claim every id: Text {
    points_in(result, id) == pools.sum(pool => pool.ledger().points_won(id))
  }

  claim every id: Text {
    wins_in(result, id) == pools.count(pool => pool.ledger().has_won(id))
  }

  claim every id: Text {
    plays_in(result, id) == pools.count(pool => has_played(pool, id))
  }

  pools.flat_map(finishes)
}

fn add_up(db: State, all: [Finish], user_id: Str) -> List<Standing> {
  claim result.all_distinct(row => row.id)
  claim every id: Text {
    (plays_in(all, id) > 0) == any row in result { row.id == id }
  }

  claim every row in result {
    row.points == points_in(all, row.id)
      and row.wins == wins_in(all, row.id)
      and row.played == plays_in(all, row.id)
  }

  all.group_by(finish => finish.player_id).map((id, own) => Standing {
    id,
    name: account.name_of(db, id),
    is_me: id == user_id,
    points: own.sum(it => it.points),
    wins: own.count(it => it.is_win),
    played: own.size,
    moves: own.sum(it => it.moves),
    average_miss: F64(own.sum(it => it.miss)) / F64(own.size),
  })
}

// Players with equal points share a rank, and the more accurate of them is listed first.
fn ranked(rows: [Standing]) -> List<Standing> {
  claim is_ranked(result)
  claim result.size == rows.size
  claim if rows.all_distinct(row => row.id) { result.all_distinct(row => row.id) }
  claim every row in result {
    any was in rows { is_same_score(row, was) }
  }

  claim every was in rows {
    any row in result { is_same_score(row, was) }
  }

  // A sort keeps ties in their order, so the first only settles those of the second.
  in_order = rows.sorted_by(row => row.average_miss).sorted_by(row => -row.points)
  proof permutation_distinct(rows, in_order, row => row.id)
  in_order.map(row => Standing { ..row, rank: 1 + rows.count(other => other.points > row.points) })
}

// ## What the standings have to say

spec fn is_asked_for(pool: Contest, season: Int?, species: Text?) -> Bool {
  (season is none or pool.terms.first_day.year == season)
    and (species is not some(name) or species_key(name) == species_key(pool.terms.species))
}

spec fn has_played(pool: Contest, id: Str) -> Bool {
  pool.phase is :decided and pool.ledger().day_of(id) is not none
}

// Those who have played have one row each, with the sum of what they've won.
spec fn adds_up(rows: [Standing], pools: [Contest]) -> Bool {
  rows.all_distinct(row => row.id)
    and (every id: Text {
      (pools.count(pool => has_played(pool, id)) > 0) == any row in rows { row.id == id }
    })
    and every row in rows {
      row.points == pools.sum(pool => pool.ledger().points_won(row.id))
        and row.wins == pools.count(pool => pool.ledger().has_won(row.id))
        and row.played == pools.count(pool => has_played(pool, row.id))
    }
}

// The most points come first, and equal points share a rank.
spec fn is_ranked(rows: [Standing]) -> Bool {
  (every i in 1..rows.size { rows[i - 1].points >= rows[i].points }) and every row in rows {
    row.rank == 1 + rows.count(other => other.points > row.points)
  }
}

// ## Steps of the proof

spec fn is_same_score(a: Standing, b: Standing) -> Bool {
  a.id == b.id and a.points == b.points and a.wins == b.wins and a.played == b.played
}

spec fn points_in(all: [Finish], id: Str) -> Int {
  all.filter(it => it.player_id == id).sum(it => it.points)
}

spec fn wins_in(all: [Finish], id: Str) -> Int {
  all.filter(it => it.player_id == id).count(it => it.is_win)
}

spec fn plays_in(all: [Finish], id: Str) -> Int { all.filter(it => it.player_id == id).size }

proof fn each_counts_once(all: [Finish]) {
  require all.all_distinct(it => it.player_id)
  claim every it in all {
    points_in(all, it.player_id) == it.points
      and wins_in(all, it.player_id) == (if it.is_win { 1 } else { 0 })
      and plays_in(all, it.player_id) == 1
  }

  claim every id: Text {
    if every it in all { it.player_id != id } {
      points_in(all, id) == 0 and wins_in(all, id) == 0 and plays_in(all, id) == 0
    }
  }

  if all.size > 0 { each_counts_once(all[..all.size - 1]) }
}
