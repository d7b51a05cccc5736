// The points that each player has won, across seasons and species.
import fields
import time
import server/backend { Now, User }
import ../share/terms { species_key }
import ./access
import ./account
import ./contest { Contest }
import ./scoring
import ./state { State }

pub data Standing {
  key id: Text,
  name: Text,
  is_me: Bool,
  rank: Int = 0,
  points: Int,
  wins: Int,
  played: Int,
  moves: Int,

  // How many days their final guesses were from the target's day, on average.
  average_miss: F64,
}

pub Standing is fields.Fields

// `seasons` and `species` are the choices for narrowing the standings.
pub data Standings { rows: List<Standing>, seasons: List<Int>, species: List<Text> }

// How one player did in one pool.
data Outcome { player_id: Text, is_win: Bool, points: Int, moves: Int, miss: Int }

export query of(user: User, db: State, now: Now, season: Int?, species: Text?) -> Standings {
  decided = access.contests(db, user, now).filter(pool => pool.phase is :decided)
  chosen = decided
    .filter(pool => season is none or pool.terms.season() == season)
    .filter(
      pool => species is not some(name) or species_key(name) == species_key(pool.terms.species)
    )

  Standings {
    rows: ranked(add_up(db, chosen.flat_map(outcomes), user.id)),
    seasons: Map.of(decided, pool => (pool.terms.season(), true)).keys().reversed(),
    species: species_in(decided),
  }
}

// Each species is spelled as it was in its first pool.
fn species_in(pools: [Contest]) -> List<Text> {
  var spellings = Map<Text, Text>()
  for pool in pools {
    _ = spellings.get_or_insert(species_key(pool.terms.species), pool.terms.species)
  }

  spellings.values().sorted_by(name => species_key(name))
}

fn outcomes(pool: Contest) -> List<Outcome> {
  target_day = pool.target_day else return []
  winner_id = pool.winner_id()
  pool.board.guesses.map((player_id, guess) => Outcome {
    player_id,
    is_win: player_id == winner_id,
    points: if player_id == winner_id { scoring.points(pool.terms.prize, guess.moves) } else { 0 },
    moves: guess.moves,
    miss: time.days_between(guess.day, target_day).abs(),
  })
}

fn add_up(db: State, all: [Outcome], user_id: Str) -> List<Standing> {
  var by_player = Map<Text, List<Outcome>>()
  for outcome in all { by_player.get_or_insert(outcome.player_id, []).push(outcome) }

  by_player.map((id, own) => Standing {
    id,
    name: account.name_of(db, id),
    is_me: id == user_id,
    points: own.sum(it => it.points),
    wins: own.count(it => it.is_win),
    played: own.size,
    moves: own.sum(it => it.moves),
    average_miss: F64(own.sum(it => it.miss)) / F64(own.size),
  })
}

// Players with equal points share a rank, and the more accurate of them is listed first.
fn ranked(rows: [Standing]) -> List<Standing> {
  rows
    .sorted_by(row => (-row.points, row.average_miss))
    .map(row => Standing { ..row, rank: 1 + rows.count(other => other.points > row.points) })
}
