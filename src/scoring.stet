// Who wins, and how much.
import time
import time { Date, epoch_day }
import ../share/terms { Prize }
import ./board { Board }
import ./verdict { halved, is_as_good }

// The largest prize is gone after this many halvings.
const halvings_to_nothing = 20

// What a guess would win after this many moves.
pub fn points(prize: Prize, moves: Size) -> Int {
  claim result == halved(prize, moves)
  claim 0 <= result <= prize

  if moves < halvings_to_nothing { prize >> moves } else { 0 }
}

pub proof fn every_move_halves_the_points(prize: Prize, moves: Size) {
  claim points(prize, moves) == if moves == 0 { prize } else { points(prize, moves - 1) / 2 }
}

pub spec fn would_win(board: Board, player_id: Str, day: Date) -> Bool {
  board.guesses.get(player_id) is some(own)
    and every _, other in board.guesses { is_as_good(own.day, other.day, day) }
}

// Returns the player who wins if the target is reached on `day`.
pub fn nearest(board: Board, day: Date) -> Text? {
  claim (result is none) == (board.guesses.size == 0)
  claim every id: Text { (result == id) == would_win(board, id, day) }

  var best: (Text, Date)? = none
  for id, guess in board.guesses {
    invariant if best is some((leader, lead)) { board.guesses.get(leader)?.day == lead }
    invariant every other_id, other in board.guesses {
      _rest.has(other_id) or (best is some((_, lead)) and is_as_good(lead, other.day, day))
    }

    if best is some((_, best_day)) and not beats(guess.day, best_day, day) { continue }
    best = (id, guess.day)
  }

  best?.0
}

fn beats(guess: Date, rival: Date, day: Date) -> Bool {
  (gap, rival_gap) = (time.days_between(guess, day).abs(), time.days_between(rival, day).abs())
  gap < rival_gap or (gap == rival_gap and guess < rival)
}

// Whoever guessed the very day never loses.
pub proof fn an_exact_guess_wins(board: Board, player_id: Text) {
  claim if board.guesses.get(player_id) is some(guess) { nearest(board, guess.day) == player_id }
}

// Days in a row, including both ends.
pub data Stretch { first: Date, last: Date }

pub spec fn Stretch.has(self, day: Date) -> Bool {
  epoch_day(@first) <= epoch_day(day) <= epoch_day(@last)
}

// Returns the days of the season on which each player would win. It asks `nearest` about each day,
// so that the chart can't disagree with the result.
pub fn stretches(board: Board, season: Stretch) -> Map<Text, Stretch> {
  // A stretch has just the days of the season on which its player would win.
  claim every id, stretch in result {
    every day: Date {
      stretch.has(day) == (season.has(day) and would_win(board, id, day))
    }
  }

  // Nobody whose guess is in the season goes without one.
  claim every id, guess in board.guesses {
    if season.has(guess.day) { result.get(id) is some(stretch) and stretch.has(guess.day) }
  }

  var found = Map<Text, Stretch>()
  for done, day in season.first.through(season.last) {
    spec next = epoch_day(season.first) + done

    invariant every id, stretch in found {
      epoch_day(season.first) <= epoch_day(stretch.first) <= epoch_day(stretch.last) < next
        and would_win(board, id, stretch.first)
        and would_win(board, id, stretch.last)
    }

    invariant every id: Text {
      every past: Date {
        if epoch_day(season.first) <= epoch_day(past) < next and would_win(board, id, past) {
          found.get(id) is some(stretch) and stretch.has(past)
        }
      }
    }

    winner = nearest(board, day) else break
    found.get_or_insert(winner, Stretch { first: day, last: day }).last = day
  }

  prove every id, stretch in found {
    every day: Date {
      if stretch.has(day) { would_win(board, id, day) }
    }
  } by {
    a_stretch_has_no_gaps(board, id, stretch)
  }

  found
}

proof fn a_stretch_has_no_gaps(board: Board, id: Str, stretch: Stretch) {
  require would_win(board, id, stretch.first) and would_win(board, id, stretch.last)
  claim every day: Date {
    if stretch.has(day) { would_win(board, id, day) }
  }
}
