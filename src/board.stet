// Who holds which day. A board is never saved, but is worked out from a pool's picks.
import time { Date }

// A claim, a move, or an undo of the player's latest move, whose day is the one that they go back
// to. `made_on` is the station's date at the time.
pub data Pick { player_id: Text, day: Date, made_on: Date, at: Moment, is_undo: Bool = false }

// `moves` leaves out those that were undone.
pub data Guess { day: Date, moves: Size }

pub type Board { pub readonly guesses: Map<Text, Guess> }  // by player
  // A day has only one owner.
  claim every one, a in @guesses {
    every other, b in @guesses { one == other or a.day != b.day }
  }

// Plays the picks, oldest first.
pub fn Board.after(picks: [Pick]) -> Board {
  // Each player holds the last day that they picked, and nobody else holds any.
  claim every id: Text {
    result.guesses.get(id)?.day == picks.last_where(pick => pick.player_id == id)?.day
  }

  // Each of their picks after the first is one move, except that an undo takes one away.
  claim every id, guess in result.guesses {
    guess.moves
      == picks.count(pick => pick.player_id == id and not pick.is_undo)
        - 1
        - picks.count(pick => pick.player_id == id and pick.is_undo)
  }

  var board = Board { guesses: Map() }
  for pick in picks { board.play(pick) }
  board
}

pub fn Board.owner_of(self, day: Date) -> Text? {
  claim (result is none) == every _, guess in @guesses { guess.day != day }
  claim if result is some(id) { @guesses.get(id)?.day == day }

  for id, guess in @guesses {
    if guess.day == day { return id }
  }

  none
}

fn Board.play(edit self, pick: Pick) {
  // A first claim isn't a move, an undo takes one away, and nobody else's guess changes.
  claim @guesses.get(pick.player_id) is some(guess)
    and guess.day == pick.day
    and guess.moves
      == ((old @guesses).get(pick.player_id)?.moves else -1) + (if pick.is_undo { -1 } else { 1 })
  claim every other: Text {
    other == pick.player_id or @guesses.get(other) == (old @guesses).get(other)
  }

  if @owner_of(pick.day) is not none { panic("the rules only let a pick of a free day be saved") }
  moves = match (@guesses.get(pick.player_id)?.moves, pick.is_undo) {
    (none, false) => 0
    (some(made), false) => made + 1
    (some(made), true) if made > 0 => made - 1
    else => panic("the rules only let an undo of a move be saved")
  }

  @guesses[pick.player_id] = Guess { day: pick.day, moves }
}

// Counts are entered after the fish have passed, so a pool can look open when it's already decided.
// This returns how many of the picks were made before the target's day. Only those count, since a
// daily count can't say whether one on that day came before the deciding fish.
//
// The picks' order is surer than their dates, since a fast clock may have been put right. So one
// that was saved before a pick that's in time is in time too.
pub fn count_in_time(picks: [Pick], target_day: Date?) -> Size {
  claim result <= picks.size
  claim if target_day is some(day) {
    (result == 0 or picks[result - 1].made_on < day)
      and every pick in picks[result..] { pick.made_on >= day }
  } else {
    result == picks.size
  }

  reached_on = target_day else return picks.size
  latest = picks.find_last_where(pick => pick.made_on < reached_on) else return 0
  latest + 1
}
