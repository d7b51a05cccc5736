import ./helpers/samples { march, pick, undo }

test "an undo takes back one move, and frees that move's day" {
  board =
    Board.after([pick("ann", 9), pick("ann", 12), pick("ann", 14), pick("bo", 9), undo("ann", 12)])
  expect board.guesses.get("ann") == Guess { day: march(12), moves: 1 }
  expect board.guesses.get("bo") == Guess { day: march(9), moves: 0 }
  expect board.owner_of(march(14)) is none
}

test "a move frees a day, and going back is another move" {
  board =
    Board.after([pick("ann", 9), pick("ann", 12), pick("bo", 9), pick("ann", 14), pick("ann", 12)])
  expect board.guesses.get("ann") == Guess { day: march(12), moves: 3 }
  expect board.guesses.get("bo") == Guess { day: march(9), moves: 0 }
  expect board.owner_of(march(9)) == "bo" and board.owner_of(march(14)) is none
}

test "a pick counts if it was made before the target's day" {
  picks = [pick("ann", 20, made_on: 3), pick("bo", 21, made_on: 4), pick("ann", 6, made_on: 5)]
  expect count_in_time(picks, none) == 3
  expect count_in_time(picks, march(6)) == 3
  expect count_in_time(picks, march(5)) == 2
  expect count_in_time(picks, march(4)) == 1
  expect count_in_time(picks, march(3)) == 0
  expect count_in_time(picks, march(2)) == 0
}
