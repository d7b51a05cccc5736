import ./helpers/samples { march, pick }

test "halving rounds down" {
  expect [0, 1, 2, 3, 6, 7, 64].map(moves => points(100, moves)) == [100, 50, 25, 12, 1, 0, 0]
}

test "the nearest guess wins, and a tie goes to the earlier date, whoever claimed first" {
  picks = [pick("ann", 10), pick("bo", 14)]
  board = Board.after(if each(true, false) { picks } else { [picks[1], picks[0]] })
  expect nearest(board, march(each(1, 10, 12))) == "ann"
  expect nearest(board, march(each(13, 14, 31))) == "bo"
  expect nearest(Board.after([]), march(1)) is none
}

fn days(first: Int, last: Int) -> Stretch { Stretch { first: march(first), last: march(last) } }

test "the stretches divide the season between the players" {
  board = Board.after([pick("cy", 15), pick("ann", 10), pick("di", 20), pick("bo", 14)])
  found = stretches(board, days(1, 31))
  expect found.keys() == ["ann", "bo", "cy", "di"]
  expect found.values() == [days(1, 12), days(13, 14), days(15, 17), days(18, 31)]
}

test "a guess has a stretch even between its neighbors, and at either end of the season" {
  board =
    Board.after([pick("bo", 2), pick("cy", 3), pick("ann", 1), pick("di", 31), pick("ed", 30)])
  expect stretches(board, days(1, 31)).values()
    == [days(1, 1), days(2, 2), days(3, 16), days(17, 30), days(31, 31)]
}
