# Notes

## Open questions
The brief leaves these open. Each says what the app does today.

- **Is the target "reached" when the fish passes, or when its count is entered?** Both. Claims and moves are refused as soon as the entered counts reach the target. If the counts come in late, any claim or move that was made after the target's day is set aside, and the guesses count as they stood at the end of that day. One made on the day itself stands, since a daily count can't say which came first.
- **May someone wait, and claim late for full points?** Yes, unless the pool has a last day to join. Set one to stop that.
- **May the last day to join change once people have claimed?** Only until it has passed, and only to today, a later day or none. So nobody can be let in after it, even by agreement.
- **What is half of an odd number of points?** It's rounded down, so 25 becomes 12, and 1 becomes 0. A player with no points left can still move and still win.
- **What if the run never reaches the target?** Nobody wins. A technician can lengthen the season.
- **May a technician play?** Yes. Everyone can see who entered and corrected each count.

## Who may do what
- **A visitor** can join or sign in, and sees nothing else.
- **A player** sees every pool, count, guess and standing, and the other players' names. They claim and move their own guess, and change their own name and password.
- **A technician** also opens and edits pools, enters and corrects counts, sees email addresses, and invites and disables players.
- **An admin** also gives out roles, and can call off a pool.

## Rules that always hold
- A day has only one owner, even when two people move at once.
- I hold one day in a pool, and nobody else can claim or move for me.
- I can only take a free day of the season that's after today, by the station's clock.
- If a pool has a last day to join, nobody makes a first claim after it. Once someone has claimed, no edit reopens it or moves it into the past.
- My first claim is free, and every move halves the points that I could win.
- I never pay for a move that I didn't agree to, or pay twice for one.
- Nobody can claim or move once the target is reached.
- The nearest guess to the day that the total first reaches the target wins. A tie goes to the earlier date.
- Everyone who holds a day is listed, with the days on which they'd be nearest.
- Only the winner scores, and the standings are the sum of what each player has won.
- Only a technician or an admin enters counts, and only for a day of the season that has begun.
- No claim, move or count is ever erased. A correction keeps the figure that it replaces.
- Once someone has claimed a day, the target, the prize and the time zone can't change.

## Other rules
- The result always follows the counts. A correction can change the winner and the standings, and one that takes the total back under the target reopens the pool, with any moves that had been set aside.
- If the server's clock is put back, a claim or a move that was saved before one that's in time is in time too, whatever its date.
- A day with no count adds nothing to the total. Counting can go on after the target.
- A player can move up to 366 times in a pool, so that nobody can fill the server with moves that cost nothing.
- A day that someone leaves is free at once. Going back to it is another move.
- A season lasts up to 366 days. Once it has a guess or a count, it can only grow.
- After the last day to join, those who have a day can still move.
- A pool can be called off until its target is reached. That's final, and nobody scores.
- Players with equal points share a rank.
- Species are the same if their names differ only in case or spacing. A season is the year in which its counting starts.
- A disabled player's guesses and points stay.
- A page that's left open keeps up with other people's changes and with the station's date. It asks for a new sign-in 30 days after the last one.
- The forecast carries on the pace of the seven days up to the latest count. It never affects a result.
- The chart also shows the species' latest earlier season, and its scale ends at about twice the target, however large the run.
