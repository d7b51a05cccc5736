// Days, terms and picks for any test, whether or not it has a server.
import time { Date }
import ../../share/terms { Terms }
import ../board { Pick }

// Scenes start on March 1, 2027, at 09:00 UTC.
pub fn march(day: Int) -> Date { Date.of(2027, 3, day) else panic("March has 31 days") }

// A pool for the whole of that March.
pub fn steelhead() -> Terms {
  Terms {
    species: "Steelhead",
    target: 1000,
    prize: 100,
    first_day: march(1),
    last_day: march(31),
    zone: "UTC",
  }
}

// The same, but nobody can join after March 2.
pub fn coho() -> Terms {
  Terms { ..steelhead(), species: "Coho", last_day_to_join: march(2) }
}

pub fn pick(player_id: Str, day: Int, made_on: Int = 1) -> Pick {
  Pick { player_id, day: march(day), made_on: march(made_on), at: march(made_on).start_of_day() }
}

pub fn undo(player_id: Str, day: Int, made_on: Int = 1) -> Pick {
  Pick { ..pick(player_id, day, made_on), is_undo: true }
}
