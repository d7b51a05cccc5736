// What a pool is about, and what's at stake in it. A form shows the message after each `where`.
import time
import time { Date }
import unicode

pub type Species = Text
  where not it.is_blank() and it.char_count() <= 40, "Name a species, in up to 40 characters."

// Two pools or headings are for the same species if their keys are equal. A pasted name may have a
// no-break space, and a spreadsheet may wrap a heading.
pub fn species_key(name: Str) -> Text {
  unicode.name_key(unicode.split_where(name, c => c.is_space()).join(""))
}

pub type Target = Int where 1 <= it <= 100_000_000, "Enter a target from 1 to 100,000,000 fish."
pub type Prize = Int where 1 <= it <= 1_000_000, "Enter a prize from 1 to 1,000,000 points."

pub data Terms {
  species: Species,
  target: Target,
  prize: Prize,

  // Counts and guesses are for the days from the first to the last, including both.
  first_day: Date,
  last_day: Date,
  last_day_to_join: Date? = none,

  // The station's time zone, such as America/Anchorage, which decides what day it is.
  zone: Text,
}

pub fn Terms.season(self) -> Int { @first_day.year }

pub fn Terms.title(self) -> Text { "{@species} {@season()}" }

pub fn Terms.covers(self, day: Date) -> Bool { @first_day <= day <= @last_day }

pub fn Terms.covers_season_of(self, other: Terms) -> Bool {
  @first_day <= other.first_day and other.last_day <= @last_day
}

pub fn Terms.is_closed_to_newcomers(self, today: Date) -> Bool {
  @last_day_to_join is some(last_day) and today > last_day
}

// What players rely on when they claim a day.
pub fn Terms.stakes(self) -> (Target, Prize, Text) { (@target, @prize, @zone) }

pub fn Terms.day_count(self) -> Int { time.days_between(@first_day, @last_day) + 1 }

// The days of the season that can have a count by now.
pub fn Terms.days_begun(self, today: Date) -> List<Date> {
  @first_day.through(min(today, @last_day))
}
