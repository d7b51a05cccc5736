// What the server saves. Rows are held in memory, and each change is synced to a log on disk before
// the reply is sent. rules.stet has the rules that every change has to follow.
part rules

import time { Date }
import tzdata
import unicode
import server/members
import server/saved_state
import server/store
import ../share/run
import ../share/run { DailyCount, Fish }
import ../share/terms { Terms }
import ./board { Board, Pick }
import ./roles { Role }
import ./saves

// A form shows the message that follows each `where`. A name that's only invisible characters fits
// this type, since one may have been saved, but nobody is given one now.
pub type UserName = Text
  where not it.is_blank() and it.char_count() <= 100, "Enter a name of up to 100 characters."

// Two names are the same if their keys are equal. An invisible character can't tell them apart.
pub fn name_key(name: Str) -> Text {
  unicode.name_key(unicode.split_where(name, c => is_invisible(c)).join(""))
}

// What shows depends on the font, so this can't be every such character. The last two are the
// object replacement character and the blank Braille pattern.
fn is_invisible(c: Char) -> Bool {
  c.is_space()
    or unicode.is_default_ignorable(c)
    or unicode.category(c) is :control | :format
    or c is '\u{fffc}' | '\u{2800}'
}

// This isn't unique, since accounts that shared a name before names had to differ still do.
pub data NameIndexes { name_key: store.Index<Text> }

pub NameIndexes is store.Indexes<Text, UserName> {
  fn add_keys(edit self, _id: Text, name: UserName) { @name_key.add(name_key(name)) }
}

pub data Pool { terms: Terms, is_called_off: Bool = false }

// The date at the pool's station.
pub fn Pool.today(self, now: Moment) -> Date {
  zone = tzdata.load(@terms.zone) else panic("a zone is checked before it's saved")
  zone.to_local(now).date
}

// A figure that a technician entered or imported for a day.
pub data Entry { fish: Fish, technician_id: Text, at: Moment, is_from_sheet: Bool = false }

// `replaced` has the figures that have been corrected, oldest first.
pub data Count { latest: Entry, replaced: List<Entry> = [] }

pub fn Count.corrected_to(self, entry: Entry) -> Count {
  Count { latest: entry, replaced: @replaced + [@latest] }
}

// An edit of a pool's terms, or its calling off.
pub data Revision { from: Pool, to: Pool, editor_id: Text, at: Moment }

// Everyone who is signed in may see all of these rows.
pub type State {
  // By user id. Show these to others, and not email addresses.
  pub names: store.Table<Text, UserName, store.InMemory, NameIndexes> = store.Table(),
  pub pools: store.Table<Text, Pool> = store.Table(),            // by id
  pub counts: store.Table<(Text, Date), Count> = store.Table(),  // by pool and day

  // Every claim, move and undo, by pool. Each pool's are numbered from 0, oldest first.
  pub picks: store.Table<(Text, Int), Pick> = store.Table(),

  // Every change to a pool after it was opened, numbered in the same way.
  pub revisions: store.Table<(Text, Int), Revision> = store.Table(),

  // Who last sent each invitation, by the invited user's id. The oldest invitations have no row,
  // and a row may be for one that has since been accepted.
  pub inviters: store.Table<Text, Text> = store.Table(),

  // How many changes each user has saved, by their id. saves.stet says why.
  pub save_counts: store.Table<Text, Int> = store.Table(),
}

pub State is store.Tables

// A pool's counts, in order of date.
pub fn State.daily_counts(self, pool_id: Str) -> List<DailyCount> {
  // It has the latest figure for each of this pool's counted days, and nothing else.
  claim every count in result { @counts.row((pool_id, count.day))?.latest.fish == count.fish }
  claim every day: Date {
    @counts.row((pool_id, day)) is none or any count in result { count.day == day }
  }

  claim run.is_in_order(result)

  @counts.all()
    .under(pool_id)
    .to_list()
    .map(((key, count)) => DailyCount { day: key.1, fish: count.latest.fish })
}

// A pool's claims, moves and undos, oldest first.
pub fn State.picks_in(self, pool_id: Str) -> List<Pick> {
  claim result.size == @picks.count_under(pool_id)
  claim every number, pick in result { @picks.row((pool_id, number)) == pick }

  List.filled_by(
    @picks.count_under(pool_id),
    number => @picks.get((pool_id, number)) else panic("picks are numbered from 0"),
  )
}

pub fn State.has_picks(self, pool_id: Str) -> Bool { @picks.count_under(pool_id) > 0 }

pub fn State.has_counts(self, pool_id: Str) -> Bool { @counts.count_under(pool_id) > 0 }

pub const database = saved_state.Database<State>.new()

// Users sign in with an email address that they've shown is theirs. Their session is in a cookie.
pub const store_options: saved_state.Options = saved_state.Options {
  members: members.Options {
    token_transport: :cookie,
    names: :confirmed_emails,
    // So that an admin who leaves can be removed by another. Any admin can then demote or disable
    // the rest.
    top_role: Role.admin.rank(),
  },
}
