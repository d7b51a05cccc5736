// The season's calendar, which shows who has each day. Pressing a free one claims it or moves
// there.
import calls
import calls { Seen }
import locale
import time { Date, YearMonth }
import widgets/dialog
import widgets/toasts
import ../../src/picks
import ../../src/picks { PickOffer }
import ../../src/reports
import ../../src/reports { PoolReport }
import ./saving
import ./wording

pub view DayPicker(pool: PoolReport) {
  live decision = calls.deciding_on(pool.offer)
  live months = pool.terms.first_day.year_month().through(pool.terms.last_day.year_month())

  <p class="muted">{advice(pool)}</p>
  <div id="calendar" class="months" tabindex="-1">
    for month in @months key "{month}" {
      <Month
        pool={pool}
        month={month}
        on.choose={
          if await confirm_pick(pool, value) {
            await take_day(pool.id, value, @decision.seen)
            toasts.show("{wording.day(value)} is yours.", kind: :success)
          }
        }
      />
    }
  </div>
}

fn take_day(pool_id: Text, day: Date, seen: Seen<PickOffer>) {
  await saving.carry_out(
    () => await Server.picks.take_day(pool_id, day, seen),
    stands: _ => (await Server.reports.pool(pool_id)).me?.day == day,
  )
}

fn advice(pool: PoolReport) -> Text {
  if pool.refusal is some(reason) { return reason }
  me = pool.me else return "Choose any free day after today. Your first claim costs nothing."
  "Choose any free day after today. Moving halves your {wording.points(me.points)} to {pool.offer.points.with_commas()}."
}

const cutoff = "It won't count if the target is reached today."

fn confirm_pick(pool: PoolReport, day: Date) -> Bool {
  (to, points) = (wording.day(day), wording.points(pool.offer.points))
  if pool.me is some(me) {
    from = wording.day(me.day)
    await dialog.confirm(
      "Move from {from} to {to}?",
      detail: "You'll play for {points} instead of {me.points.with_commas()}, and give up {from}. {cutoff} You can undo it within five minutes, if {from} is still free.",
      accept: "Move my guess",
    )
  } else {
    await dialog.confirm(
      "Claim {to}?",
      detail: "You'll play for {points}. Each later move halves that. {cutoff}",
      accept: "Claim this day",
    )
  }
}

view Month(pool: PoolReport, month: YearMonth, on.choose: Date) {
  live week_start = locale.first_weekday()
  live blanks = (month.first_day().weekday() - @week_start).floor_mod(7)

  <div>
    <h3>{locale.date(month.first_day(), :month_and_year)}</h3>
    <div class="weeks">
      for i in 0..7 {
        <span class="weekday" aria-hidden="true">
          {locale.weekday_name((@week_start - 1 + i) % 7 + 1, short: true)}
        </span>
      }
      for _ in 0..@blanks { <span class="blank"></span> }
      for day in month.first_day().through(month.last_day()) key day.day {
        <Day pool={pool} day={day} on.choose={await on.choose(day)}/>
      }
    </div>
  </div>
}

view Day(pool: PoolReport, day: Date, on.choose) {
  live owner = pool.players.first_where(player => player.day == day)
  live is_free =
    @owner is none and pool.refusal is none and day > pool.today and pool.terms.covers(day)
  live note = if day == pool.target_day {
    "Target"
  } else if day == pool.today {
    "Today"
  } else {
    ""
  }

  <button
    class="plain day"
    class.taken={@owner is not none}
    class.mine={@owner?.is_me == true}
    class.target={day == pool.target_day}
    aria-current={if day == pool.today { "date" }}
    aria-label={
      if @owner is some(owner) {
        "{wording.day(day)}, held by {owner.name}"
      } else {
        wording.day(day)
      }
    }
    title={@owner?.name}
    disabled={not @is_free}
    on.click={await on.choose()}
  >
    <span>"{day.day}"</span>
    <small>
      {if @owner is some(owner) { wording.short_name(owner) } else { @note }}
    </small>
  </button>
}
