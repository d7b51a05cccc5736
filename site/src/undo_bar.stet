// The offer to undo a move, for the five minutes after it.
import icons { Icon }
import time { Date }
import widgets/toasts
import ../../src/reports
import ../../src/undos
import ../../src/undos { Move, UndoOffer }
import ./saving
import ./wording

pub view UndoBar(pool_id: Text, today: Date, offer: UndoOffer) {
  var is_time_up = false

  // The server withdraws the offer too, but the page may be out of touch with it.
  task count_down {
    restart on offer.time_left

    @is_time_up = false
    await sleep(offer.time_left)
    @is_time_up = true
  }

  if @is_time_up { return }
  <div class="undo">
    <p role="status">{describe(offer, today)}</p>
    if offer.obstacle is none {
      <button
        on.click={
          back_on = wording.day(offer.latest.from)
          await undo(pool_id, offer.latest)
          toasts.show("You're back on {back_on}.", kind: :success)
        }
      >
        <Icon name={icons.undo_2}/>"Undo my move"
      </button>
    }
  </div>
}

fn undo(pool_id: Text, latest: Move) {
  await saving.carry_out(
    () => await Server.undos.undo_move(pool_id, latest.number),
    stands: _ => (await Server.reports.pool(pool_id)).me?.day == latest.from,
  )
}

fn describe(offer: UndoOffer, today: Date) -> Text {
  if offer.obstacle is some(reason) { return reason }
  (from, to) = (wording.day(offer.latest.from), wording.day(offer.latest.to))
  advice = "You moved to {to}. For five minutes, you can go back to {from} and {wording.points(offer.points)}."

  // An undo on its move's own day is only set aside along with the move, which comes to the same.
  if today == offer.latest.made_on { return advice }
  "{advice} An undo won't count if the target is reached today."
}
