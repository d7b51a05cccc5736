// Saving a change that can later be reversed.
//
// If a call's replies are lost, Stet takes the same call for another try at it, and the server
// repeats its answer and saves nothing. That's only right while the change still stands.
import calls
import notices
import ../../src/saves

// The calls that the server has neither accepted nor refused, as far as this page has heard.
var unanswered = 0

const changed_since = "That has been changed since it was saved. Check it, and try again."

// `send` calls the mutation. `stands` is given its answer, and asks the server whether things are
// now as the call asked.
pub fn carry_out<T>(
  send: fn() -> T fails calls.CallError,
  stands: fn(T) -> Bool fails calls.CallError,
) -> T {
  if @unanswered == 0 { return await answer_to(send) }

  saves_before = await Server.saves.count()
  answer = await answer_to(send)
  is_old_answer = {
    if await stands(answer) { return answer }
    await Server.saves.count() == saves_before
  } catch _ {
    dismiss_saved_notices()
    fail calls.refusal(:uncertain)
  }

  dismiss_saved_notices()

  // If this press was itself saved and then reversed, sending it again would save it twice.
  if not is_old_answer { fail calls.invalid(changed_since) }
  await answer_to(send)
}

fn answer_to<T>(send: fn() -> T fails calls.CallError) -> T {
  @unanswered += 1
  answer = await send() catch e {
    if e.kind is :invalid | :forbidden | :not_found { @unanswered -= 1 }
    fail e
  }

  @unanswered -= 1
  answer
}

// Stet says of another try that "it's been saved only once".
fn dismiss_saved_notices() {
  for notice in notices.all.filter(it => it.kind is :saved) { notice.choose(:dismiss) }
}
