// Saving a change that can later be reversed.
//
// If a call's replies are lost, Stet takes the same call for another try at it, and the server
// repeats its answer and saves nothing. That's only right while the change still stands.
import calls
import notices
import ../../src/saves

// The calls that the server has neither accepted nor refused, as far as this page has heard.
//
// One that's given up on stays in this count until the page is reloaded. Stet may take a call that
// comes hours later for another try at it, and no later answer says that it has stopped doing so.
// That only costs each later save a few queries.
var unanswered = 0

// What the server's answer to a call turns out to mean.
type Meaning =
  | stands      // Things are as the call asked.
  | old_answer  // It was an earlier try's, whose change is gone, and this call saved nothing.
  | overtaken   // This call was saved, and its change has gone already.
  | unknown     // The server couldn't be asked.

const changed_since = "That has been changed since it was saved. Check it, and try again."

// `send` calls the mutation. `stands` is given its answer, and asks the server whether things are
// now as the call asked.
pub fn carry_out<T>(
  send: fn() -> T fails calls.CallError,
  stands: fn(T) -> Bool fails calls.CallError,
) -> T {
  if @unanswered == 0 { return await answer_to(send) }

  saves_before = await Server.saves.count()
  answer = await answer_to(send)
  meaning = await meaning_of(answer, stands, saves_before) catch _ { Meaning.unknown }
  if meaning is not :stands { dismiss_saved_notices() }
  match meaning {
    :stands => answer

    // Now that the earlier try has been answered, Stet sends this as a new call.
    :old_answer => await answer_to(send)

    // Sending it again would save one press twice.
    :overtaken => fail calls.invalid(changed_since)
    :unknown => fail calls.refusal(:uncertain)
  }
}

fn meaning_of<T>(
  answer: T,
  stands: fn(T) -> Bool fails calls.CallError,
  saves_before: Int,
) -> Meaning {
  if await stands(answer) { return :stands }
  if await Server.saves.count() == saves_before { :old_answer } else { :overtaken }
}

// Sends the call, and counts it as unanswered until it's accepted or refused.
fn answer_to<T>(send: fn() -> T fails calls.CallError) -> T {
  @unanswered += 1
  answer = await send() catch e {
    if e.kind is :invalid | :forbidden | :not_found { @unanswered -= 1 }
    fail e
  }

  @unanswered -= 1
  answer
}

// Stet says of another try that "it's been saved only once", which misleads if its change is gone.
fn dismiss_saved_notices() {
  for notice in notices.all.filter(it => it.kind is :saved) { notice.choose(:dismiss) }
}
