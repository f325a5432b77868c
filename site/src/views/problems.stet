// Why a form can't be saved, in the whip's words.
import unicode
import ../desk
import ../rules/house { SafetyMargin, max_safety_margin }
import ../rules/sitting { Refusal }
import ../rules/spelling { as_shown, is_filled }

// Something that's wrong with what was typed, before the rules see it.
pub data Problem { message: Text }

// Returns the text without the space round it, or fails with `message` if nothing would show.
pub fn required(typed: Str, message: Str) -> Text {
  text = unicode.trim(typed)
  if not is_filled(as_shown(text)) { fail Problem { message } }
  text
}

// A field that's left blank gives none.
pub fn read_safety_margin(typed: Str) -> SafetyMargin? {
  text = unicode.trim(typed)
  if text.is_empty() { return none }
  if text.to_int() is some(number) and SafetyMargin.of(number) is some(margin) { return margin }
  fail Problem { message: "A safety margin is a whole number from 1 to {max_safety_margin}." }
}

// A form holds a copy of what it edits. Another tab may have changed that since, or opened a day in
// which the same id means something else, and saving the copy would undo its work.
pub fn check_unchanged<T: Equal>(shown: T, current: T?) {
  now = current else fail Refusal.gone
  if now != shown {
    fail Problem {
      message: "That has just been changed in another tab. Cancel, and open it again.",
    }
  }
}

// Runs a form's `save`, and returns what stopped it, if anything did.
pub fn attempt(save: fn() fails Problem | Refusal) -> Text? {
  save() catch failure {
    return match failure {
      Problem(problem) => problem.message
      Refusal(refusal) => explain(refusal)
    }
  }

  none
}

fn explain(refusal: Refusal) -> Text {
  match refusal {
    :name_taken => "Another member already has that name."
    :too_few_seats(side) => {
      named = desk.book.sitting.named(side).with_noun("named member", "named members")
      "{desk.book.sitting.party(side).name} has {named} already, and each member needs a seat."
    }
    :overlapping(request) => "They've already asked to be away {request.span.describe()}."
    :gone => "That has just been removed in another tab."
    :out_of_ids => "Nothing more can be added to this day. Start a new one."
  }
}

pub view ProblemNote(problem: Text?) {
  if problem is some(message) { <p class="alert danger" role="alert">{message}</p> }
}
