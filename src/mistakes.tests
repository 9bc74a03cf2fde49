// What the tests of several modules share.
import ./source { Mistake }

// Returns the line and the message of the mistake that `attempt` fails with. A mistake in the file
// as a whole is on line 0.
pub fn mistake_from(attempt: fn() fails Mistake) -> Text {
  attempt() catch e { return "{e.line else 0}: {e.message}" }
  "no mistake"
}
