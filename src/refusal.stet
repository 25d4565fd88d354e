// Why a well-formed request can be refused.
import error

pub type Refusal =
  | label_taken
  | serial_taken
  | not_the_previous_revision
  | too_many_revisions
  | no_such_drawing
  | runs_overlap
  | too_large

// The case's name is the error's code.
pub fn Refusal.to_error(self) -> error.Error { error.new(409, message(self), code: "{self}") }

table message(refusal: Refusal) -> error.Sentence {
  :label_taken               => "The part already has a revision with that label."
  :serial_taken              => "Another revision takes effect at that serial number."
  :not_the_previous_revision => "A revision can only replace the one just before it."
  :too_many_revisions        => "The part has too many revisions."
  :no_such_drawing           => "One of the drawings hasn't been uploaded."
  :runs_overlap              => "Another run has some of those serial numbers."
  :too_large                 => "The mechanism has too many pieces, or they're nested too deeply."
}
