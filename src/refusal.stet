// Why a well-formed request can be refused.
import error

pub type Refusal =
  | label_taken
  | serial_taken
  | not_the_previous_revision
  | too_many_revisions
  | no_such_drawing
  | drawing_in_use
  | revision_was_fitted
  | runs_overlap
  | too_large
  | too_many_repairs
  | no_such_position
  | wrong_part
  | no_such_revision
  | contents_serial_needed
  | wrong_contents_serial
  | already_voided

// The case's name is the error's code.
pub fn Refusal.to_error(self) -> error.Error { error.new(409, message(self), code: "{self}") }

table message(refusal: Refusal) -> error.Sentence {
  :label_taken               => "The part already has a revision with that label."
  :serial_taken              => "Another revision takes effect at that serial number."
  :not_the_previous_revision => "A revision can only replace the one just before it."
  :too_many_revisions        => "The part has too many revisions."
  :no_such_drawing           => "One of the drawings hasn't been uploaded."
  :drawing_in_use            => "A revision has that drawing."
  :revision_was_fitted       => "A repair fitted this revision."
  :runs_overlap              => "Another run has some of those serial numbers."
  :too_large                 => "The mechanism has too many pieces, or they're nested too deeply."
  :too_many_repairs          => "The chair has too many repairs."
  :no_such_position          => "The chair has no such position now."
  :wrong_part                => "That position takes a different part."
  :no_such_revision          => "The part has no such revision."
  :contents_serial_needed    => "An assembly needs a contents_serial, to say what's inside it."
  :wrong_contents_serial     => "That revision isn't in effect at contents_serial."
  :already_voided            => "That repair has already been voided."
}
