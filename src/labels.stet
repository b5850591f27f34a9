// A label is the spelling and the hint that tell a sense from every other.
import error
import json { Json }
import ./wording { Hint, Spelling }

pub data Label is Json { spelling: Spelling, hint: Hint = "" }

// Two labels are the same if their keys are. Each sense's key is saved beside its label.
pub data LabelKey { spelling: Text, hint: Text }

pub fn LabelKey.new(spelling: Str, hint: Str) -> LabelKey {
  LabelKey { spelling: wording.key(spelling), hint: wording.key(hint) }
}

pub fn Label.key(self) -> LabelKey { LabelKey(@spelling, @hint) }

// Returns the label that a mark's or a merge's body names, or none if it names none. A spelling by
// itself means that there was no hint.
//
// Each of those bodies declares the two fields itself. Sharing them by `format.Flat` would change
// which field a body with several faults is refused for.
pub fn named(spelling: Spelling?, hint: Hint?) -> Label? {
  if spelling is none and hint is not none {
    fail error.bad_request("A hint needs a spelling beside it.")
  }

  Label { spelling: try spelling, hint: hint else "" }
}
