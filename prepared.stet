// Conditions whose lists have been encoded, sorted and hashed once, for any number of scans.
import ./keys { Mismatch, Part }
import ./selection { Condition, HeldSelection, Selection, conditions_suit, explains_conditions }

// The selection only suits the parts that it was made for, so the conditions are kept for others.
pub type Prepared {
  pub readonly conditions: List<Condition>,
  parts: List<Part>,
  selection: Selection,
}
  claim conditions_suit(@parts, @conditions) and @selection.is_for(@parts, @conditions)

internal fn Prepared.new(parts: [Part], conditions: [Condition]) -> Prepared fails Mismatch {
  claim succeeds == conditions_suit(parts, conditions)
  claim if fails mismatch { explains_conditions(mismatch, parts, conditions) }
  claim if succeeds { identical(result.conditions, conditions) }
  claim never panics
  claim terminates

  selection = Selection(parts, conditions)
  Prepared { conditions, parts, selection }
}

internal fn Prepared.selection_for(self, parts: [Part]) -> HeldSelection fails Mismatch {
  from self

  claim succeeds == conditions_suit(parts, @conditions)
  claim if fails mismatch { explains_conditions(mismatch, parts, @conditions) }
  claim if succeeds { result.get().is_for(parts, @conditions) }
  claim never panics
  claim terminates

  if parts == @parts { :borrowed(@selection) } else { :own(Selection(parts, @conditions)) }
}
