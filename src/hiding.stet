// Chooses which small owners to leave out of the report. Nothing here affects a verdict.
import ./assessment { Assessment, Finding }
import ./fraction { Fraction }

pub data Selection { shown: List<Finding>, hidden_count: Int }

// With no limit, every owner is shown.
pub fn select(found: Assessment, limit: Fraction?) -> Selection {
  shown = found.owners.filter(owner => not is_hidden(owner, limit))
  Selection { shown, hidden_count: found.owners.size - shown.size }
}

// The report calls hidden owners cleared, so being small isn't enough. A small owner can cross the
// threshold by control or if the limit is above it, and an alike name can make a large one look
// small.
fn is_hidden(owner: Finding, limit: Fraction?) -> Bool {
  limit is some(percent)
    and owner.holding.is_below(percent)
    and owner.verdict == :cleared
    and not owner.is_behind_alike_name
}
