// A candidate is a stretch of a line that may be a credential, and so is worth scoring.
import ./reasons { Reason }
import ./spans { Span }

pub data Candidate {
  value: Span,
  extent: Span,  // The value may really reach this far, so a report hides all of it.
  name: List<u8> = [],
  shape: Reason? = none,
  context_start: Size = 0,  // Words before this don't count as near the value.
}

// Two rules may read the same text differently. The surer one's reading is chosen, and only that
// can be suspected. The other is still weighed, so that an excerpt can hide it in case it's right.
pub data Candidates { chosen: List<Candidate> = [], overruled: List<Candidate> = [] }

pub fn Candidates.overrule(edit self, loses: fn(Candidate) -> Bool) {
  for candidate in replace(edit @chosen, []) {
    if loses(candidate) { @overruled.push(candidate) } else { @chosen.push(candidate) }
  }
}
