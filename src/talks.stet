// What `settle` works on, whole or one topic at a time.
import ./articles { Article, have_own_numbers }
import ./proposals { Proposal }

// A draft, and the proposals that may be added to it. All that they need is in one or the other.
pub data Talks { draft: List<Article>, proposals: List<Proposal> }

pub spec fn Talks.is_well_numbered(self) -> Bool {
  have_own_numbers(@draft) and every proposal in @proposals { have_own_numbers(proposal.wordings) }
}
