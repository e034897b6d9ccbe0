// Since when a plan has been on offer in each language. This goes by counting the plan's changes,
// because the clock can be set back.
import ./plans { Plan }

// It's kept after a withdrawal, so that the count goes on if the plan comes back.
pub data Listing { revision: Int = 0, offered_in: Map<Text, Int> = Map() }

// An offer that's older than the count comes before every revision.
pub fn Listing.offered_since(self, language: Str) -> Int { @offered_in.get(language) else -1 }

pub spec fn Listing.follows(self, before: Listing, earlier: Plan?, later: Plan?) -> Bool {
  @revision == before.revision + 1 and every language: Text {
    if later is some(plan) and plan.translations.has(language) {
      was_on_offer = earlier is some(replaced) and replaced.translations.has(language)
      @offered_since(language)
        == if was_on_offer { before.offered_since(language) } else { @revision }
    }
  }
}

// For the change from one plan to the other, either of which is none if it's withdrawn.
pub fn Listing.next(self, earlier: Plan?, later: Plan?) -> Listing {
  claim result.follows(self, earlier, later)

  revision = @revision + 1
  plan = later else return Listing { revision }
  var offered_in = Map<Text, Int>()
  for language, _ in plan.translations {
    is_kept = earlier?.translations.has(language) else false
    offered_in[language] = if is_kept { @offered_since(language) } else { revision }
  }

  Listing { revision, offered_in }
}
