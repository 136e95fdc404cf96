// The project's own files, for tests to run on.
pub const german: Str = embed "../../languages/de.lang"
pub const french: Str = embed "../../languages/fr.lang"
pub const italian: Str = embed "../../languages/it.lang"
pub const romansh: Str = embed "../../languages/rm.lang"
pub const small_italian: Str = embed "../../test/data/small.lang"

pub const theft: Str = embed "../../examples/theft.rules"
pub const sample_policy: Str = embed "../../examples/policy.rules"
pub const policy_drafts: Str = embed "../../examples/policy.txt"

// A fact for each verb of the four languages, with X for any noun.
pub const shipped_facts: List<Text> = [
  "bears_deductible(X, CHF 1)",
  "causes_intentionally(X, X)",
  "covers(X, X)",
  "covers_up_to(X, X, 2 day)",
  "exceeds(X, 1 day)",
  "leaves_open(X, X)",
  "located_in(X, X)",
  "locked(of(X, X))",
  "notifies(X, X)",
  "pays(X, X)",
  "reduces_by(X, X, 1 percent)",
  "reports_within(X, X, 1 hour)",
  "stolen(X)",
  "unoccupied_over(X, 2 hour)",
]
