// The project's own files, for tests to run on.
pub const german: Str = embed "../../languages/de.lang"
pub const french: Str = embed "../../languages/fr.lang"
pub const italian: Str = embed "../../languages/it.lang"
pub const romansh: Str = embed "../../languages/rm.lang"
pub const small_italian: Str = embed "../../test/data/small.lang"

pub const theft: Str = embed "../../examples/theft.rules"
pub const sample_policy: Str = embed "../../examples/policy.rules"
pub const policy_drafts: Str = embed "../../examples/policy.txt"
