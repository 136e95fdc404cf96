// What a language lacks, in words that its translator can act on.
import ./languages { Kind, Mismatch }

// A sentence can't be worded until these are filled.
pub data Incomplete { gaps: List<Gap> }

// `kind` and `name` say where a lookup failed, and `faults` which other entries may be to blame.
pub data Gap { kind: Kind, name: Text, lack: Lack, faults: List<Fault> = [] }

// An entry's row places a parameter, and asks for the wrong tag or for none.
pub data Fault { kind: Kind, name: Text, parameter: Text, mismatch: Mismatch }

pub type Lack =
  | entry
  | parameters(needed: Int)
  | form(tags: List<Text>)
  | feature(category: Text)
  | sound(next_word: Text)
  | separation(excerpt: Text)
  | negation
  | joined_name(name: Text)

pub fn Gap.message(self) -> Text {
  problem = match @lack {
    :entry => "is missing"
    :parameters(needed) => "needs {needed.with_noun("parameter", "parameters")} to match the rules"
    :form([]) => "has no forms"
    :form(tags) => "has no form for `{tags.join(" ")}`"
    :feature(category) => "depends on `{category}`, which no noun or pattern has given it"
    :sound(next_word) => "depends on how `{next_word}` begins, which no `before` line says"
    :separation(excerpt) => "would read as another amount in `{excerpt}`"
    :negation => "has a negative that would read like its positive"
    :joined_name(name) => "would have a letter or a digit joined to the name `{name}`"
  }

  faults = @faults.map(fault => ", and {fault.message()}").join("")
  "{@kind.name} `{@name}` {problem}{faults}"
}

fn Fault.message(self) -> Text {
  asked = if @mismatch.tag is some(tag) { "as `{tag}`" } else { "with no `{@mismatch.category}`" }
  "{@kind.name} `{@name}` places `{@parameter}` {asked}"
}
