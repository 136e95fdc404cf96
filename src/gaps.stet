// What a language lacks, in words that its translator can act on.
import ./languages { Kind }

pub data Gap { kind: Kind, name: Text, lack: Lack }

pub type Lack =
  | entry
  | parameters(needed: Int)
  | form(tags: List<Text>)
  | feature(category: Text)
  | sound(next_word: Text)
  | separation(excerpt: Text)
  | negation

// Whether another gap could be its cause. A missing noun leaves its article without a gender, say.
pub fn Gap.may_be_secondary(self) -> Bool { @lack is :feature(_) | :sound(_) }

pub fn Gap.message(self) -> Text {
  problem = match @lack {
    :entry => "is missing"
    :parameters(needed) => "needs {needed.with_noun("parameter", "parameters")} to match the rules"
    :form([]) => "has no forms"
    :form(tags) => "has no form for `{tags.join(" ")}`"
    :feature(category) => "depends on `{category}`, which no noun or pattern has given it"
    :sound(next_word) => "depends on how `{next_word}` begins, which no `before` line says"
    :separation(excerpt) => "would read as another amount in `{excerpt}`"
    :negation => "has a negative that would read like its positive"
  }

  "{@kind.name} `{@name}` {problem}"
}
