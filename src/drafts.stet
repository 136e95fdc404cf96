// Turns a rule into lines, and words each line in every language.
import ./gaps { Gap }
import ./languages { Frame, Language }
import ./outlines { Outline, Sentence, outline_facts, outline_negations }
import ./rules { Condition, Fact, Rule, condition_facts, condition_negations }
import ./wording { Part }

// A rule is drafted in all of the languages or in none, so that no draft can say less than another.
pub type Draft = complete(List<Line>) | withheld(List<LanguageGap>)

// `position` is [2, 1] for item 2.1, and empty outside a list. There's a text for each language.
pub data Line { position: List<Int>, texts: List<Text> }
pub data LanguageGap { language: Size, gap: Gap }

type PlannedLine { position: List<Int>, frame: Frame, parts: List<Part>, ending: Frame }

pub fn draft(rule: Rule, all_languages: [Language]) -> Draft {
  var lines = List<Line>(), found = List<LanguageGap>()
  for planned in plan_lines(rule) {
    var texts = List<Text>()
    for at, language in all_languages {
      texts.push(
        wording.word_sentence(language, planned.frame, planned.parts, planned.ending)
      ) catch e {
        for gap in e.gaps { found.push(LanguageGap { language: at, gap }) }
      }
    }

    lines.push(Line { position: planned.position, texts })
  }

  if lines.all(line => line.texts.size == all_languages.size) {
    :complete(lines)
  } else {
    :withheld(found)
  }
}

fn plan_lines(rule: Rule) -> List<PlannedLine> {
  // The lines have the outcome, and then every fact and negation of the `if` and the exceptions.
  claim facts_in(result)
    == [rule.outcome] + conditions_of(rule).flat_map(each => condition_facts(each))
  claim negations_in(result) == conditions_of(rule).sum(each => condition_negations(each))

  // Each exception has a sentence of its own, and each item is numbered under its own heading.
  claim shapes(result)
    == (if rule.condition is some(condition) {
      outline_shapes(outlines.plan(condition), [], :rule, [:sentence(Sentence.of(rule.outcome))])
    } else {
      outline_shapes(:sentence(Sentence.of(rule.outcome)), [], :statement, [])
    }) + rule.exceptions.flat_map(each => outline_shapes(outlines.plan(each), [], :exception, []))

  var lines = List<PlannedLine>()
  outcome: List<Part> = [:sentence(Sentence.of(rule.outcome))]
  if rule.condition is some(condition) {
    add_lines(edit lines, outlines.plan(condition), [], :rule, outcome)
  } else {
    lines.push(PlannedLine { position: [], frame: :statement, parts: outcome, ending: :full_stop })
  }

  spec opening = lines
  for at, exception in rule.exceptions {
    invariant facts_in(lines)
      == facts_in(opening) + rule.exceptions[..at].flat_map(each => condition_facts(each))
    invariant shapes(lines)
      == shapes(opening) + rule.exceptions[..at].flat_map(
        each => outline_shapes(outlines.plan(each), [], :exception, [])
      )

    add_lines(edit lines, outlines.plan(exception), [], :exception, [])
  }

  lines
}

// The outline fills the frame's last parameter, after `parts`.
fn add_lines(
  edit lines: List<PlannedLine>,
  outline: Outline,
  position: [Int],
  frame: Frame,
  take parts: List<Part>,
) {
  claim facts_in(lines) == facts_in(old lines) + part_facts(old parts) + outline_facts(outline)
  claim negations_in(lines)
    == negations_in(old lines) + part_negations(old parts) + outline_negations(outline)
  claim shapes(lines) == shapes(old lines) + outline_shapes(outline, position, frame, old parts)

  match outline {
    :sentence(sentence) => {
      parts.push(:sentence(sentence))
      lines.push(PlannedLine { position, frame, parts, ending: :full_stop })
    }
    :list(grouping, items) => {
      parts.push(:list_heading(grouping))
      lines.push(PlannedLine { position, frame, parts, ending: :colon })
      spec headed = lines
      for at, item in items {
        invariant facts_in(lines)
          == facts_in(headed) + items[..at].flat_map(each => outline_facts(each))
        invariant shapes(lines) == shapes(headed) + item_shapes(items[..at], position)

        add_lines(edit lines, item, position + [at + 1], :item, [])
      }
    }
  }
}

// The rest of this file says what lines contain, for the claims above.

spec fn conditions_of(rule: Rule) -> [Condition] {
  if rule.condition is some(condition) { [condition] + rule.exceptions } else { rule.exceptions }
}

spec fn facts_in(lines: [PlannedLine]) -> [Fact] { lines.flat_map(line => part_facts(line.parts)) }

spec fn part_facts(parts: [Part]) -> [Fact] {
  parts.flat_map(part => if part is :sentence(sentence) { sentence.facts() } else { [] })
}

spec fn negations_in(lines: [PlannedLine]) -> Int { lines.sum(line => part_negations(line.parts)) }

spec fn part_negations(parts: [Part]) -> Int {
  parts.count(part => part is :list_heading(grouping) and grouping.is_negated)
}

// A PlannedLine, without the limits that code has on its numbers and lists.
spec data Shape { position: List<Int>, frame: Frame, parts: List<Part>, ending: Frame }

spec fn shapes(lines: [PlannedLine]) -> [Shape] {
  lines.map(line => Shape {
    position: line.position,
    frame: line.frame,
    parts: line.parts,
    ending: line.ending,
  })
}

spec fn outline_shapes(outline: Outline, position: [Int], frame: Frame, before: [Part]) -> [Shape] {
  match outline {
    :sentence(sentence) => [
      Shape { position, frame, parts: before + [:sentence(sentence)], ending: :full_stop },
    ]
    :list(grouping, items) => [
      Shape { position, frame, parts: before + [:list_heading(grouping)], ending: :colon },
    ] + item_shapes(items, position)
  }
}

spec fn item_shapes(items: [Outline], heading: [Int]) -> [Shape] {
  if items.is_empty() { return [] }
  item_shapes(items[..items.size - 1], heading)
    + outline_shapes(items[items.size - 1], heading + [items.size], :item, [])
}
