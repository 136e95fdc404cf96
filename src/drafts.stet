// Turns a rule into lines, and words each line in every language.
import ./gaps { Gap }
import ./languages { Frame, Language }
import ./outlines { Outline, Sentence }
import ./rules { Rule }
import ./wording { Part }

// A rule is drafted in all of the languages or in none, so that no draft can say less than another.
pub type Draft = complete(List<Line>) | withheld(List<LanguageGap>)

// `position` is [2, 1] for item 2.1, and empty outside a list. There's a text for each language.
pub data Line { position: List<Int>, texts: List<Text> }
pub data LanguageGap { language: Size, gap: Gap }

type PlannedLine { position: List<Int>, frame: Frame, parts: List<Part>, ending: Frame }

pub fn draft(rule: Rule, all_languages: [Language]) -> Draft {
  var lines = List<Line>(), found = List<LanguageGap>()
  for planned in plan_lines(rule) {
    var texts = List<Text>()
    for at, language in all_languages {
      texts.push(
        wording.word_sentence(language, planned.frame, planned.parts, planned.ending)
      ) catch e {
        for gap in e.gaps { found.push(LanguageGap { language: at, gap }) }
      }
    }

    lines.push(Line { position: planned.position, texts })
  }

  if lines.all(line => line.texts.size == all_languages.size) {
    :complete(lines)
  } else {
    :withheld(found)
  }
}

fn plan_lines(rule: Rule) -> List<PlannedLine> {
  var lines = List<PlannedLine>()
  outcome: List<Part> = [:sentence(Sentence.of(rule.outcome))]
  if rule.condition is some(condition) {
    add_lines(edit lines, outlines.plan(condition), [], :rule, outcome)
  } else {
    lines.push(PlannedLine { position: [], frame: :statement, parts: outcome, ending: :full_stop })
  }

  for exception in rule.exceptions {
    add_lines(edit lines, outlines.plan(exception), [], :exception, [])
  }

  lines
}

// The outline fills the frame's last parameter, after `parts`.
fn add_lines(
  edit lines: List<PlannedLine>,
  outline: Outline,
  position: [Int],
  frame: Frame,
  take parts: List<Part>,
) {
  match outline {
    :sentence(sentence) => {
      parts.push(:sentence(sentence))
      lines.push(PlannedLine { position, frame, parts, ending: :full_stop })
    }
    :list(grouping, items) => {
      parts.push(:list_heading(grouping))
      lines.push(PlannedLine { position, frame, parts, ending: :colon })
      for at, item in items { add_lines(edit lines, item, position + [at + 1], :item, []) }
    }
  }
}
