// Turns a section into lines, and words each line in every language.
import ./gaps { Gap }
import ./languages { Frame, Language }
import ./outlines { Outline, Sentence, outline_atoms, outline_negated_groups }
import ./parts { Part }
import ./rules {
  Atom, Definition, Rule, Section, condition_atoms, condition_negated_groups, conditions_of,
}
import ./wording

// A section is drafted in all the languages or in none, so that no draft says less than another.
pub type Draft = complete(List<Line>) | withheld(List<LanguageGap>)

// `position` is [2, 1] for item 2.1, and empty outside a list. There's a text for each language.
pub data Line { position: List<Int>, texts: List<Text> }
pub data LanguageGap { language: Size, gap: Gap }

type PlannedLine { position: List<Int>, frame: Frame, parts: List<Part>, ending: Frame }

pub fn draft(section: Section, all_languages: [Language]) -> Draft {
  // A complete draft has each planned line, as each language words it from its own file alone.
  claim if result is :complete(lines) and plan_lines(section) returns plan {
    lines.size == plan.size and every at, line in lines { line.says(plan[at], all_languages) }
  }

  // It's only withheld with a gap to report, from a language that can't word one of its lines.
  claim if result is :withheld(found) { found.size > 0 }
  claim if result is :withheld(found) and plan_lines(section) returns plan {
    every each in found {
      any planned in plan { each.stops(planned, all_languages) }
    }
  }

  plan = plan_lines(section)
  var lines = List<Line>(), found = List<LanguageGap>()
  for planned in plan {
    invariant if found.is_empty() {
      every at, line in lines { line.says(plan[at], all_languages) }
    }

    (line, lacking) = word_line(planned, all_languages)
    lines.push(line)
    found.append(lacking)
  }

  if found.is_empty() { :complete(lines) } else { :withheld(found) }
}

fn word_line(planned: PlannedLine, all_languages: [Language]) -> (Line, List<LanguageGap>) {
  claim if result.1.is_empty() { result.0.says(planned, all_languages) }
  claim every each in result.1 { each.stops(planned, all_languages) }

  var texts = List<Text>(), found = List<LanguageGap>()
  for at, language in all_languages {
    texts.push(planned.worded(language)) catch e {
      found.append(e.gaps.map(gap => LanguageGap { language: at, gap }))
    }
  }

  (Line { position: planned.position, texts }, found)
}

fn PlannedLine.worded(self, language: Language) -> Text {
  wording.word_sentence(language, @frame, @parts, @ending)
}

fn plan_lines(section: Section) -> List<PlannedLine> {
  claim if section is :rule(rule) and plan_rule(rule) returns plan { result == plan }
  claim if section is :definition(definition) and plan_definition(definition) returns plan {
    result == plan
  }

  match section {
    :rule(rule) => plan_rule(rule)
    :definition(definition) => plan_definition(definition)
  }
}

fn plan_definition(definition: Definition) -> List<PlannedLine> {
  // The lines have its name, and then every atom and negated group of its condition.
  claim atoms_in(result) == condition_atoms(definition.condition)
  claim negated_groups_in(result) == condition_negated_groups(definition.condition)
  claim shapes(result) == outline_shapes(outlines.plan(definition.condition), [], :definition, [
    :name(definition.name, :definition),
  ])

  var lines = List<PlannedLine>()
  outline = outlines.plan(definition.condition)
  add_lines(edit lines, outline, [], :definition, [:name(definition.name, :definition)])
  lines
}

fn plan_rule(rule: Rule) -> List<PlannedLine> {
  // The lines have the outcome, and then every atom and negated group of the `if` and the
  // exceptions.
  claim atoms_in(result)
    == [Atom.fact(rule.outcome)] + conditions_of(rule).flat_map(each => condition_atoms(each))
  claim negated_groups_in(result) == conditions_of(rule).sum(each => condition_negated_groups(each))

  // Each exception has a sentence of its own, and each item is numbered under its own heading.
  claim shapes(result)
    == (if rule.condition is some(condition) {
      outline_shapes(outlines.plan(condition), [], :rule, [
        :sentence(Sentence.of(:fact(rule.outcome))),
      ])
    } else {
      outline_shapes(:sentence(Sentence.of(:fact(rule.outcome))), [], :statement, [])
    }) + rule.exceptions.flat_map(each => outline_shapes(outlines.plan(each), [], :exception, []))

  var lines = List<PlannedLine>()
  outcome: List<Part> = [:sentence(Sentence.of(:fact(rule.outcome)))]
  if rule.condition is some(condition) {
    add_lines(edit lines, outlines.plan(condition), [], :rule, outcome)
  } else {
    lines.push(PlannedLine { position: [], frame: :statement, parts: outcome, ending: :full_stop })
  }

  spec opening = lines
  for at, exception in rule.exceptions {
    invariant atoms_in(lines)
      == atoms_in(opening) + rule.exceptions[..at].flat_map(each => condition_atoms(each))
    invariant shapes(lines)
      == shapes(opening) + rule.exceptions[..at].flat_map(
        each => outline_shapes(outlines.plan(each), [], :exception, [])
      )

    add_lines(edit lines, outlines.plan(exception), [], :exception, [])
  }

  lines
}

// The outline fills the frame's last parameter, after `parts`.
fn add_lines(
  edit lines: List<PlannedLine>,
  outline: Outline,
  position: [Int],
  frame: Frame,
  take parts: List<Part>,
) {
  claim atoms_in(lines) == atoms_in(old lines) + part_atoms(old parts) + outline_atoms(outline)
  claim negated_groups_in(lines)
    == negated_groups_in(old lines)
      + part_negated_groups(old parts)
      + outline_negated_groups(outline)
  claim shapes(lines) == shapes(old lines) + outline_shapes(outline, position, frame, old parts)

  match outline {
    :sentence(sentence) => {
      parts.push(:sentence(sentence))
      lines.push(PlannedLine { position, frame, parts, ending: :full_stop })
    }
    :list(grouping, items) => {
      parts.push(:list_heading(grouping))
      lines.push(PlannedLine { position, frame, parts, ending: :colon })
      spec headed = lines
      for at, item in items {
        invariant atoms_in(lines)
          == atoms_in(headed) + items[..at].flat_map(each => outline_atoms(each))
        invariant shapes(lines) == shapes(headed) + item_shapes(items[..at], position)

        add_lines(edit lines, item, position + [at + 1], :item, [])
      }
    }
  }
}

// The rest of this file says what lines contain, for the claims above.

spec fn Line.says(self, planned: PlannedLine, all_languages: [Language]) -> Bool {
  @position == planned.position
    and @texts.size == all_languages.size
    and every column, text in @texts { planned.is_worded_as(text, all_languages[column]) }
}

spec fn PlannedLine.is_worded_as(self, text: Text, language: Language) -> Bool {
  (@worded(language) returns _) and (if @worded(language) returns worded { worded == text })
}

spec fn LanguageGap.stops(self, planned: PlannedLine, all_languages: [Language]) -> Bool {
  @language < all_languages.size and not (planned.worded(all_languages[@language]) returns _)
}

spec fn atoms_in(lines: [PlannedLine]) -> [Atom] { lines.flat_map(line => part_atoms(line.parts)) }

spec fn part_atoms(parts: [Part]) -> [Atom] {
  parts.flat_map(part => if part is :sentence(sentence) { sentence.atoms() } else { [] })
}

spec fn negated_groups_in(lines: [PlannedLine]) -> Int {
  lines.sum(line => part_negated_groups(line.parts))
}

spec fn part_negated_groups(parts: [Part]) -> Int {
  parts.count(part => part is :list_heading(grouping) and grouping.is_negated)
}

// A PlannedLine, without the limits that code has on its numbers and lists.
spec data Shape { position: List<Int>, frame: Frame, parts: List<Part>, ending: Frame }

spec fn shapes(lines: [PlannedLine]) -> [Shape] {
  lines.map(line => Shape {
    position: line.position,
    frame: line.frame,
    parts: line.parts,
    ending: line.ending,
  })
}

spec fn outline_shapes(outline: Outline, position: [Int], frame: Frame, before: [Part]) -> [Shape] {
  match outline {
    :sentence(sentence) => [
      Shape { position, frame, parts: before + [:sentence(sentence)], ending: :full_stop },
    ]
    :list(grouping, items) => [
      Shape { position, frame, parts: before + [:list_heading(grouping)], ending: :colon },
    ] + item_shapes(items, position)
  }
}

spec fn item_shapes(items: [Outline], heading: [Int]) -> [Shape] {
  if items.is_empty() { return [] }
  item_shapes(items[..items.size - 1], heading)
    + outline_shapes(items[items.size - 1], heading + [items.size], :item, [])
}
