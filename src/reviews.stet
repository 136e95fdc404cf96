// Puts together all that a run prints: the drafts, and what the translators have left to do.
import ./drafts
import ./languages { Language }
import ./layout
import ./policies { Policy }

pub data Review { page: Text, missing: List<Text> }

pub fn review(policy: Policy, all_languages: [Language], column_width: Int? = none) -> Review {
  // Something is reported just when a section has a gap. The exit code goes by this.
  claim result.missing.is_empty() == every section in policy.sections {
    drafts.draft(section, policy.definitions, all_languages) is :complete(_)
  }

  codes = all_languages.map(language => language.code)
  var bodies = List<Text>(), has_gap = List<Bool>()
  var waiting = Map<(Size, Text), Set<Text>>()  // By language and gap.
  for done, section in policy.sections {
    invariant waiting.is_empty() == every earlier in policy.sections[..done] {
      drafts.draft(earlier, policy.definitions, all_languages) is :complete(_)
    }

    draft = drafts.draft(section, policy.definitions, all_languages)
    has_gap.push(draft is :withheld(_))
    body = match draft {
      :complete(lines) if column_width is some(width) => layout.side_by_side(codes, lines, width)
      :complete(lines) => layout.stacked(codes, lines)
      :withheld(found) => {
        for each in found {
          waiting.get_or_insert((each.language, each.gap.message()), Set()).add(section.name())
        }

        lacking = Set.of(found.map(each => each.language)).keys().sorted().map(at => codes[at])
        "\nNOT DRAFTED: wording is missing in {lacking.join(", ")}.\n"
      }
    }

    bodies.push(body)
  }

  is_withheld = policy.withheld(has_gap)
  var printed = List<Text>()
  for at, body in take bodies {
    heading = "== {policy.sections[at].name()} =="
    if is_withheld[at] and not has_gap[at] {
      causes = Set.of(policy.cited[at].filter(other => is_withheld[other])).keys()
      names = causes.map(other => policy.sections[other].name())
      printed.push("{heading}\n\nNOT DRAFTED: it depends on {names.join(", ")}.\n")
    } else {
      printed.push("{heading}\n{body}")
    }
  }

  missing = waiting.entry_list().sorted_by(entry => entry.key.0).map(entry => {
    "{codes[entry.key.0]}: {entry.key.1} (for {entry.value.keys().join(", ")})"
  })

  Review { page: printed.join("\n"), missing }
}
