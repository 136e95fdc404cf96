// Puts together all that a run prints: the drafts, and what the translators have left to do.
import ./drafts
import ./languages { Language }
import ./layout
import ./rules { Rule }

pub data Review { page: Text, missing: List<Text> }

pub fn review(all_rules: [Rule], all_languages: [Language], column_width: Int? = none) -> Review {
  // Something is reported just when a rule is withheld. The exit code goes by this.
  claim result.missing.is_empty()
    == every rule in all_rules { drafts.draft(rule, all_languages) is :complete(_) }

  codes = all_languages.map(language => language.code)
  var sections = List<Text>()
  var waiting_rules = Map<(Size, Text), Set<Text>>()  // By language and gap.
  for done, rule in all_rules {
    invariant waiting_rules.is_empty()
      == every earlier in all_rules[..done] { drafts.draft(earlier, all_languages) is :complete(_) }

    body = match drafts.draft(rule, all_languages) {
      :complete(lines) if column_width is some(width) => layout.side_by_side(codes, lines, width)
      :complete(lines) => layout.stacked(codes, lines)
      :withheld(found) => {
        for each in found {
          waiting_rules.get_or_insert((each.language, each.gap.message()), Set()).add(rule.name)
        }

        lacking = Set.of(found.map(each => each.language)).keys().sorted().map(at => codes[at])
        "\nNOT DRAFTED: wording is missing in {lacking.join(", ")}.\n"
      }
    }

    sections.push("== {rule.name} ==\n{body}")
  }

  missing = waiting_rules.entry_list().sorted_by(entry => entry.key.0).map(entry => {
    "{codes[entry.key.0]}: {entry.key.1} (for {entry.value.keys().join(", ")})"
  })

  Review { page: sections.join("\n"), missing }
}
