// Puts together all that a run prints: the drafts, and what the translators have left to do.
import ./drafts { Draft, LanguageGap }
import ./languages { Language }
import ./layout
import ./policies { Policy }

pub data Review { page: Text, missing: List<Text> }

// A section as any page has it. `body` is its draft or its notice, and `gaps` are its own.
data Passage { name: Str, body: Text, gaps: List<GapReport> }
data GapReport { language: Size, message: Text }

// With `only`, the page is an extract for the sections of those names.
pub fn review(
  policy: Policy,
  all_languages: [Language],
  column_width: Int? = none,
  only: Set<Text>? = none,
) -> Review {
  // The whole page has a report just when a section has a gap. The exit code goes by this.
  claim if only is none {
    result.missing.is_empty()
      == every section in policy.sections { drafts.draft(section, all_languages) is :complete(_) }
  }

  // An extract has the whole page's own passages, and a report just when one of those has a gap.
  claim if write_passages(policy, all_languages, column_width) returns whole {
    if only is some(names) {
      if cut_down(whole, policy, names) returns kept {
        result.page == page_of(kept)
          and result.missing.is_empty() == kept.all(passage => passage.gaps.is_empty())
      }
    } else {
      result.page == page_of(whole)
    }
  }

  all_passages = write_passages(policy, all_languages, column_width)
  passages = if only is some(names) { cut_down(all_passages, policy, names) } else { all_passages }
  Review { page: page_of(passages), missing: report_gaps(passages, all_languages) }
}

fn write_passages(policy: Policy, all_languages: [Language], column_width: Int?) -> List<Passage> {
  // Each section has a passage of its name, which has gaps just if its draft does.
  claim result.size == policy.sections.size
  claim every at, section in policy.sections {
    result[at].name == section.name()
      and result[at].gaps.is_empty() == (drafts.draft(section, all_languages) is :complete(_))
  }

  all_drafts = policy.sections.map(section => drafts.draft(section, all_languages))
  has_gap = all_drafts.map(draft => draft is :withheld(_))
  is_withheld = policy.withheld(has_gap)
  codes = all_languages.map(language => language.code)
  var passages = List<Passage>()
  for at, draft in take all_drafts {
    body = match draft {
      :withheld(found) => gap_notice(found, codes)
      :complete(_) if is_withheld[at] =>
        dependency_notice(policy.mentioned_by(at, has_gap, is_withheld), policy)
      :complete(lines) if column_width is some(width) => layout.side_by_side(codes, lines, width)
      :complete(lines) => layout.stacked(codes, lines)
    }

    passages.push(Passage { name: policy.sections[at].name(), body, gaps: gap_reports(draft) })
  }

  passages
}

fn gap_notice(found: [LanguageGap], codes: [Text]) -> Text {
  lacking = Set.of(found.map(each => each.language)).keys().sorted().map(at => codes[at])
  "\nNOT DRAFTED: wording is missing in {lacking.join(", ")}.\n"
}

fn dependency_notice(causes: [Size], policy: Policy) -> Text {
  names = Set.of(causes).keys().map(at => policy.sections[at].name())
  "\nNOT DRAFTED: it depends on {names.join(", ")}.\n"
}

fn gap_reports(draft: Draft) -> List<GapReport> {
  :withheld(found) = draft else return []
  found.map(each => GapReport { language: each.language, message: each.gap.message() })
}

fn cut_down(whole: [Passage], policy: Policy, names: Set<Text>) -> List<Passage> {
  claim if policy.extract(names, which_have_gaps(whole)) returns chosen {
    result.size == chosen.size and every place, at in chosen { result[place] == whole[at] }
  }

  policy.extract(names, which_have_gaps(whole)).map(at => whole[at])
}

fn which_have_gaps(passages: [Passage]) -> List<Bool> {
  passages.map(passage => not passage.gaps.is_empty())
}

fn page_of(passages: [Passage]) -> Text {
  var page = ""
  for at, passage in passages {
    if at > 0 { page.add("\n") }
    page.add("== {passage.name} ==\n{passage.body}")
  }

  page
}

fn report_gaps(passages: [Passage], all_languages: [Language]) -> List<Text> {
  claim result.is_empty() == passages.all(passage => passage.gaps.is_empty())

  var waiting = Map<(Size, Text), Set<Text>>()  // By language and gap.
  for passage in passages {
    for each in passage.gaps {
      waiting.get_or_insert((each.language, each.message), Set()).add(passage.name)
    }
  }

  waiting.entry_list().sorted_by(entry => entry.key.0).map(entry => {
    "{all_languages[entry.key.0].code}: {entry.key.1} (for {entry.value.keys().join(", ")})"
  })
}
