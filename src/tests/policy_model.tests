// Generated policies and extracts are compared with a slow model of who cites whom.
import random
import /src/reviews { Review, review }
import /src/rule_file
import ./reviewers { Reviewer, Width, punctuation, versions_of }

// A section of a generated policy. Its lists hold positions in `section_names`.
data Outlined { is_rule: Bool, has_gap: Bool, cites: List<Int>, excludes: List<Int> }

const section_names: List<Text> = ["a_b", "A_b", "4.1", "4.10", "define", "excludes", "_x-"]

// Few random policies would be free of circles, so most references follow a hidden ranking.
fn random_policy(edit rng: random.Rng) -> List<Outlined> {
  var ranks = List.filled_by(section_names.size, at => at)
  rng.shuffle(edit ranks)
  are_rules = List.filled_by(ranks.size, _ => rng.below(2) == 0)
  var sections = List<Outlined>()
  for at, is_rule in are_rules {
    var cites = List<Int>(), excludes = List<Int>()
    for _ in 0..4 {
      other = rng.below(ranks.size)
      is_stray = rng.below(20) == 0
      if ranks[other] < ranks[at] or is_stray { cites.push(other) }
      if not is_rule and are_rules[other] and ranks[other] > ranks[at] {
        excludes.push_unique(other)
      }
    }

    sections.push(Outlined { is_rule, has_gap: rng.below(8) == 0, cites, excludes })
  }

  sections
}

fn Outlined.source(self, name: Str) -> Text {
  var text = if @is_rule { "rule {name} locked(key) if" } else { "define {name} if" }
  text.add(if @has_gap { " stolen(canoe)" } else { " stolen(key)" })
  for at, other in @cites {
    text.add(" {if @is_rule and at > 0 { "unless" } else { "or not" }} @{section_names[other]}")
  }

  if not @excludes.is_empty() {
    text.add(" excludes {@excludes.map(other => section_names[other]).join(", ")}")
  }

  text + "\n"
}

fn policy_source(sections: [Outlined]) -> Text {
  var source = ""
  for at, section in sections { source.add(section.source(section_names[at])) }
  source
}

fn directly_cited(sections: [Outlined], at: Int) -> List<Int> {
  var cited = copy sections[at].cites
  for other, section in sections {
    if section.excludes.has(at) { cited.push(other) }
  }

  cited
}

fn all_cited(sections: [Outlined], at: Int) -> List<Int> {
  var found = directly_cited(sections, at)
  for _ in sections {
    for other in found.flat_map(each => directly_cited(sections, each)) { found.push_unique(other) }
  }

  found
}

fn is_held_back(sections: [Outlined], at: Int) -> Bool {
  sections[at].has_gap or all_cited(sections, at).any(other => sections[other].has_gap)
}

fn check_section(sections: [Outlined], at: Int, body: Str, width: Width?) {
  cited = directly_cited(sections, at)
  if sections[at].has_gap {
    expect body == "NOT DRAFTED: wording is missing in de, fr, it, rm."
  } else if is_held_back(sections, at) {
    var causes = List<Text>()
    for other in cited {
      if is_held_back(sections, other) { causes.push_unique(section_names[other]) }
    }

    expect body == "NOT DRAFTED: it depends on {causes.join(", ")}."
  } else {
    own: List<Int> = if sections[at].is_rule { [] } else { [at] }
    versions = versions_of(body, width)
    expect versions.size == Reviewer.all.size
    for lines in versions {
      expect lines.join(" ").words().filter(word => section_names.has(word)).join(" ")
        == (own + cited).map(other => section_names[other]).join(" ")
    }
  }
}

fn check_reports(printed: Review, sections: [Outlined], positions: [Int]) {
  needy = positions.filter(at => sections[at].has_gap).map(at => section_names[at]).join(", ")
  reports = Reviewer.all.map(each => "{each.name}: noun `canoe` is missing (for {needy})")
  expect printed.missing == if needy.is_empty() { [] } else { reports }
}

test "a generated policy is refused, withheld and cited as a slow model says" (
  seed: u64,
  width: Width?,
) {
  var rng = random.new(seed)
  sections = random_policy(edit rng)
  positions = List.filled_by(sections.size, at => at)
  parsed = rule_file.parse(policy_source(sections)) catch e {
    names = e.message.cut_text("cites itself: ").1 else panic("nothing else is wrong with it")
    circle = names.split_text(" -> ").filter_map(name => section_names.find(name))
    expect circle.size > 1 and circle.first() == circle.last()
    for at in 1..circle.size {
      expect directly_cited(sections, circle[at - 1]).has(circle[at])
    }

    return
  }

  expect positions.all(at => not all_cited(sections, at).has(at))
  printed = review(parsed, Reviewer.all.map(each => each.language()), width)
  pieces = "\n{printed.page}".split_text("\n== ").list()[1..]
  expect pieces.size == sections.size
  for at, piece in pieces {
    body = piece.strip_prefix("{section_names[at]} ==\n\n") else panic("this is another section")
    check_section(sections, at, body.trim_end(), width)
  }

  check_reports(printed, sections, positions)
}

// The model cuts the whole page by hand, and keeps each section whose name it reads in a kept one.
test "a generated extract is the whole page, cut down to the named sections and what they mention" (
  seed: u64,
  width: Width?,
) {
  var rng = random.new(seed)
  sections = random_policy(edit rng)
  positions = List.filled_by(sections.size, at => at)
  if positions.any(at => all_cited(sections, at).has(at)) { return }  // That's refused, as above.
  parsed = rule_file.parse(policy_source(sections))
  all_languages = Reviewer.all.map(each => each.language())
  pieces = "\n{review(parsed, all_languages, width).page}".split_text("\n== ").list()[1..]
  named = Set.of(List.filled_by(1 + rng.below(3), _ => section_names[rng.below(sections.size)]))
  var wanted = copy named
  for _ in sections {
    for at, piece in pieces {
      if not wanted.has(section_names[at]) { continue }
      for word in piece.words() { wanted.add(word.trim_chars(punctuation)) }
    }
  }

  kept = positions.filter(at => wanted.has(section_names[at]))
  printed = review(parsed, all_languages, width, named)
  expect printed.page == kept.map(at => "== {pieces[at]}").join("\n")
  expect printed.page.contains("NOT DRAFTED") == not printed.missing.is_empty()
  check_reports(printed, sections, kept)
}
