// A file's sections, and how they cite one another. Nothing here recurses along references, so a
// chain of them can be any length.
import graph { Graph }
import ./rules {
  Condition, Definition, Reference, Section, SectionKind, condition_references, section_references,
}

// `offset` is where the name at fault is in the file.
pub data BadReference { offset: Size, message: Text }

pub type Policy {
  pub readonly sections: List<Section>,
  pub readonly cited: List<List<Size>>,  // For each section, where each of its references leads.
  order: List<u32>,                      // Each section comes after all that it cites.
}
  // Each reference leads to a section of its name, and has that section's kind.
  claim @cited.size == @sections.size
  claim every at, section in @sections {
    lead_to(section_references(section), @cited[at], @sections)
  }
  claim is_citation_order(@order, @cited)

// What a name stands for.
type Target { at: Size, kind: SectionKind }

pub fn link(take sections: List<Section>) -> Policy {
  // Each rule gains just the exclusions that name it, and nothing else changes but references'
  // kinds.
  claim if succeeds { are_linked(result.sections, old sections) }

  var targets = Map<Text, Target>()
  for at, section in sections {
    invariant are_targets(targets, sections)

    targets[section.name()] = Target { at, kind: section.kind() }
  }

  for section in sections {
    if section is :definition(definition) { check_excludes(definition, targets) }
  }

  add_exclusions(edit sections)
  for edit section in sections { set_kinds(edit section, targets) }
  var cited = List<List<Size>>()
  for section in sections {
    invariant every at, positions in cited {
      lead_to(section_references(sections[at]), positions, sections)
    }

    cited.push(resolve(section.references(), targets))
  }

  order = citation_order(cited) catch e { fail circle_error(e.nodes, sections) }
  Policy { sections, cited, order }
}

// Which sections can't be drafted, given which have gaps of their own.
pub fn Policy.withheld(self, has_gap: [Bool]) -> List<Bool> {
  require has_gap.size == @sections.size

  // A section is withheld just if it has a gap, or cites one that's withheld.
  claim result.size == @sections.size
  claim every at, others in @cited {
    result[at] == (has_gap[at] or others.any(other => result[other]))
  }

  // So nothing is withheld without a gap to report.
  claim result.has(true) == has_gap.has(true)

  var is_withheld = copy has_gap
  for done, at in @order {
    invariant every each in 0..has_gap.size {
      is_withheld[each]
        == (has_gap[each]
          or ((any earlier in 0..done { @order[earlier] == each })
            and @cited[each].any(other => is_withheld[other])))
    }

    if @cited[at].any(other => is_withheld[other]) { is_withheld[at] = true }
  }

  is_withheld
}

// The sections that a printed one names. A draft names all that it cites. A notice names the
// withheld ones among those, unless the section has a gap of its own.
pub fn Policy.mentioned_by(self, at: Size, has_gap: [Bool], is_withheld: [Bool]) -> List<Size> {
  @cited[at].filter(other => not is_withheld[at] or (is_withheld[other] and not has_gap[at]))
}

// The positions of the sections in an extract: the named ones, and all that a printed one mentions.
pub fn Policy.extract(self, names: Set<Text>, has_gap: [Bool]) -> List<Size> {
  require has_gap.size == @sections.size

  // Each is there once, in the file's order.
  claim every at in result { at < @sections.size }
  claim every next in 1..result.size { result[next - 1] < result[next] }

  // A section is there just if it's named, or is mentioned by one that's there.
  claim if @withheld(has_gap) returns marks {
    every at, section in @sections {
      result.has(at)
        == (names.has(section.name())
          or any from in result { mentions(@cited, has_gap, marks, from, at) })
    }
  }

  // No draft cites a section that the reader hasn't got, or one that's withheld.
  claim if @withheld(has_gap) returns marks {
    every at in result {
      marks[at] or every other in @cited[at] { result.has(other) and not marks[other] }
    }
  }

  // Nothing is withheld without a gap in the extract to report.
  claim if @withheld(has_gap) returns marks {
    result.any(at => marks[at]) == result.any(at => has_gap[at])
  }

  is_withheld = @withheld(has_gap)
  mentioned = List.filled_by(@cited.size, at => @mentioned_by(at, has_gap, is_withheld))
  is_named = @sections.map(section => names.has(section.name()))
  printed = marked_positions(reached(is_named, mentioned, @order))
  prove every at in printed {
    if is_withheld[at] { printed.any(each => has_gap[each]) }
  } by {
    leads_to_gap(self, has_gap, is_withheld, printed, at)
  }

  printed
}

// Marks all that any number of links lead to from the starts.
fn reached(is_start: [Bool], links: [List<Size>], order: [u32]) -> List<Bool> {
  proved require is_start.size == links.size, is_citation_order(order, links)
  claim result.size == links.size
  claim every at in 0..links.size {
    result[at]
      == (is_start[at] or any from in 0..links.size { result[from] and links[from].has(at) })
  }

  var is_reached = copy is_start
  for left, at in reverse order {
    invariant every from, others in links {
      not is_reached[from]
        or (any earlier in 0..left { order[earlier] == from })
        or every other in others { is_reached[other] }
    }

    if is_reached[at] {
      for other in links[at] { is_reached[other] = true }
    }
  }

  is_reached
}

fn marked_positions(marks: [Bool]) -> List<Size> {
  claim every at in result { at < marks.size }
  claim every next in 1..result.size { result[next - 1] < result[next] }
  claim every at, is_marked in marks { result.has(at) == is_marked }

  var positions = List<Size>()
  for at, is_marked in marks {
    if is_marked { positions.push(at) }
  }

  positions
}

fn check_excludes(definition: Definition, targets: Map<Text, Target>) {
  var named = Set<Text>()
  for Reference { name, offset, .. } in definition.excludes {
    target = targets.get(name)
      else fail BadReference { offset, message: "there's no rule named {name}" }
    if target.kind == :definition {
      fail BadReference { offset, message: "{name} is a definition, so it can't be excluded" }
    }

    if not named.add(name) {
      fail BadReference { offset, message: "{definition.name} already excludes {name}" }
    }
  }
}

fn add_exclusions(edit sections: List<Section>) {
  claim have_exclusions(sections, old sections)

  var exclusions = Map<Text, List<Condition>>()  // By the rule's name.
  for at, section in sections {
    invariant every name: Text {
      listed(exclusions, name) == exclusions_of(name, sections[..at])
    }

    :definition(definition) = section else continue
    for done, excluded in definition.excludes {
      invariant every name: Text {
        listed(exclusions, name)
          == exclusions_of(name, sections[..at])
            + exclusions_by(definition.name, definition.excludes[..done], name)
      }

      reference = Reference { name: definition.name, offset: excluded.offset }
      exclusions.get_or_insert(excluded.name, []).push(:atom(:reference(reference)))
    }
  }

  for edit section in sections {
    if edit section is :rule(rule) and exclusions.get(rule.name) is some(added) {
      rule.exceptions.extend(added)
    }
  }
}

fn set_kinds(edit section: Section, targets: Map<Text, Target>) {
  claim is_same_section(section, old section, [])
  claim have_kinds(section_references(section), targets)

  match edit section {
    :definition(definition) => set_condition_kinds(edit definition.condition, targets)
    :rule(rule) => {
      if edit rule.condition is some(condition) { set_condition_kinds(edit condition, targets) }
      set_all_kinds(edit rule.exceptions, targets)
    }
  }
}

fn set_all_kinds(edit conditions: [Condition], targets: Map<Text, Target>) {
  claim all_say_the_same(conditions, old conditions)
  claim every each in conditions { have_kinds(condition_references(each), targets) }

  for edit condition in conditions { set_condition_kinds(edit condition, targets) }
}

// An unknown name is left for `resolve` to refuse.
fn set_condition_kinds(edit condition: Condition, targets: Map<Text, Target>) {
  claim says_the_same(condition, old condition)
  claim have_kinds(condition_references(condition), targets)

  match edit condition {
    :atom(:fact(_)) => {}
    :atom(:reference(reference)) => if targets.get(reference.name) is some(target) {
      reference.kind = target.kind
    }
    :group(_, members) => set_all_kinds(edit members, targets)
  }
}

fn resolve(references: [Reference], targets: Map<Text, Target>) -> List<Size> {
  claim if succeeds {
    result.size == references.size
      and every at, position in result { targets.get(references[at].name)?.at == position }
  }

  var cited = List<Size>()
  for reference in references {
    target = targets.get(reference.name) else fail BadReference {
      offset: reference.offset,
      message: "there's no rule or definition named {reference.name}",
    }

    cited.push(target.at)
  }

  cited
}

// Puts each section after all that it cites, or fails with a circle.
fn citation_order(cited: [List<Size>]) -> List<u32> {
  claim if succeeds { is_citation_order(result, cited) }

  var edges = List<(Int, Int)>()
  for from, targets in cited {
    invariant every each in 0..from {
      every to in cited[each] { edges.has((each, to)) }
    }

    for to in targets { edges.push((from, to)) }
  }

  citations = Graph.from_edges(cited.size, edges) else panic("each reference was resolved")
  citations.reverse_toposort()
}

fn circle_error(circle: [u32], sections: [Section]) -> BadReference {
  names = (circle + [circle[0]]).map(at => sections[at].name())
  reference = sections[circle[0]].references().first_where(each => each.name == names[1])
    else panic("each section on a circle cites the next")
  BadReference {
    offset: reference.offset,
    message: "{names[0]} cites itself: {names.join(" -> ")}",
  }
}

// However many references are followed, they never lead back to where they began.
pub proof fn has_no_circle(policy: Policy, path: [Size]) {
  require path.size > 1, is_path(path, policy.cited)
  claim path[0] != path[path.size - 1]

  leads_earlier(policy, path)
}

proof fn leads_earlier(policy: Policy, path: [Size]) {
  require path.size > 1, is_path(path, policy.cited)
  claim rank(policy.order, path[path.size - 1]) < rank(policy.order, path[0])

  if path.size > 2 { leads_earlier(policy, path[1..]) }
}

proof fn leads_to_gap(
  policy: Policy,
  has_gap: [Bool],
  is_withheld: [Bool],
  printed: [Size],
  start: Size,
) {
  require has_gap.size == policy.cited.size, is_withheld.size == policy.cited.size
  require every at in printed {
    at < policy.cited.size
      and (not is_withheld[at]
        or has_gap[at]
        or policy.cited[at].any(other => printed.has(other) and is_withheld[other]))
  }

  require printed.has(start), is_withheld[start]
  decreases rank(policy.order, start)
  claim printed.any(at => has_gap[at])

  if policy.cited[start].first_where(other => printed.has(other) and is_withheld[other])
      is some(next) {
    leads_to_gap(policy, has_gap, is_withheld, printed, next)
  }
}

// The rest of this file says what a policy is like, for the claims above.

spec fn rank(order: [u32], at: Int) -> Int { order.find_where(each => each == at) else order.size }

spec fn is_path(path: [Size], cited: [List<Size>]) -> Bool {
  every step in 1..path.size {
    path[step - 1] < cited.size and cited[path[step - 1]].has(path[step])
  }
}

spec fn mentions(
  cited: [List<Size>],
  has_gap: [Bool],
  is_withheld: [Bool],
  from: Size,
  to: Size,
) -> Bool {
  cited[from].has(to) and (not is_withheld[from] or (is_withheld[to] and not has_gap[from]))
}

spec fn lead_to(references: [Reference], positions: [Size], sections: [Section]) -> Bool {
  positions.size == references.size and every at, position in positions {
    position < sections.size
      and sections[position].name() == references[at].name
      and (sections[position] is :definition(_)) == (references[at].kind == :definition)
  }
}

spec fn are_targets(targets: Map<Text, Target>, sections: [Section]) -> Bool {
  every name, target in targets {
    target.at < sections.size
      and sections[target.at].name() == name
      and sections[target.at].kind() == target.kind
  }
}

spec fn is_citation_order(order: [u32], cited: [List<Size>]) -> Bool {
  (every at in 0..cited.size {
    any each in order { each == at }
  })
    and every done, at in order {
      at < cited.size and every other in cited[at] {
        any earlier in 0..done { order[earlier] == other }
      }
    }
}

spec fn have_kinds(references: [Reference], targets: Map<Text, Target>) -> Bool {
  every reference in references {
    if targets.get(reference.name) is some(target) { reference.kind == target.kind }
  }
}

pub spec fn are_linked(linked: [Section], written: [Section]) -> Bool {
  linked.size == written.size and every at, section in written {
    is_same_section(linked[at], section, exclusions_of(section.name(), written))
  }
}

// They say the same, except that a rule has these exceptions after its own.
pub spec fn is_same_section(linked: Section, written: Section, added: [Condition]) -> Bool {
  match written {
    :definition(definition) => linked is :definition(whole)
      and whole.name == definition.name
      and whole.excludes == definition.excludes
      and says_the_same(whole.condition, definition.condition)
    :rule(rule) => linked is :rule(whole)
      and whole.name == rule.name
      and whole.outcome == rule.outcome
      and (if rule.condition is some(condition) {
        whole.condition is some(other) and says_the_same(other, condition)
      } else {
        whole.condition is none
      })
      and all_say_the_same(whole.exceptions, rule.exceptions + added)
  }
}

// They're equal, apart from their references' kinds.
pub spec fn says_the_same(linked: Condition, written: Condition) -> Bool {
  match written {
    :atom(:fact(_)) => linked == written
    :atom(:reference(reference)) => linked is :atom(:reference(other))
      and other == Reference { ..reference, kind: other.kind }
    :group(grouping, members) =>
      linked is :group(other, others) and other == grouping and all_say_the_same(others, members)
  }
}

pub spec fn all_say_the_same(linked: [Condition], written: [Condition]) -> Bool {
  linked.size == written.size
    and every at, condition in written { says_the_same(linked[at], condition) }
}

spec fn have_exclusions(linked: [Section], written: [Section]) -> Bool {
  linked.size == written.size and every at, section in written {
    match section {
      :definition(_) => linked[at] == section
      :rule(rule) => linked[at] is :rule(whole)
        and whole.name == rule.name
        and whole.outcome == rule.outcome
        and whole.condition == rule.condition
        and whole.exceptions == rule.exceptions + exclusions_of(rule.name, written)
    }
  }
}

pub spec fn exclusions_of(name: Text, sections: [Section]) -> [Condition] {
  sections.flat_map(section => match section {
    :rule(_) => []
    :definition(definition) => exclusions_by(definition.name, definition.excludes, name)
  })
}

spec fn exclusions_by(definition: Text, excludes: [Reference], rule: Text) -> [Condition] {
  excludes.filter(each => each.name == rule).map(each => {
    Condition.atom(:reference(Reference { name: definition, offset: each.offset }))
  })
}

spec fn listed(exclusions: Map<Text, List<Condition>>, name: Text) -> [Condition] {
  exclusions.get(name) else []
}
