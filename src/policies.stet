// A file's sections, and how they cite one another. Nothing here recurses along references, so a
// chain of them can be any length.
import graph { Graph }
import ./rules { Condition, Definition, Reference, Section }

// `offset` is where the name at fault is in the file.
pub data BadReference { offset: Size, message: Text }

pub type Policy {
  pub readonly sections: List<Section>,
  pub readonly definitions: Set<Text>,   // The names of the sections that aren't rules.
  pub readonly cited: List<List<Size>>,  // For each section, where each of its references leads.
  order: List<u32>,                      // Each section comes after all that it cites.
}

pub fn link(take sections: List<Section>) -> Policy {
  var positions = Map<Text, Size>(), definitions = Set<Text>()
  for at, section in sections {
    positions[section.name()] = at
    if section is :definition(definition) { definitions.add(definition.name) }
  }

  for section in sections {
    if section is :definition(definition) { check_excludes(definition, positions, definitions) }
  }

  add_exclusions(edit sections)
  var cited = List<List<Size>>()
  for section in sections { cited.push(resolve(section.references(), positions)) }
  order = citation_order(cited) catch e { fail circle_error(e.nodes, sections) }
  Policy { sections, definitions, cited, order }
}

// Which sections can't be drafted, given which have gaps of their own.
pub fn Policy.withheld(self, has_gap: [Bool]) -> List<Bool> {
  var is_withheld = copy has_gap
  for at in @order {
    if @cited[at].any(other => is_withheld[other]) { is_withheld[at] = true }
  }

  is_withheld
}

fn check_excludes(definition: Definition, positions: Map<Text, Size>, definitions: Set<Text>) {
  var named = Set<Text>()
  for Reference { name, offset, .. } in definition.excludes {
    if not positions.has(name) {
      fail BadReference { offset, message: "there's no rule named {name}" }
    }

    if definitions.has(name) {
      fail BadReference { offset, message: "{name} is a definition, so it can't be excluded" }
    }

    if not named.add(name) {
      fail BadReference { offset, message: "{definition.name} already excludes {name}" }
    }
  }
}

fn add_exclusions(edit sections: List<Section>) {
  var exclusions = Map<Text, List<Condition>>()  // By the rule's name.
  for section in sections {
    :definition(definition) = section else continue
    for excluded in definition.excludes {
      reference = Reference { name: definition.name, offset: excluded.offset }
      exclusions.get_or_insert(excluded.name, []).push(:atom(:reference(reference)))
    }
  }

  for edit section in sections {
    if edit section is :rule(rule) and exclusions.get(rule.name) is some(added) {
      rule.exceptions.extend(added)
    }
  }
}

fn resolve(references: [Reference], positions: Map<Text, Size>) -> List<Size> {
  var cited = List<Size>()
  for reference in references {
    at = positions.get(reference.name) else fail BadReference {
      offset: reference.offset,
      message: "there's no rule or definition named {reference.name}",
    }

    cited.push(at)
  }

  cited
}

// Puts each section after all that it cites, or fails with a circle.
fn citation_order(cited: [List<Size>]) -> List<u32> {
  var edges = List<(Int, Int)>()
  for from, targets in cited {
    for to in targets { edges.push((from, to)) }
  }

  citations = Graph.from_edges(cited.size, edges) else panic("each reference was resolved")
  citations.reverse_toposort()
}

fn circle_error(circle: [u32], sections: [Section]) -> BadReference {
  names = (circle + [circle[0]]).map(at => sections[at].name())
  reference = sections[circle[0]].references().first_where(each => each.name == names[1])
    else panic("each section on a circle cites the next")
  BadReference {
    offset: reference.offset,
    message: "{names[0]} cites itself: {names.join(" -> ")}",
  }
}
