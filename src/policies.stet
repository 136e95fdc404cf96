// A file's sections, and how they cite one another.
import ./rules { Section }

// `offset` is where the name at fault is in the file.
pub data BadReference { offset: Size, message: Text }

pub type Policy {
  pub readonly sections: List<Section>,
  pub readonly definitions: Set<Text>,  // The names of the sections that aren't rules.
}

// `positions` says where each name is in `sections`.
pub fn link(take sections: List<Section>, positions: Map<Text, Size>) -> Policy {
  var definitions = Set<Text>()
  for section in sections {
    if section is :definition(definition) { definitions.add(definition.name) }
    for reference in section.references() {
      if not positions.has(reference.name) {
        message = "there's no rule or definition named {reference.name}"
        fail BadReference { offset: reference.offset, message }
      }
    }
  }

  Policy { sections, definitions }
}
