// Works out which of a sentence's gaps to report, and which places are to blame for them. Features
// pass down through the rows, so a feature that no row fits is traced back up the same way.
import ./gaps { Fault, Gap }
import ./languages { Kind, Language, Mismatch, Piece }
import ./parts { Part }
import ./rules { Thing }

// The gaps that have been found so far, from the sentence's end to its start.
pub type Findings { found: List<Finding> = [] }

// `untraced` are the mismatches that a place in an enclosing row may yet be blamed for.
type Finding { gap: Gap, untraced: List<Mismatch> }

// The entry whose row is being written, and what fills its parameters.
pub data Filling { kind: Kind, name: Str, parameters: [Text], parts: [Part] }

pub fn Findings.new() -> Findings { Findings {} }
pub fn Findings.count(self) -> Size { @found.size }
pub fn Findings.is_empty(self) -> Bool { @found.is_empty() }

pub fn Findings.add(edit self, take gap: Gap, take mismatches: List<Mismatch> = []) {
  @found.push(Finding { gap, untraced: mismatches })
}

// In reading order. A gap that another may have caused is left out, unless a place is at fault.
pub fn Findings.to_report(self) -> List<Gap> {
  claim result.is_empty() == @is_empty()

  all_gaps = @found.map(finding => finding.gap).reversed()
  if all_gaps.all(may_be_secondary) { return all_gaps }
  all_gaps.filter(gap => not may_be_secondary(gap) or not gap.faults.is_empty())
}

// The findings from `first` on came from this piece of a row.
pub fn Findings.trace_through(
  edit self,
  first: Size,
  piece: Piece,
  filling: Filling,
  language: Language,
) {
  for edit finding in @found[first..] { finding.trace_through(piece, filling, language) }
}

fn Finding.trace_through(edit self, piece: Piece, filling: Filling, language: Language) {
  Filling { kind, name, parameters, parts } = filling
  for mismatch in replace(edit @untraced, []) {
    if passes_on(piece, parts, mismatch.category) {
      @untraced.push(mismatch)
    } else if piece is :argument(index, _)
        and is_up_to_place(language, parts[index], @gap.kind, mismatch) {
      @gap.faults.push(Fault { kind, name, parameter: parameters[index], mismatch })
    }
  }
}

// The findings from `first` on came from a part that has no row to place it, because of `outer`.
pub fn Findings.trace_past(edit self, first: Size, part: Part, outer: Gap) {
  // Inside a gap that may be secondary, only those with a place at fault are kept.
  var inner = @found.split_off(first)
  if may_be_secondary(outer) { inner.retain(finding => not finding.gap.faults.is_empty()) }

  // The missing row might ask for what was left open, so no place above is blamed for that.
  for edit finding in inner {
    finding.untraced.retain(mismatch => shares_place(part) and mismatch.tag is not none)
  }

  @found.append(inner)
}

// Whether another gap could be its cause. A missing noun leaves its article without a gender, say.
fn may_be_secondary(gap: Gap) -> Bool { gap.lack is :feature(_) | :sound(_) }

// Whether the piece takes this feature from whatever placed its row.
fn passes_on(piece: Piece, parts: [Part], category: Str) -> Bool {
  match piece {
    :argument(index, asked) => shares_place(parts[index]) and not asked.has(category)
    :word(slot) => slot.agrees_with is none and not slot.features.has(category)
    :text(_) | :glue => false
  }
}

// Whether the part is just a piece of the term or the sentence that an enclosing row has placed.
fn shares_place(part: Part) -> Bool {
  match part {
    :predicates(_, _) | :head(_) | :digits(_) => true
    :sentence(_) | :list_heading(_) | :term(_) | :name(_, _) => false
  }
}

// Whether the part's place chose the tag, or should have. `lacking` is the entry that has no row.
fn is_up_to_place(language: Language, part: Part, lacking: Kind, mismatch: Mismatch) -> Bool {
  if not language.may_ask_for(mismatch.category) { return false }
  if mismatch.tag is not none { return true }
  match part {
    // A missing noun's heading might set the feature, unless it's one that's asked for.
    :term(:thing(thing)) =>
      language.entries.has((:noun, noun_name(thing))) or language.verbs_ask_for(mismatch.category)
    :term(:amount(_)) => true
    // A sentence has no case, so an article in a verb's own row can't get one from there.
    else => lacking != :word or not language.verbs_ask_for(mismatch.category)
  }
}

fn noun_name(thing: Thing) -> Str {
  match thing {
    :noun(name, _) => name
    :phrase(_, head, _) => noun_name(head)
  }
}
