// Coverage rules, as the staff write them. Nothing here belongs to any one language.
import ./numbers { Number }

pub type Section = rule(Rule) | definition(Definition)

pub table SectionKind | keyword: Str {
  rule                | "rule"
  definition          | "define"
}

// A condition that has a name. It's an exception to each rule that it excludes.
pub data Definition { name: Text, condition: Condition, excludes: List<Reference> = [] }

// The outcome holds if the condition does and none of the exceptions do.
pub data Rule { name: Text, outcome: Fact, condition: Condition?, exceptions: List<Condition> }

pub type Condition = atom(Atom) | group(Grouping, List<Condition>)
pub type Atom = fact(Fact) | reference(Reference)

// Cites a section by its name, which is at `offset` in the file. That section may come later, so
// its `kind` is only known once `policies.link` has set it.
pub data Reference { name: Text, offset: Size, is_negated: Bool = false, kind: SectionKind = :rule }

pub table Connective | keyword: Str {
  conjunction        | "and"
  disjunction        | "or"
}

pub table Grouping | connective: Connective | is_negated: Bool {
  all_of           | :conjunction           | false
  any_of           | :disjunction           | false
  not_all_of       | :conjunction           | true
  none_of          | :disjunction           | true
}

// A subject is never an amount: "2 witnesses saw it and 2 witnesses signed" needn't mean the same
// two, so such clauses could be neither combined nor negated safely.
pub data Fact { subject: Thing, predicate: Predicate }
pub data Predicate { verb: Text, arguments: List<Term> = [], is_negated: Bool = false }

pub type Term = thing(Thing) | amount(Amount)

// Something definite, such as "the keys" or "the keys of the insured vehicle".
pub type Thing =
  | noun(name: Text, is_plural: Bool)
  | phrase(name: Text, head: Thing, arguments: List<Term>)

// `unit` is a currency, such as CHF, if this is money.
pub data Amount { number: Number, unit: Text, is_money: Bool }

pub fn Section.name(self) -> Str {
  match self {
    :rule(rule) => rule.name
    :definition(definition) => definition.name
  }
}

pub fn Section.kind(self) -> SectionKind {
  match self {
    :rule(_) => :rule
    :definition(_) => :definition
  }
}

// In the order that they're mentioned.
pub fn Section.references(self) -> List<Reference> {
  claim result == section_references(self)

  match self {
    :rule(rule) => (rule.condition?.references() else [])
      + rule.exceptions.flat_map(exception => exception.references())
    :definition(definition) => definition.condition.references()
  }
}

fn Condition.references(self) -> List<Reference> {
  claim result == condition_references(self)

  match self {
    :atom(:fact(_)) => []
    :atom(:reference(reference)) => [reference]
    :group(_, members) => {
      var found = List<Reference>()
      for at, member in members {
        invariant found == references_among(members[..at].flat_map(each => condition_atoms(each)))

        found.append(member.references())
      }

      found
    }
  }
}

// An adjective, which is a phrase with no further argument, goes inside the phrases that have some.
// Outside them it could follow another noun, and describe that one.
pub fn Thing.with_phrase(take self, name: Str, take arguments: List<Term>) -> Thing {
  // The noun keeps its own phrases, in their order, and gains just this one.
  claim head_noun(result) == head_noun(old self)
  claim if (old arguments).is_empty() {
    adjectives(result) == adjectives(old self) + [name]
      and complements(result) == complements(old self)
  } else {
    adjectives(result) == adjectives(old self)
      and complements(result) == complements(old self) + [(name, old arguments)]
  }

  // No other noun or amount comes between an adjective and its own noun.
  claim if has_adjectives_inside(old self) and all_have_adjectives_inside(old arguments) {
    has_adjectives_inside(result)
  }

  match take self {
    :phrase(outer, head, others) if arguments.is_empty() and not others.is_empty() =>
      :phrase(outer, head.with_phrase(name, arguments), others)
    head => :phrase(name, head, arguments)
  }
}

// Every "not" is kept, so a second one doesn't cancel the first.
pub fn Condition.negated(take self) -> Condition {
  // It has the same atoms in the same order, and exactly one more negation.
  claim condition_atoms(result).map(atom => with_negation(atom, false))
    == condition_atoms(old self).map(atom => with_negation(atom, false))
  claim all_negations(result) == all_negations(old self) + 1

  // It holds just when the original doesn't.
  claim every truths: Set<Atom> {
    if decides(truths, condition_atoms(old self)) {
      condition_holds(result, truths) != condition_holds(old self, truths)
    }
  }

  match self {
    :atom(:fact(fact)) if not fact.predicate.is_negated =>
      :atom(:fact(Fact { ..fact, predicate: Predicate { ..fact.predicate, is_negated: true } }))
    :atom(:reference(reference)) if not reference.is_negated =>
      :atom(:reference(Reference { ..reference, is_negated: true }))
    :group(:all_of, members) => :group(:not_all_of, members)
    :group(:any_of, members) => :group(:none_of, members)
    else => :group(:none_of, [self])
  }
}

// The rest of this file says what conditions and things mean, for claims.

pub spec fn condition_atoms(condition: Condition) -> [Atom] {
  match condition {
    :atom(atom) => [atom]
    :group(_, members) => members.flat_map(member => condition_atoms(member))
  }
}

pub spec fn section_references(section: Section) -> [Reference] {
  match section {
    :rule(rule) => conditions_of(rule).flat_map(each => condition_references(each))
    :definition(definition) => condition_references(definition.condition)
  }
}

pub spec fn conditions_of(rule: Rule) -> [Condition] {
  if rule.condition is some(condition) { [condition] + rule.exceptions } else { rule.exceptions }
}

pub spec fn condition_references(condition: Condition) -> [Reference] {
  references_among(condition_atoms(condition))
}

spec fn references_among(atoms: [Atom]) -> [Reference] {
  atoms.flat_map(atom => if atom is :reference(reference) { [reference] } else { [] })
}

// A negated fact or reference carries its own "not", so `condition_atoms` has those.
pub spec fn condition_negated_groups(condition: Condition) -> Int {
  :group(grouping, members) = condition else return 0
  (if grouping.is_negated { 1 } else { 0 })
    + members.sum(member => condition_negated_groups(member))
}

// A negated atom counts as an atom of its own here, so `truths` covers every real situation.
pub spec fn condition_holds(condition: Condition, truths: Set<Atom>) -> Bool {
  match condition {
    :atom(atom) => truths.has(atom)
    :group(:all_of, members) => members.all(member => condition_holds(member, truths))
    :group(:any_of, members) => members.any(member => condition_holds(member, truths))
    :group(:not_all_of, members) => not members.all(member => condition_holds(member, truths))
    :group(:none_of, members) => not members.any(member => condition_holds(member, truths))
  }
}

spec fn with_negation(atom: Atom, is_negated: Bool) -> Atom {
  match atom {
    :fact(fact) => :fact(Fact { ..fact, predicate: Predicate { ..fact.predicate, is_negated } })
    :reference(reference) => :reference(Reference { ..reference, is_negated })
  }
}

spec fn has_negation(atom: Atom) -> Bool {
  match atom {
    :fact(fact) => fact.predicate.is_negated
    :reference(reference) => reference.is_negated
  }
}

// Of each atom and its negation, exactly one is true.
spec fn decides(truths: Set<Atom>, atoms: [Atom]) -> Bool {
  every atom in atoms {
    truths.has(with_negation(atom, false)) != truths.has(with_negation(atom, true))
  }
}

spec fn all_negations(condition: Condition) -> Int {
  condition_negated_groups(condition) + condition_atoms(condition).count(atom => has_negation(atom))
}

spec fn head_noun(thing: Thing) -> Thing {
  if thing is :phrase(_, head, _) { head_noun(head) } else { thing }
}

// These two list the head noun's phrases, from the inside out.
spec fn adjectives(thing: Thing) -> [Text] {
  :phrase(name, head, arguments) = thing else return []
  if arguments.is_empty() { adjectives(head) + [name] } else { adjectives(head) }
}

spec fn complements(thing: Thing) -> [(Text, List<Term>)] {
  :phrase(name, head, arguments) = thing else return []
  if arguments.is_empty() { complements(head) } else { complements(head) + [(name, arguments)] }
}

// No adjective is around a complement, at any depth.
pub spec fn has_adjectives_inside(thing: Thing) -> Bool {
  :phrase(_, head, arguments) = thing else return true
  has_adjectives_inside(head)
    and all_have_adjectives_inside(arguments)
    and (not arguments.is_empty() or complements(head).size == 0)
}

pub spec fn all_have_adjectives_inside(terms: [Term]) -> Bool {
  every term in terms {
    if term is :thing(thing) { has_adjectives_inside(thing) }
  }
}
