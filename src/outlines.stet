// Decides which conditions share a clause or a sentence, and which need a list. Every language
// words the same outline, so their drafts line up item for item.
import ./rules {
  Amount, Atom, Condition, Connective, Fact, Grouping, Predicate, Reference, Term, Thing,
  condition_atoms, condition_holds, condition_negated_groups,
}

pub type Outline = sentence(Sentence) | list(Grouping, List<Outline>)

// One connective joins both the clauses and their predicates, so "and" and "or" can't be mixed.
pub data Sentence { connective: Connective, clauses: List<Clause> }

// A reference has no subject to share, so it's always a clause of its own.
pub type Clause = facts(Facts) | reference(Reference)

// Facts whose subject is said just once.
pub type Facts { pub readonly subject: Thing, pub readonly predicates: List<Predicate> }
  claim @predicates.size > 0
  // A negated fact is alone, since its "not" could be read as covering a neighbor on either side,
  // as in "does not smoke or drink" and "raucht und trinkt nicht".
  claim every predicate in @predicates { not predicate.is_negated or @predicates.size == 1 }
  // So is a fact with an amount, which could cover both in "calls and writes within 5 days", and in
  // "länger als 30 Tage unbewohnt ist oder in der Garage ist".
  claim every predicate in @predicates {
    amounts_in(predicate.arguments).size == 0 or @predicates.size == 1
  }

pub fn plan(condition: Condition) -> Outline {
  // No fact or reference is lost, added, changed or moved, and nor is the negation of a group.
  claim outline_atoms(result) == condition_atoms(condition)
  claim outline_negated_groups(result) == condition_negated_groups(condition)

  // Whichever of them are true, the outline holds just when the condition does.
  claim every truths: Set<Atom> {
    outline_holds(result, truths) == condition_holds(condition, truths)
  }

  match condition {
    :atom(atom) => :sentence(Sentence.of(atom))
    :group(grouping, members) => {
      if not grouping.is_negated and as_sentence(grouping.connective, members) is some(sentence) {
        return :sentence(sentence)
      }

      :list(grouping, plan_items(grouping, members))
    }
  }
}

// Returns none if a member is itself a group, since a sentence can't show where that ends.
fn as_sentence(connective: Connective, members: [Condition]) -> Sentence? {
  claim if result is some(whole) {
    whole.connective == connective
      and are_same(whole.atoms(), members)
      and whole.atoms() == members.flat_map(member => condition_atoms(member))
  }

  var sentence = Sentence { connective, clauses: [] }
  for member in members {
    :atom(atom) = member else return none
    if atom is :fact(fact) and sentence.combine(fact) { continue }
    sentence.clauses.push(Clause.of(atom))
  }

  sentence
}

fn plan_items(grouping: Grouping, members: [Condition]) -> List<Outline> {
  claim says_as_much(result, members)
  claim every truths: Set<Atom> { agree(grouping.connective, result, members, truths) }

  var items = List<Outline>()
  for at, member in members {
    invariant every truths: Set<Atom> { agree(grouping.connective, items, members[..at], truths) }

    // Under "none of these" or "not all of these", each fact is clearer as an item of its own.
    if member is :atom(:fact(fact)) and not grouping.is_negated {
      follows_fact = at > 0 and members[at - 1] is :atom(:fact(_))
      add_fact(edit items, fact, grouping.connective, follows_fact)
    } else {
      items.push(plan(member))
    }
  }

  items
}

fn add_fact(edit items: List<Outline>, fact: Fact, connective: Connective, may_combine: Bool) {
  claim items.flat_map(item => outline_atoms(item))
    == (old items).flat_map(item => outline_atoms(item)) + [:fact(fact)]
  claim items.sum(item => outline_negated_groups(item))
    == (old items).sum(item => outline_negated_groups(item))
  claim every truths: Set<Atom> {
    items_hold(connective, items, truths) == match connective {
      :conjunction => items_hold(connective, old items, truths) and truths.has(:fact(fact))
      :disjunction => items_hold(connective, old items, truths) or truths.has(:fact(fact))
    }
  }

  if may_combine and items.size > 0 and edit items[items.size - 1] is :sentence(last) {
    if last.connective == connective and last.combine(fact) { return }
  }

  items.push(:sentence(Sentence.of(:fact(fact), connective)))
}

pub fn Sentence.of(atom: Atom, connective: Connective = :conjunction) -> Sentence {
  Sentence { connective, clauses: [Clause.of(atom)] }
}

fn Clause.of(atom: Atom) -> Clause {
  match atom {
    :fact(fact) => :facts(Facts { subject: fact.subject, predicates: [fact.predicate] })
    :reference(reference) => :reference(reference)
  }
}

// Adds the fact to the last clause if it can share that one's subject, and returns whether it did.
fn Sentence.combine(edit self, fact: Fact) -> Bool {
  claim @connective == old @connective
  claim @atoms() == if result { (old self).atoms() + [:fact(fact)] } else { (old self).atoms() }

  if @clauses.is_empty() or stands_alone(fact.predicate) { return false }
  :facts(last) = edit @clauses[@clauses.size - 1] else return false
  if last.subject != fact.subject or stands_alone(last.predicates[last.predicates.size - 1]) {
    return false
  }

  last.predicates.push(fact.predicate)
  true
}

fn stands_alone(predicate: Predicate) -> Bool {
  predicate.is_negated or has_amount(predicate.arguments)
}

fn has_amount(terms: [Term]) -> Bool {
  claim result == (amounts_in(terms).size > 0)

  terms.any(term => match term {
    :amount(_) => true
    :thing(thing) => thing_has_amount(thing)
  })
}

fn thing_has_amount(thing: Thing) -> Bool {
  claim result == (thing_amounts(thing).size > 0)

  thing is :phrase(_, head, arguments) and (thing_has_amount(head) or has_amount(arguments))
}

// The rest of this file says what conditions and outlines mean, for the claims above.

spec fn Clause.atoms(self) -> [Atom] {
  match self {
    :facts(facts) =>
      facts.predicates.map(predicate => Atom.fact(Fact { subject: facts.subject, predicate }))
    :reference(reference) => [:reference(reference)]
  }
}

pub spec fn Sentence.atoms(self) -> [Atom] { @clauses.flat_map(clause => clause.atoms()) }

spec fn amounts_in(terms: [Term]) -> [Amount] {
  terms.flat_map(term => match term {
    :amount(amount) => [amount]
    :thing(thing) => thing_amounts(thing)
  })
}

spec fn thing_amounts(thing: Thing) -> [Amount] {
  match thing {
    :noun(_, _) => []
    :phrase(_, head, arguments) => thing_amounts(head) + amounts_in(arguments)
  }
}

pub spec fn outline_atoms(outline: Outline) -> [Atom] {
  match outline {
    :sentence(sentence) => sentence.atoms()
    :list(_, items) => items.flat_map(item => outline_atoms(item))
  }
}

pub spec fn outline_negated_groups(outline: Outline) -> Int {
  :list(grouping, items) = outline else return 0
  (if grouping.is_negated { 1 } else { 0 }) + items.sum(item => outline_negated_groups(item))
}

spec fn outline_holds(outline: Outline, truths: Set<Atom>) -> Bool {
  match outline {
    :sentence(sentence) => match sentence.connective {
      :conjunction => sentence.atoms().all(atom => truths.has(atom))
      :disjunction => sentence.atoms().any(atom => truths.has(atom))
    }
    :list(:all_of, items) => items.all(item => outline_holds(item, truths))
    :list(:any_of, items) => items.any(item => outline_holds(item, truths))
    :list(:not_all_of, items) => not items.all(item => outline_holds(item, truths))
    :list(:none_of, items) => not items.any(item => outline_holds(item, truths))
  }
}

spec fn are_same(atoms: [Atom], members: [Condition]) -> Bool {
  atoms.size == members.size and every at, member in members { member == :atom(atoms[at]) }
}

spec fn says_as_much(items: [Outline], members: [Condition]) -> Bool {
  items.flat_map(item => outline_atoms(item)) == members.flat_map(member => condition_atoms(member))
    and items.sum(item => outline_negated_groups(item))
      == members.sum(member => condition_negated_groups(member))
}

spec fn items_hold(connective: Connective, items: [Outline], truths: Set<Atom>) -> Bool {
  match connective {
    :conjunction => items.all(item => outline_holds(item, truths))
    :disjunction => items.any(item => outline_holds(item, truths))
  }
}

spec fn agree(
  connective: Connective,
  items: [Outline],
  members: [Condition],
  truths: Set<Atom>,
) -> Bool {
  items_hold(connective, items, truths) == match connective {
    :conjunction => members.all(member => condition_holds(member, truths))
    :disjunction => members.any(member => condition_holds(member, truths))
  }
}
