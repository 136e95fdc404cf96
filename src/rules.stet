// Coverage rules, as the staff write them. Nothing here belongs to any one language.
import ./numbers { Number }

// The outcome holds if the condition does and none of the exceptions do.
pub data Rule { name: Text, outcome: Fact, condition: Condition?, exceptions: List<Condition> }

pub type Condition = fact(Fact) | group(Grouping, List<Condition>)

pub table Connective | keyword: Str {
  conjunction        | "and"
  disjunction        | "or"
}

pub table Grouping | connective: Connective | is_negated: Bool {
  all_of           | :conjunction           | false
  any_of           | :disjunction           | false
  not_all_of       | :conjunction           | true
  none_of          | :disjunction           | true
}

// A subject is never an amount: "2 witnesses saw it and 2 witnesses signed" needn't mean the same
// two, so such clauses could be neither combined nor negated safely.
pub data Fact { subject: Thing, predicate: Predicate }
pub data Predicate { verb: Text, arguments: List<Term> = [], is_negated: Bool = false }

pub type Term = thing(Thing) | amount(Amount)

// Something definite, such as "the keys" or "the keys of the insured vehicle".
pub type Thing =
  | noun(name: Text, is_plural: Bool)
  | phrase(name: Text, head: Thing, arguments: List<Term>)

// `unit` is a currency, such as CHF, if this is money.
pub data Amount { number: Number, unit: Text, is_money: Bool }

// An adjective, which is a phrase with no further argument, goes inside the phrases that have some.
// Outside them it could follow another noun, and describe that one.
pub fn Thing.with_phrase(take self, name: Str, take arguments: List<Term>) -> Thing {
  match take self {
    :phrase(outer, head, others) if arguments.is_empty() and not others.is_empty() =>
      :phrase(outer, head.with_phrase(name, arguments), others)
    head => :phrase(name, head, arguments)
  }
}

// Every "not" is kept, so a second one doesn't cancel the first.
pub fn Condition.negated(take self) -> Condition {
  match self {
    :fact(fact) if not fact.predicate.is_negated =>
      :fact(Fact { ..fact, predicate: Predicate { ..fact.predicate, is_negated: true } })
    :group(:all_of, members) => :group(:not_all_of, members)
    :group(:any_of, members) => :group(:none_of, members)
    else => :group(:none_of, [self])
  }
}
