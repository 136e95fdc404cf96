# A little Italian, with holes in it on purpose.
language it
numbers 1_000,5
money 1'000.5
singular one
feature gender m f
feature case plain di
before vowel a e i o u
before consonant c d f m p s

pattern statement(outcome) = {outcome}
pattern clause(subject, predicates) = {subject plain} {predicates}
pattern definite(noun) = {the} {noun}
pattern full_stop = .

word the
  plain sg vowel = l’~
  plain sg m consonant = il
  plain sg f consonant = la
  plain pl f = le
  di sg f consonant = della
word essere
  sg = è
  pl = sono
word rotto
  sg m = rotto
  sg f = rotta
  pl f = rotte

noun car f
  sg = auto
noun door f
  sg = porta
noun finger m, plural f
  sg = dito
  pl = dita
noun scissors f pl
  pl = forbici
noun engine
  sg = motore
noun hotel m
  sg = hotel

phrase of(head, owner) = {head} {owner di}
phrase near(head, other) = {head} presso {other}
currency CHF(sum) = CHF_{sum}
unit hour(count) f
  sg = {count}_ora
  pl = {count}_ore

verb broken(what)
  positive = {essere} {rotto}
  negative = non {essere} {rotto}
verb leaves_broken(who, what)
  positive sg = lascia {rotto @what} {what plain}
verb costs(what, amount)
  positive sg = costa {amount}
