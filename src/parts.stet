// The pieces of a rule that a translator's rows place.
import ./languages { Frame }
import ./outlines { Facts, Sentence }
import ./rules { Amount, Connective, Grouping, Term, Thing }

// What fills a pattern's parameter.
pub type Part =
  | sentence(Sentence)
  | list_heading(Grouping)
  | predicates(Connective, Facts)
  | term(Term)
  | head(Thing)        // A thing without its article.
  | digits(Amount)     // An amount without its unit.
  | name(Text, Frame)  // A section's name, and the pattern that places it.
