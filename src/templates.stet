// Reads the two halves of a row in a language file: its tags, and its wording.
import ./characters { is_blank }
import ./languages {
  Features, Piece, Tag, WordSlot, number_category, polarity_category, sound_category,
}

pub data Mistake { message: Text }

// The category of each tag, as in dat: case.
pub type Categories = Map<Text, Text>

// Reads tags such as `sg nom|acc`.
pub fn parse_tags(words: [Str], categories: Categories) -> List<Tag> {
  var tags = List<Tag>()
  for word in words {
    values: List<Text> = word.split('|').map(value => "{value}")
    category = category_of(values[0], categories)
    for value in values {
      if category_of(value, categories) != category {
        fail Mistake { message: "`{word}` mixes two features" }
      }
    }

    if tags.any(tag => tag.category == category) {
      fail Mistake { message: "there are two tags for `{category}`" }
    }

    tags.push(Tag { category, values })
  }

  tags
}

fn category_of(tag: Str, categories: Categories) -> Text {
  categories.get(tag) else fail Mistake { message: "the tag `{tag}` hasn't been declared" }
}

// Reads tags that set features, as in `{what acc}`, where a row's own tags test them.
pub fn parse_features(words: [Str], categories: Categories) -> Features {
  var features: Features = Map()
  for tag in parse_tags(words, categories) {
    if tag.values.size > 1 or tag.category == polarity_category or tag.category == sound_category {
      fail Mistake { message: "`{tag.values.join("|")}` can only come before a row's `=`" }
    }

    features[tag.category] = tag.values[0]
  }

  features
}

pub fn parse_wording(wording: Str, parameters: [Text], categories: Categories) -> List<Piece> {
  if wording.char_list().all(c => c == '~' or is_blank(c)) {
    fail Mistake { message: "there's no wording after `=`" }
  }

  var pieces = List<Piece>(), rest = wording
  while not rest.is_empty() {
    if rest.strip_prefix("~") is some(after) {
      pieces.push(:glue)
      rest = after
    } else if rest.strip_prefix("\{") is some(opened) {
      (inside, some(after)) = opened.cut('}') else fail Mistake { message: "a `\{` isn't closed" }
      pieces.push(parse_slot(inside, parameters, categories))
      rest = after
    } else {
      end = rest.find_in(special_bytes) else rest.size
      if end == 0 { fail Mistake { message: "a `}` has no `\{`" } }
      pieces.push(:text(rest[..end]))
      rest = rest[end..]
    }
  }

  pieces
}

const special_bytes = ascii_set("\{}~")

// Reads what's between the braces of `{what acc}` or `{ouvert @what}`.
fn parse_slot(inside: Str, parameters: [Text], categories: Categories) -> Piece {
  (named, partner) = inside.cut('@')
  words = named.words().list()
  name = words.first() else fail Mistake { message: "expected a name after `\{`" }
  features = parse_features(words[1..], categories)
  if parameters.find(name) is some(index) {
    if partner is not none or features.has(number_category) {
      fail Mistake { message: "`{name}` has a gender and a number of its own" }
    }

    return :argument(index, features)
  }

  other = partner else return :word(WordSlot { name, features, agrees_with: none })
  index = parameters.find(other.trim()) else fail Mistake { message: "`{other}` isn't a parameter" }
  :word(WordSlot { name, features, agrees_with: index })
}
