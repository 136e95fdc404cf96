// Lays out a rule's drafts for review.
import unicode
import ./drafts { Line }

// One language after another, with each sentence on one line.
pub fn stacked(codes: [Text], lines: [Line]) -> Text {
  margin = (codes.map(code => unicode.display_width(code)).max() else 0) + 2
  var page = ""
  for language, code in codes {
    page.add("\n")
    for at, line in lines {
      page.add(unicode.pad_end(if at == 0 { code } else { "" }, margin))
      page.add("{label(line.position)}{line.texts[language]}\n")
    }
  }

  page
}

// An item's indentation and number.
fn label(position: [Int]) -> Text {
  if position.is_empty() { return "" }
  "{"  ".repeat(position.size)}{position.map(number => "{number}.").join("")} "
}
