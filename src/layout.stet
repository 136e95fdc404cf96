// Lays out a section's drafts for review.
import unicode
import unicode/wrapping
import ./drafts { Line }

// One language after another, with each sentence on one line.
pub fn stacked(codes: [Text], lines: [Line]) -> Text {
  margin = (codes.map(code => unicode.display_width(code)).max() else 0) + 2
  var page = ""
  for language, code in codes {
    page.add("\n")
    for at, line in lines {
      page.add(unicode.pad_end(if at == 0 { code } else { "" }, margin))
      page.add("{label(line.position)}{line.texts[language]}\n")
    }
  }

  page
}

// A column for each language, with each sentence starting on the same row in all of them. A word
// or an amount that's wider than `width` widens its column, and isn't cut.
pub fn side_by_side(codes: [Text], lines: [Line], width: Int) -> Text {
  var bands: List<List<Cell>> = [codes.map(code => wrapped("", code, width))]
  for line in lines {
    bands.push(line.texts.map(text => wrapped(label(line.position), text, width)))
  }

  var widths = List.filled(codes.size, 0)
  for band in bands {
    for column, cell in band {
      for text in cell {
        widths[column] = max(widths[column], unicode.display_width(text))
      }
    }
  }

  var page = "\n"
  for at, band in bands {
    if at > 0 and lines[at - 1].position.is_empty() {
      page.add("{widths.map(size => "-".repeat(size)).join("-+-")}\n")
    }

    for row in 0..(band.map(cell => cell.size).max() else 0) {
      page.add(table_row(band, row, widths))
    }
  }

  page
}

// The rows of one sentence in one language.
type Cell = List<Text>

fn wrapped(prefix: Str, text: Str, width: Int) -> Cell {
  var rows =
    wrapping.at_spaces(text, F64(width - prefix.size), word => F64(unicode.display_width(word)))
  for at, edit row in rows {
    row.insert(0, if at == 0 { prefix } else { " ".repeat(prefix.size) })
  }

  rows
}

fn table_row(band: [Cell], row: Int, widths: [Int]) -> Text {
  var texts = List<Text>()
  for column, cell in band {
    texts.push(unicode.pad_end(cell.get(row) else "", widths[column]))
  }

  "{texts.join(" | ").trim_end()}\n"
}

// An item's indentation and number.
fn label(position: [Int]) -> Text {
  if position.is_empty() { return "" }
  "{"  ".repeat(position.size)}{position.map(number => "{number}.").join("")} "
}
