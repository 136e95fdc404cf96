// clauses RULES LANGUAGE... [--columns WIDTH] [--only NAMES]...
import cli
import io
import system
import unicode
import ./language_file
import ./languages { Language }
import ./policies { Policy }
import ./reviews { Review }
import ./rule_file

// Drafts coverage rules in several languages.
data Options {
  rules: cli.File,           // the staff's rules
  languages: LanguageFiles,  // a translator's file for each language
  columns: Width?,           // print the languages side by side, wrapped at this width
  only: List<Text>,          // print just these sections, as in A1,A3, and those that they mention
}

type Width = Int where it >= 1
type LanguageFiles = List<cli.File> where it.size > 0, "name at least one language file"

Options is cli.Cli {
  rules as "RULES", languages as "LANGUAGE", columns as "-c --columns WIDTH", only as "--only NAMES"
}

type BadInput { message: Text }

fn main() -> u8 {
  options = cli.read<Options>("clauses") catch e { return cli.report(e) }
  review = prepare(options) catch e {
    return io.report(2, "clauses: {system.unquoted_line(e.message)}")
  }

  io.write_stdout(review.page) catch e { return io.report(3, "clauses: output was lost: {e}") }
  for line in review.missing { io.print_error(line) }
  if review.missing.is_empty() { 0 } else { 1 }
}

fn prepare(options: Options) -> Review {
  text = read_source(options.rules)
  policy = rule_file.parse(text) catch e {
    fail BadInput { message: "{options.rules.text()}:{e.line}:{e.column}: {e.message}" }
  }

  all_languages = read_languages(options.languages)
  reviews.review(policy, all_languages, options.columns, read_names(options.only, policy))
}

// There's a list for each use of `--only`. Accents are composed, as they are in the files.
fn read_names(lists: [Text], policy: Policy) -> Set<Text>? {
  if lists.is_empty() { return none }
  var known = Set<Text>(), names = Set<Text>()
  for section in policy.sections { known.add(section.name()) }
  for typed in lists.join(",").split(',') {
    name = unicode.nfc(unicode.trim(typed))
    if name.is_empty() { fail BadInput { message: "--only: a name is empty" } }
    if not known.has(name) {
      fail BadInput { message: "--only: there's no rule or definition named {name}" }
    }

    names.add(name)
  }

  names
}

fn read_languages(files: [cli.File]) -> List<Language> {
  var loaded = List<Language>()
  for file in files {
    text = read_source(file)
    language = language_file.parse(text) catch e {
      fail BadInput { message: "{file.text()}:{e.line}: {e.message}" }
    }

    if loaded.any(other => other.code == language.code) {
      fail BadInput { message: "{file.text()}: there's already a file for `{language.code}`" }
    }

    loaded.push(language)
  }

  loaded
}

// Accents are composed, so that names match however they were typed. Control characters are
// refused, since they could make a draft look different from what it says.
fn read_source(file: cli.File) -> Text {
  saved = io.read_text(file.path()) catch e { fail BadInput { message: "{e.unquoted()}" } }
  text = unicode.nfc(saved.trim_prefix("\u{feff}"))
  for at, line in text.lines() {
    if line.char_list().any(c => c != '\t' and c.is_unsafe_to_print()) {
      fail BadInput { message: "{file.text()}:{at + 1}: this line has a control character" }
    }
  }

  text
}
