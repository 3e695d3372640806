// Splits a file into [sections] of `key = value` lines, with comments after #.

// Something that's wrong with the file, in words for whoever wrote it.
pub data Mistake { line: Int?, message: Text }

pub data Field { line: Int, key: Text, value: Text }
pub data Section { line: Int, title: Text, fields: List<Field> = [] }

pub fn Field.mistake(self, message: Str) -> Mistake {
  Mistake { line: @line, message: "{@key}: {message}" }
}

pub fn Section.mistake(self, message: Str) -> Mistake {
  Mistake { line: @line, message: "[{@title}] {message}" }
}

pub fn Section.find(self, key: Str) -> read Field? {
  @fields.first_where(field => field.key.equals_no_case_ascii(key))
}

pub fn Section.need(self, key: Str) -> read Field {
  @find(key) else fail @mistake("needs a line for {key}")
}

// A misspelled key would otherwise drop a margin without a word.
pub fn Section.allow_only(self, keys: [Str]) {
  for field in @fields {
    if not keys.any(key => field.key.equals_no_case_ascii(key)) {
      fail field.mistake("unknown in [{@title}], which takes {keys.join(", ")}")
    }
  }
}

// Older Windows editors save umlauts in a code page that agrees with Latin-1 on them. There 0x85 is
// an ellipsis, so it's a line break only in UTF-8.
fn decode(bytes: [u8]) -> Text {
  text = bytes.utf8() else return Text.from_latin1(bytes)
  text.trim_prefix("\u{feff}").replace("\u{85}", "\n")
}

// An editor may show any of these as a line's end, so a comment mustn't swallow what follows one.
const line_breaks: List<Text> = ["\r\n", "\r", "\u{b}", "\u{c}", "\u{2028}", "\u{2029}"]

fn without_comment(text: Str) -> Str { text.cut('#').0.trim() }
fn single_spaced(text: Str) -> Text { text.words().list().join(" ") }

pub fn parse(bytes: [u8]) -> List<Section> {
  var sections = List<Section>()
  var text = decode(bytes)
  for line_break in line_breaks { text = text.replace(line_break, "\n") }
  for index, written in text.lines() {
    line = index + 1
    content = without_comment(written)
    if content.is_empty() { continue }

    // A title may hold a #, as in [condition Rolle #2].
    if written.trim().strip_prefix("[") is some(header) {
      (title, after) = header.cut(']')
      if not (after is some(rest) and without_comment(rest).is_empty()) {
        fail Mistake { line, message: "expected a [title] on a line of its own" }
      }

      sections.push(Section { line, title: single_spaced(title) })
    } else {
      (key, some(value)) = content.cut('=')
        else fail Mistake { line, message: "expected `key = value` or a [title]" }
      field = Field { line, key: single_spaced(key), value: value.trim() }
      edit section = sections.last() else fail field.mistake("comes before the first [title]")
      if section.find(field.key) is some(first) {
        fail field.mistake("already given on line {first.line}")
      }

      section.fields.push(field)
    }
  }

  sections
}
