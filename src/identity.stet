// Decides which spellings of a name or a personnel number are the same person.
import unicode
import ./dossier { Dossier }

pub data Person { name: Text, file: Dossier = Dossier {} }

pub fn Person.is_named(self, name: Str) -> Bool { person_key(@name) == person_key(name) }

// Two spellings are one person just if they have the same key.
pub fn person_key(name: Str) -> Text {
  without_leading_zeros(with_one_i(unicode.name_key(visible(name))))
}

const dot_above = '\u{307}'

// Turkish pairs i with İ and ı with I, and a sheet doesn't say what language a name is in.
// In lower case, İ is an i and a separate dot, which another accent may come before.
fn with_one_i(lower_case: Str) -> Text {
  var merged = "", is_on_i = false
  for c in unicode.nfd(lower_case.replace("ı", "i")).chars {
    if unicode.category(c) is not :nonspacing_mark { is_on_i = c == 'i' }
    if not (is_on_i and c == dot_above) { merged.push_char(c) }
  }

  merged
}

// Spreadsheets drop them from a personnel number, which may be too long for an Int.
fn without_leading_zeros(name: Str) -> Str {
  if not name.bytes.all(byte => byte.is_digit()) { return name }
  var digits = name
  while digits.size > 1 and digits.strip_prefix("0") is some(rest) { digits = rest }
  digits
}

// What a reader sees in a cell: its words, with one plain space between them.
pub fn visible(cell: Str) -> Text {
  shown = unicode.split_where(cell, is_unseen).join("")
  unicode.words(shown).join(" ")
}

// Tabs and line breaks are control characters too, but they show as space.
fn is_unseen(c: Char) -> Bool {
  unicode.is_default_ignorable(c) or c.is_unsafe_to_print() and not c.is_space()
}
