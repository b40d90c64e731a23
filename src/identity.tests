// Most of these go through a sheet, since that's where rows are gathered by person.
import random { Rng }
import ./helpers { chars_where }
import ./sheet { BadRow, header, parse }

test "a doubled or a no-break space doesn't split a person in two" {
  other = each("Eva  de Wit", "Eva de\u{a0}Wit", "Eva de Wit\u{200b}")
  text = header + """
    Eva de Wit,c1,contract,Delft,,2024-01-01,2024-12-31,
    {other},c2,contract,Delft,,2025-01-01,2025-12-31,
    """
  expect parse(text).map(person => person.file.contracts.size) == [2]
}

const spaces: List<Char> = chars_where(c => unicode.trim("{c}").is_empty())
const ignorable: List<Char> = chars_where(unicode.is_default_ignorable)
const controls: List<Char> = chars_where(c => unicode.category(c) is :control and not c.is_space())

// Each space becomes any run of spaces, and characters that don't show may turn up anywhere.
fn retyped(text: Str, edit rng: Rng) -> Text {
  var typed = ""
  for c in text.chars {
    if rng.chance(0.2) { typed.push_char(ignorable[rng.below(ignorable.size)]) }
    if rng.chance(0.2) { typed.push_char(controls[rng.below(controls.size)]) }
    if c == ' ' {
      for _ in 0..=rng.below(3) { typed.push_char(spaces[rng.below(spaces.size)]) }
    } else {
      typed.push_char(c)
    }
  }

  typed
}

fn row_of(person: Str, id: Str) -> Text {
  "\"{person}\",\"{id}\",contract,Delft,,2024-01-01,2024-12-31,\n"
}

test "only what shows tells people, or their contracts, apart" (seed: u32) {
  var rng = random.new(seed)
  again = row_of(retyped(" EVA de wit ", edit rng), retyped(" c 1 ", edit rng))
  people = parse(header + row_of("Eva de Wit", "c 1") + again + row_of("Eva Dewit", "c2"))
  expect people.map(person => person.file.contracts.map(each => each.id).join(","))
    == ["c 1,c 1", "c2"]
  expect people[0].is_named(retyped("eva de wit", edit rng))

  blank = retyped(" ", edit rng)
  expect parse(header + row_of(blank, "c1")) fails BadRow { flaw: :no_person, .. }
  expect parse(header + row_of("Eva", blank)) fails BadRow { flaw: :no_id, .. }
}

test "a person keeps their first row's spelling, as far as it shows" (seed: u32) {
  var rng = random.new(seed)
  for name in ["Eva DE Wit", "00123", "İpek YILMAZ", "C\u{327}elik"] {
    rows = row_of(retyped(" {name} ", edit rng), "c1") + row_of(unicode.lower(name), "c2")
    expect parse(header + rows).map(person => person.name) == [Text(name)]
  }
}

// Each item holds the ways to spell one person. Everyone gets a row of each kind, in any order, and
// under any of their spellings. The sheet has to be read as if it had one plain name for each.
fn expect_people(people: [List<Text>], edit rng: Rng) {
  var rows = List<(Int, Text)>()
  for who in 0..people.size {
    rows.push((who, "1,contract,E{who},,2024-01-01,2024-12-31,"))
    rows.push((who, "01,extension,E{who},,2025-01-01,2025-12-31,"))
    rows.push((who, "001,placement,E{who},,2023-01-01,2023-12-31,"))
    rows.push((who, "01,notice,E{who},,,2025-11-01,"))
    rows.push((who, ",departure,E{who},,,2025-11-30,"))
  }

  rng.shuffle(edit rows)
  var plain = Text(header), typed = Text(header), first_spellings = Map<Int, Text>()
  for (who, rest) in rows {
    name = people[who][rng.below(people[who].size)]
    if not first_spellings.has(who) { first_spellings[who] = name }
    plain += "person {who},{rest}\n"
    typed += "{name},{rest}\n"
  }

  found = parse(typed)
  expect found.map(person => person.name) == first_spellings.values()
  expect found.map(person => person.file) == parse(plain).map(person => person.file)
  for person in found {
    expect person.file.contracts.map(each => each.id).sorted().join(" ") == "001 01 1"
  }

  for who, spellings in people {
    for name in spellings {
      expect found.filter(person => person.is_named(name)).map(person => person.name)
        == [first_spellings[who]]
    }
  }
}

test "leading zeros never split a number, and no other zero is ignored" (seed: u32) {
  var rng = random.new(seed)
  var digits = "{rng.between(1, 9)}"
  for _ in 0..rng.below(40) { digits += "{rng.below(10)}" }

  numbers: [Str; 5] = ["0", digits, "{digits}0", "{digits}00", "10{digits}000"]
  var people = numbers.map(number => List.filled_by(4, n => "0".repeat(n * n * n) + number))

  // With anything but the digits 0 to 9 in it, a person isn't a number.
  for other in ["A", "+", "-", ".", " 1", "e1", "\u{661}", "\u{ff11}"] {
    for name in ["{digits}{other}", "0{digits}{other}", "0{other}{digits}", "00{other}{digits}"] {
      people.push([name])
    }
  }

  people += [["A{digits}"], ["A0{digits}"], ["+{digits}"], ["-{digits}"]]
  expect_people(people, edit rng)
}

const cased: List<Char> = chars_where(c => unicode.is_upper(c) or unicode.is_lower(c))

test "every letter is the same in capitals and in small letters, in Turkish too" {
  for letter in cased {
    for accent in ["", "\u{301}", "\u{307}", "\u{323}"] {
      var name = "a{letter}{accent}z"

      // In capitals, Greek's iota subscript is a letter, which would take an accent that follows.
      if accent != "" and unicode.nfd(name).contains("\u{345}") { name = unicode.nfd(name) }

      person = Person { name }
      expect person.is_named(unicode.upper(name)) and person.is_named(unicode.lower(name))
      expect person.is_named(unicode.upper(name.replace("i", "İ")))
      expect person.is_named(unicode.lower(name.replace("I", "ı").replace("İ", "i")))
    }
  }
}

// Each item is one letter, in all the ways that it's typed here. Accents may be typed separately.
const letters: List<Str> = [
  "i I ı İ I\u{307} i\u{307} ı\u{307}",
  "î Î ı\u{302} İ\u{302}",
  "ï Ï i\u{308} ı\u{308}",
  "ị Ị ı\u{323} İ\u{323}",
  "c C",
  "ç Ç C\u{327}",
  "z Z",
  "ż Ż z\u{307}",
  "l L",
  "ß ẞ ss SS",
  "σ ς Σ",
]

test "case and the dot on an i never split a name, and other accents always do" (seed: u32) {
  var rng = random.new(seed), people = List<List<Text>>()
  (front, back) = (rng.below(letters.size), rng.below(letters.size))
  for middle in letters {
    var spellings = List<Text>()
    for _ in 0..6 {
      var name = ""
      for letter in [letters[front], middle, letters[back]] {
        ways = letter.words().list()
        name += ways[rng.below(ways.size)]
      }

      spellings.push(name)
    }

    people.push(spellings)
  }

  expect_people(people, edit rng)
}
