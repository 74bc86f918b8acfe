expect key("M/T Nordic Star ") == key("mt nordic-star")
expect key("V.12/26") == key("v12-26")
expect key("ÅSGARD") == key("A\u{30a}sgard")
expect key("İZMİR") == key("izmir")
expect key("Star™ №12") == key("star 12")
expect key("1/23") != key("12/3")
expect Name.of(each("", " - ", "two\nlines")) is none

test "a cause's words may be joined or split, as in any name, but stay whole" {
  expect has_words(each("badweather", "BadWeather ceased", "stop: bad / weather"), "bad weather")
  expect has_words("break-down commenced", "breakdown")
  expect not has_words(each("weather bad", "bad, cold weather", "bad weathering"), "bad weather")
}

test "a number counts, in whatever script it's typed" {
  expect key(each("Log ２", "Log ٢", "Log ②")) == key("log 2")
  expect key("V１/２３") == key("v1-23")
  expect key("Ocean Ⅱ") == key("OCEAN II")
  expect key("二〇二六") != key("二二六")
}

test "a name may have nothing but digits, in any script" {
  expect Name.of(each("12/26", "１２/２６", "٨٨", "८")) is not none
}

table Word | small: Str | capital: Str {
  star     | "star"     | "STAR"
  asgard   | "åsgard"   | "A\u{30a}SGARD"
  one      | "1"        | "１"
  twelve   | "12"       | "12"
}

table Gap  | text: Str {
  space    | " "
  hyphen   | "-"
  slash    | " / "
  dot      | "."
  no_break | "\u{a0}"
}

test "case and punctuation never make a new name, and one more word always does" (
  words: List<(Word, Gap)>,
  extra: Word,
) {
  plain = words.map(((word, _)) => "{word.small} ").join("")
  retyped = words.map(((word, gap)) => "{gap.text}{word.capital}").join("")
  expect key(retyped) == key(plain)
  expect key("{retyped} {extra.capital}") != key(plain)
}

fn letters() -> List<Text> {
  var found = List<Text>()
  for code in 0..0x2_0000 {
    if Char.of(u32(code)) is some(char) and unicode.is_letter(char) { found.push("{char}") }
  }

  found
}

test "no letter makes a new name by its case or its width" {
  for letter in letters() {
    retyped = [unicode.upper(letter), unicode.lower(letter), unicode.nfkc(letter)]
    for other in retyped { expect key("a{other}a") == key("a{letter}a") }
  }
}

test "every sign counts, in the scripts of South and Southeast Asia" {
  consonant = each("क", "ক", "ਕ", "ક", "କ", "க", "క", "ಕ", "ക", "ක", "ก", "ກ", "ཀ", "က", "ក")
  first = Int(consonant.char_list()[0]) / 128 * 128
  for code in first..first + 128 {
    some(sign) = Char.of(u32(code)) else continue
    if unicode.category(sign) is :nonspacing_mark | :spacing_mark {
      expect key("{consonant}{sign}") != key(consonant)
    }
  }
}

test "marks that a writer may leave out don't make a new name" {
  expect key("نَجْم") == key("نجم")
  expect key("כּוֹכָב") == key("כוכב")
  expect key("Звезда\u{301}") == key("звезда")
  expect key("葛\u{e0100}") == key("葛")
}
