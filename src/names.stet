// Compares the names that a clerk types: ports, causes, documents, vessels and voyages.
import unicode

// One line of text that has something in it to tell it apart by.
pub type Name = Text where is_name(it), "must be one line with a letter or a digit in it"

fn is_name(text: Str) -> Bool {
  text.chars.any(is_significant) and not text.chars.any(char => char.is_unsafe_to_print())
}

fn is_significant(char: Char) -> Bool { unicode.is_digit(char) or unicode.is_letter(char) }

// Two names are the same if their keys are. A key has only the letters and digits, in lower case,
// but keeps two numbers apart, since voyage 1/23 isn't voyage 12/3.
pub fn key(name: Str) -> Text {
  var kept = "", is_after_digit = false, is_after_gap = false
  for char in unicode.name_key(in_plain_forms(name)).chars {
    if not (unicode.is_letter(char) or is_number(char) or is_spelling_mark(char)) {
      is_after_gap = true
      continue
    }

    if is_after_digit and is_after_gap and char.is_digit() { kept.push('-') }
    kept.push_char(char)
    (is_after_digit, is_after_gap) = (char.is_digit(), false)
  }

  kept
}

// Whether some whole words of a name, together and in order, are the same name as `phrase`.
pub fn has_words(name: Str, phrase: Str) -> Bool {
  claim if key(name) == key(phrase) { result }

  (whole, wanted) = (key(name), key(phrase))
  if whole == wanted { return true }
  if not whole.contains(wanted) { return false }

  words = unicode.split_where(name, parts_words).filter(word => not word.is_empty())
  for first in 0..words.size {
    var run = ""
    for word in words[first..] {
      run.add("{word} ")
      found = key(run)
      if found == wanted { return true }
      if not wanted.starts_with(found) { break }
    }
  }

  false
}

// A mark or a soft hyphen is inside its word, but a zero-width space isn't.
fn parts_words(char: Char) -> Bool {
  char.is_space() or char == '\u{200b}' or unicode.is_punctuation_or_symbol(char)
}

pub fn first_repeated(listed: [Name]) -> Name? {
  claim (result is none) == are_distinct(listed)

  var seen = Set<Text>()
  for at, name in listed {
    invariant every known: Text {
      seen.has(known) == any done in 0..at { key(listed[done]) == known }
    }

    if seen.has(key(name)) { return name }
    seen.add(key(name))
  }

  none
}

pub spec fn are_distinct(listed: [Name]) -> Bool {
  every later in 0..listed.size {
    every earlier in 0..later { key(listed[earlier]) != key(listed[later]) }
  }
}

// The key of a voyage's number also drops the zeros that begin a number, so T01 is T1 and 00 is 0.
pub fn voyage_key(voyage: Str) -> Text {
  var kept = "", is_after_digit = false, is_after_leading_zero = false
  for char in key(voyage).chars {
    if is_after_leading_zero and char.is_digit() { _ = kept.pop() }
    kept.push_char(char)
    is_after_leading_zero = char == '0' and (is_after_leading_zero or not is_after_digit)
    is_after_digit = char.is_digit()
  }

  kept
}

// Writes the digits of any script as 0 to 9, and the likes of Ⅱ and Ａ in ordinary letters. Symbols
// are left alone, or ™ would come to count. The Turkish ı becomes i, since I is the capital of
// both.
fn in_plain_forms(name: Str) -> Text {
  var plain = ""
  for char in name.chars {
    if unicode.digit_value(char) is some(digit) {
      plain.add_int(digit)
    } else if is_number(char) or unicode.is_letter(char) {
      plain.add(unicode.nfkc("{char}").replace("ı", "i"))
    } else {
      plain.push_char(char)
    }
  }

  plain
}

fn is_number(char: Char) -> Bool {
  unicode.category(char) is :decimal_number | :letter_number | :other_number
}

// From Devanagari to Myanmar, and in Khmer, most vowels are marks. Elsewhere a mark that doesn't
// join its letter is one that a writer may leave out, as in Arabic.
fn is_spelling_mark(char: Char) -> Bool {
  char is '\u{900}'..='\u{109f}' | '\u{1780}'..='\u{17ff}'
    and unicode.category(char) is :nonspacing_mark | :spacing_mark
}
