// How names and types are shown, and when two are the same, going by what a caseworker can see.

must only panic explicitly

import unicode
import ./wording

// Two texts have the same key if they differ only in case, in spaces at their ends, in the length
// of a run of spaces, in how an accent or a space was typed, or in characters that can't be seen.
// Text that looks blank has an empty key. The letters i, ı, I and İ all match, since the capital of
// i is I in English and İ in Turkish, where I is the capital of ı.
pub fn key(text: Str) -> Text {
  folded = unicode.name_key(as_seen(text))
  if folded.is_ascii() { return folded }

  // Folding leaves ı as it is, and makes İ an i with a dot above.
  if not folded.contains("ı") and not folded.contains("\u{307}") { return folded }
  unicode.nfc(with_plain_i(unicode.nfd(folded)))
}

const dot_above = '\u{307}'

// Turns each ı into i, and drops any dot that's directly above one. `text` is in NFD.
fn with_plain_i(text: Str) -> Text {
  var plain = "", is_after_i = false
  for char in text.chars {
    // It never outgrows `text`, so a claim that calls this knows that it returns.
    invariant plain.size + _rest.size <= text.size

    if is_after_i and char == dot_above { continue }
    letter = if char == 'ı' { 'i' } else { char }
    is_after_i = letter == 'i' or (is_after_i and sorts_before_dot(char))
    plain.push_char(letter)
  }

  plain
}

// NFD puts a mark that goes below or through a letter between the letter and its dot.
fn sorts_before_dot(char: Char) -> Bool { unicode.nfd("{dot_above}{char}").starts_with("{char}") }

fn as_seen(text: Str) -> Text {
  var seen = ""
  for char in text.chars {
    // It never outgrows `text`, so a claim that calls this knows that it returns.
    invariant seen.size + _rest.size <= text.size

    if unicode.is_default_ignorable(char) { continue }
    is_gap = char.is_space() or char.is_unsafe_to_print()
    if is_gap and seen.ends_with(" ") { continue }
    seen.push_char(if is_gap { ' ' } else { char })
  }

  seen
}

// Returns text that's safe to print, with a space for each line break or other control character.
// A name from a file or a folder could otherwise pass for another line of a worksheet.
export fn one_line(name: Str) -> Text {
  claim result == wording.shown(name)
  claim wording.is_one_safe_line(result)

  var line = ""
  for char in name.chars {
    line.push_char(if char.is_unsafe_to_print() { ' ' } else { char })
  }

  line
}
