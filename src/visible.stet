// Whether a reader would see anything of a text. `is_blank` isn't enough, since it lets through
// direction marks, soft hyphens and the like.
import calls
import unicode

// Unicode counts this as a symbol, but it's drawn as nothing.
const braille_blank = '\u{2800}'

pub fn is_visible(text: Str) -> Bool { text.chars.any(c => leaves_ink(c)) }

pub fn check_visible(text: Str, field: Str) {
  claim succeeds == is_visible(text)

  if not is_visible(text) {
    fail calls.invalid("Write something that can be seen.", field: field)
  }
}

// Two names have the same key if they differ only in case, in the spaces around their words, or in
// characters that can't be seen.
pub fn reading_key(name: Str) -> Text {
  var shown = ""
  for c in name.chars {
    if c.is_space() or c == braille_blank {
      shown.push(' ')
    } else if leaves_ink(c) {
      shown.push_char(c)
    }
  }

  unicode.name_key(unicode.words(shown).join(" "))
}

fn leaves_ink(c: Char) -> Bool {
  unicode.is_printable(c)
    and not unicode.is_default_ignorable(c)
    and c != ' '
    and c != braille_blank
}

expect is_visible(each("Choveu", "é", "3", "🌧", "\u{200b}Rain\u{200e}"))
expect not is_visible(each("", " \n\t", "\u{a0}", "\u{200b}", "\u{2060}\u{feff}", "\u{0}"))
expect not is_visible(each("\u{200e}", "\u{ad}", "\u{3164}", "\u{2800}", "\u{fe0f}", " \u{34f} "))
expect reading_key(each(" São  JOSÉ", "Sa\u{303}o\u{a0}\u{200e} José\u{ad}")) == "são josé"
expect reading_key(each("Sao José", "SãoJosé", "São José 2")) != "são josé"
