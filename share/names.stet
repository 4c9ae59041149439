// A name as people see it, which may be less than what was typed or pasted.
import unicode

// Drops the characters that show nothing, and leaves one space between words and none at the ends.
pub fn visible(name: Str) -> Text {
  var shown = ""
  for c in name.chars {
    if is_gap(c) { shown.push(' ') } else if not shows_nothing(c) { shown.push_char(c) }
  }

  unicode.words(shown).join(" ")
}

// Unicode doesn't call the blank Braille cell a space, but it looks like one.
fn is_gap(c: Char) -> Bool { c.is_space() or c is '\u{2800}' }

// Unicode's own list leaves out the control characters, and the marks for an annotation or an
// object that a word processor may leave in pasted text.
fn shows_nothing(c: Char) -> Bool {
  unicode.is_default_ignorable(c)
    or c is '\u{0}'..='\u{1f}' | '\u{7f}'..='\u{9f}' | '\u{fff9}'..='\u{fffc}'
}
