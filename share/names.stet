// The names of people, contests, presses, oils and growers: what one may be, and how it's shown and
// compared.
//
// A new name has to show something. But an earlier release saved some that don't, and those may
// stay. So there are two ways to take a name from a form:
// - If it can only be new, as in joining or inviting, take a `NewName`.
// - If its type also carries saved names, as an oil's `Entry`, a contest's `Details` and any `Edit`
//   do, take a `Name`, and call `check_new_name`.
import calls
import unicode

// A form shows the message that follows each `where`. That can't be a constant, so these three
// spell it out, and src/names.tests holds them to the same words.
pub type Name = Text
  where not it.is_blank() and it.char_count() <= 100, "Enter a name of up to 100 characters."

pub type NewName = Name where not visible(it).is_empty(), "Enter a name of up to 100 characters."

// `saved` is the name that it had, if this is a correction.
pub fn check_new_name(name: Name, field: Str?, saved: Name? = none) {
  if saved != name and NewName.of(name) is none {
    fail calls.invalid("Enter a name of up to 100 characters.", field: field)
  }
}

// Claims use this and not `NewName`, so that a slip in that can't change what is claimed.
pub spec fn shows_something(name: Str) -> Bool { not visible(name).is_empty() }

// Two names are the same if these are equal. This ignores case, extra spaces and characters that
// show nothing. Those go first, since one could keep an accent from joining its letter.
pub fn name_key(name: Str) -> Text { unicode.name_key(visible(name)) }

// A name as people see it, which may be less than what was typed or pasted. This drops the
// characters that show nothing, and leaves one space between words and none at the ends.
pub fn visible(name: Str) -> Text {
  var shown = ""
  for c in name.chars {
    if is_gap(c) { shown.push(' ') } else if not shows_nothing(c) { shown.push_char(c) }
  }

  unicode.words(shown).join(" ")
}

// Unicode doesn't call the blank Braille cell a space, but it looks like one.
fn is_gap(c: Char) -> Bool { c.is_space() or c is '\u{2800}' }

// Unicode's own list leaves out the control characters, and the marks for an annotation or an
// object that a word processor may leave in pasted text.
fn shows_nothing(c: Char) -> Bool {
  unicode.is_default_ignorable(c)
    or c is '\u{0}'..='\u{1f}' | '\u{7f}'..='\u{9f}' | '\u{fff9}'..='\u{fffc}'
}
