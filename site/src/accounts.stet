// How a steward is shown an account. Anyone can join under any name, so the address comes first.
import text_search
import widgets/combobox { Option }
import ../../share/names
import ../../src/people { Person }

pub view Account(person: Person) {
  <div class="account">
    <bdi>{person.email}</bdi>
    <span class="muted"><bdi>{names.visible(person.name)}</bdi></span>
  </div>
}

// An option can only be plain text.
fn label(person: Person) -> Text {
  // Without a left-to-right mark between them, an Arabic name would go before an Arabic address.
  mark = if person.email.bytes.all(byte => byte < 128) { "" } else { "\u{200e}" }
  "{person.email}{mark} ({names.visible(person.name)})"
}

pub fn option_for(person: Person) -> Option { Option { value: person.id, label: label(person) } }

// Those whose address matches come first, so that others' names can't push them down the list.
pub fn matching(people: [Person], typed: Str) -> List<Option> {
  people
    .filter(person => not person.is_disabled and text_search.contains(label(person), typed))
    .sorted_by(person => not text_search.contains(person.email, typed))
    .map(option_for)
}
