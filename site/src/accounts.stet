// Choosing an account, for a grower or a judge.
import text_search
import widgets/combobox { Option }
import ../../src/people { Person }

// Anyone can join under any name, so the address is there to tell them apart.
pub fn option_for(person: Person) -> Option {
  Option { value: person.id, label: "{person.name} ({person.email})" }
}

pub fn matching(people: [Person], typed: Str) -> List<Option> {
  options = people.filter(person => not person.is_disabled).map(option_for)
  options.filter(option => text_search.contains(option.label, typed))
}
