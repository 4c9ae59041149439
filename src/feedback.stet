// Adds up what the judges noticed in an oil, for its grower.
import json { Json }
import ../share/flavors { Flavor }
import ./glasses { Code, Pour }

// What one judge noticed in each glass.
pub type Impressions = Map<Code, List<Flavor>>

pub data Noticed { key flavor: Flavor, judges: Int }

// This is saved just as the grower is shown it.
pub Noticed is Json

// A judge who noticed something in both of a repeat's glasses counts once. What was noticed most
// comes first.
pub fn on_oil(panel: [Impressions], pour: Pour) -> List<Noticed> {
  counts = Flavor.all.map(flavor => Noticed {
    flavor,
    judges: panel.count(judge => pour.codes().any(code => judge.get(code)?.has(flavor) == true)),
  })

  counts.filter(it => it.judges > 0).sorted_by(it => -it.judges)
}
