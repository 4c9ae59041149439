// What a judge can say that they noticed in a glass. It goes to the grower, and isn't scored.
pub table Flavor | label: Str     | is_fault: Bool {
  grass          | "Cut grass"    | false
  almond         | "Green almond" | false
  artichoke      | "Artichoke"    | false
  tomato         | "Tomato leaf"  | false
  ripe           | "Ripe fruit"   | false
  bitter         | "Bitter"       | false
  peppery        | "Peppery"      | false
  fusty          | "Fusty"        | true
  musty          | "Musty"        | true
  winey          | "Winey"        | true
  rancid         | "Rancid"       | true
}

// The page and the server have to agree on this, since a card is handed in only as it's shown.
pub fn with_note(noticed: [Flavor], flavor: Flavor, is_noticed: Bool) -> List<Flavor> {
  var others = noticed.filter(other => other != flavor)
  if is_noticed { others.push(flavor) }
  others
}
