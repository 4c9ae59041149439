import unicode

// The rule and the mutations share `identity`, and no claim says what's in it.
test "oils match by name, variety and grower, whatever their case and extra spaces" {
  oil = Oil { name: "Huile d'été", variety: :chemlali, grower: "حبيب بن علي", grower_id: none }
  for same in [
    Oil { ..oil, name: "HUILE D'ÉTÉ" },
    Oil { ..oil, name: "  huile \t d'été " },
    Oil { ..oil, name: "Huile\u{a0}d'e\u{301}te\u{301}\u{a0}" },
    Oil { ..oil, grower: " حبيب  بن   علي " },
    Oil { ..oil, grower_id: "habib" },
  ] {
    expect same.identity() == oil.identity()
  }

  for different in [
    Oil { ..oil, name: "Huile d'ete" },
    Oil { ..oil, name: "Huiled'été" },
    Oil { ..oil, name: "d'été Huile" },
    Oil { ..oil, variety: :chetoui },
    Oil { ..oil, grower: "حبيب بن عمر" },
    Oil { ..oil, name: "Huile d'été حبيب", grower: "بن علي" },
  ] {
    expect different.identity() != oil.identity()
  }
}

// Unicode's own list of what's invisible, and the controls that aren't spaces.
fn invisible_characters() -> List<Char> {
  var found = List<Char>()
  for code in 0..=0x10ffff {
    c = Char.of(code) else continue
    is_control = unicode.category(c) is :control and not c.is_space()
    if is_control or unicode.is_default_ignorable(c) { found.push(c) }
  }

  found
}

test "no invisible character changes which oil it is, wherever it stands in either name" {
  set_time_limit(2m)

  // These have the ends, a space, an Arabic letter's join and an accent that's typed separately.
  parts: List<Text> = ["", "ز", "يت", " ", "e", "\u{301}", ""]
  plain = Oil { name: parts.join(""), variety: :blend, grower: parts.join(""), grower_id: none }
  for c in invisible_characters() + ['\u{fff9}', '\u{fffc}'] {
    for at in 1..parts.size {
      name = "{parts[..at].join("")}{c}{parts[at..].join("")}"
      expect Oil { ..plain, name, grower: name }.identity() == plain.identity()
    }
  }
}
