import ../share/visible_text { is_visible }

fn mentions(text: Str, company_name: Str) -> Bool {
  Passage.of(text).mentions(Name.of(company_name))
}

expect mentions("For ACME’s warehouse", "Acme, Inc.")
expect mentions("Café Olé-style menus", "cafe ole")
expect mentions("Ask\nHarbor  Freight.", "Harbor Freight")
expect not mentions("Discover more", "Cove")
expect not mentions("Freight labels", "Harbor Freight")
expect not mentions("", "!!!")

const written_endings: List<Text> = [
  "Inc",
  "Incorporated",
  "Corp.",
  "Corporation",
  "Ltd",
  "Limited",
  "LIMITED",
  "Company",
  "& Co.",
  "and Company",
  "Co., Ltd.",
  "L.L.C.",
  "Limited Liability Company",
  "Public Limited Company",
  "LLP",
  "Pty Ltd",
  "Private Limited",
  "S.A.",
  "Société Anonyme",
  "S.à r.l.",
  "A/S",
  "B.V.",
  "GmbH & Co. KG",
  "Holdings, Inc.",
  "Group plc",
]

test "a company is recognized with or without its ending, however that's written" {
  ending = written_endings[each(0..written_endings.size)]
  name = "Harbor Freight {ending}"
  expect mentions("SSO for Harbor Freight", name)
  expect mentions("SSO for {name}", name)
  expect mentions("SSO for Harbor Freight AG", name)
  expect not mentions("Freight labels for any {ending}", name)
}

// Each has a name as it's listed, and as people say it.
const known_as: List<(Text, Text)> = [
  ("Birch", "Birch"), ("The Body Shop", "Body Shop"), ("Dune Corporation", "Dune"),
  ("Nestlé S.A.", "Nestle"), ("B.M.W. AG", "BMW"), ("T.S.A.", "T.S.A."), ("X Corp", "X"),
  ("Salt & Pepper", "Salt and Pepper"), ("Macy's", "Macy’s"), ("Theta", "Theta"), ("Visa", "Visa"),
  ("ソニー", "ソニー"),
]

// Returns each way to put "The" before a name and an ending after it, with or without a space.
fn dressed_up(name: Str) -> List<Text> {
  tails = (endings + written_endings).flat_map(ending => [ending, " {ending}", "Group{ending}"])
  ["", "The", "The "].flat_map(head => (tails + [""]).map(tail => Text("{head}{name}{tail}")))
}

test "a name is recognized with The or any ending, run together or not, in any case" {
  (listed, spoken) = known_as[each(0..known_as.size)]
  for written in dressed_up(spoken) + dressed_up(listed) {
    for text in [written, "www.{unicode.lower(written)}.com", "{unicode.upper(written)}'S FEED"] {
      expect mentions(text, listed)
    }
  }
}

test "other letters make another word of a name, and no letters are cut off one" {
  for ending in endings {
    for word in ["Birch{ending}q", "Birchq{ending}", "Theqbirch", "Bathebirch", "{ending}birch"] {
      expect not mentions("{word} feed", "Birch")
    }

    expect not mentions("Elm feed", "Elm{ending}") and not mentions("Elm feed", "TheElm {ending}")
  }

  // These don't end in "S.A." or "S.A.S."
  for text in ["Dunes a mile high", "Dunes as data", "Dunes-as-a-service", "Dunea's feed"] {
    expect not mentions(text, "Dune")
  }
}

test "a long word that splits into endings in many ways is still read at once" {
  expect mentions("Birch{"as".repeat(990)}", "Birch")
  expect not mentions("Birch{"as".repeat(990)}q", "Birch")
}

fn expect_one_company(name: Str) {
  for other in dressed_up(name) {
    expect other == name or (is_same_company(name, other) and is_same_company(other, name))
  }
}

test "adding The or an ending to any name never makes another company" (pieces: [Piece; 3]) {
  name = pieces.map(piece => name_pieces[piece]).join("")
  if is_visible(name) { expect_one_company(name) }
}

const name_pieces: List<Text> = [
  "", " ", "The", "The ", "Elm", "Co", " Inc", "X", "X.", "S.A.", "'s", "&", "-", "7", "é", "华",
  "🚀",
]

type Piece = Int where 0 <= it < 17

test "nor does it for a real name, an odd one, or one that's listed with another ending" {
  for name in ["The", "The Limited", "X.", "Plan B.", "🚀", "&"] { expect_one_company(name) }
  for (listed, spoken) in known_as {
    expect_one_company(listed)
    for other in dressed_up(spoken) { expect is_same_company(listed, other) }
  }
}

test "names that only share a start, or have other letters, are different companies" {
  for ending in endings {
    for other in ["Elm{ending}q", "Elmq{ending}", "{ending}Elm", "Elm {ending} Oak", "Oak Elm"] {
      expect not is_same_company("Elm", other) and not is_same_company(other, "Elm")
    }
  }

  expect not is_same_company("Visa", "Vise") and not is_same_company("🚀", "🚀🚀")
}

test "a name is recognized beside any punctuation or symbol, in the text or as it's listed" {
  for code in 0..0x20000 {
    sign = Char.of(code) else continue
    if not unicode.is_punctuation_or_symbol(sign) { continue }
    expect mentions("Sync{sign}Acme{sign}SAP", "Acme")
    expect mentions("SSO for Acme", "Acme{sign}")
  }
}

test "a name is recognized however its parts are spaced, but not inside a longer word" {
  gaps = ["", " ", "-", ".", "’", "\u{a0}", "\u{ad}", "\u{200b}", "\u{fe0f}", "\u{3000}"]
  (listed, written) = (gaps[each(0..gaps.size)], gaps[each(0..gaps.size)])
  name = "Harbor{listed}Freight Corp"
  expect mentions("SSO for Harbor{written}Freight", name)
  expect mentions("Harbor{written}Freight{written}Corp's SSO", name)
  expect not mentions("A harbor{written}freighter", name)
}

test "a name is recognized in writing that has no spaces" {
  name = each("Acme", "华为", "ソニー", "삼성", "ปตท")
  (start, end) = each(("为", "添加导出"), ("", "向けのSSO"), ("", "의 로그인"), ("สำหรับ", "ด้วย"))
  expect mentions("{start}{name}{end}", name)
  expect not mentions("{start}{end}", name)
}

const capitals = "ABCDEFGHIJKLMNOPQRSTUVWXYZ"

test "initials are one word, whichever letters they have" {
  first = each("T", "É", "E\u{301}")
  for second in capitals.chars {
    for third in capitals.chars {
      initials = "{first}.{second}.{third}."
      for name in [initials, "{first}.{second}.{third}", "The {initials} Inc", "{initials} S.A."] {
        expect mentions("For {initials}", name) and mentions("{first}{second}{third} feed", name)
        expect not mentions("Plan {first}", name) and not mentions("{first}{second} feed", name)
        expect is_same_company(name, "{first}.S.A.") == ("{second}{third}" == "SA")
      }

      for letter in [first, "{second}", "{third}"] {
        expect not mentions("For {initials}", "{letter} Group")
      }
    }
  }
}

test "the end of a contraction names nobody, but the same letters do as a word" {
  apostrophe = each("'", "’", "‘", "´", "`")
  (start, end) = each(
    ("can", "t"),
    ("CAN", "T"),
    ("it", "s"),
    ("the U.N.", "s"),
    ("R&D", "s"),
    ("I", "d"),
    ("I", "m"),
    ("we", "ll"),
    ("we", "re"),
    ("we", "ve"),
  )
  for name in [end, "{end} Group", "{end}on"] {
    expect not mentions("So {start}{apostrophe}{end} on", name)
    for before in ["", "{start} ", "{start}-", "{start} {apostrophe}", "Flux d{apostrophe}"] {
      expect mentions("{before}{end.upper_ascii()} on", name)
    }
  }

  expect mentions("Flusso dell{apostrophe}S.A.S.", "S.A.S.")
  expect mentions("Haven{apostrophe}s feed", "Haven")
  expect not mentions("We haven{apostrophe}t", "Haven")

  for name in ["Mac{apostrophe}{end}", "Mac{end}"] {
    expect mentions("For Mac{apostrophe}{end}", name) and mentions("For Mac{end}", name)
    expect not mentions("For Mac", "{name} A")
  }
}

test mentions {
  "SSO for Acme", "The Acme Company"        => true
  "For Salt and Pepper", "Salt & Pepper"    => true
  "For Salt & Pepper", "Salt and Pepper"    => true
  "SSO for IBM", "I.B.M."                   => true
  "SSO for 🚀", "🚀"                        => true
  "🚀!", "🚀"                               => true
  "SSO", "🚀"                               => false
  "Limited exports", "Dune Limited"         => false
  "SSO for Limited", "Limited Inc"          => true
  "Fix the export", "The Limited"           => false
  "Group exports", "Group Nine"             => false
  "Salt the passwords", "Salt and Pepper"   => false
  "A dark theme", "Dark Company Outfitters" => false
}
