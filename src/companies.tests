import test_tabs { css }
import server/scenarios { TestClient }
import ./helpers { add_company, joined, person_named, rename, signed_in }
import ./main { play }

test "a manager adds a company, and corrects its name" with scenarios, test_tabs {
  play(() => {
    _ = add_company("Birch")
    tab = signed_in("admin").open_tab("/companies")
    tab.click("Add a company")
    tab.type("Company name", "Acne")
    tab.type("Email domain", " @Acme.example")
    tab.click("Save")
    tab.click("Edit Acne")
    tab.type("Company name", "Acme")
    tab.click("Save")
    expect tab.texts(css("td strong")) == ["Acme", "Birch"]
    expect tab.is_visible("@acme.example")
  })
}

test "a company can't be listed twice, or have a domain that isn't its own" with scenarios {
  play(() => {
    _ = add_company("Émile & Co", "emile.example")
    expect add_company(" ÉMILE & co") fails e and e.message.contains("already a company")
    expect add_company("Other", "EMILE.example") fails e and e.message.contains("Another company")
    expect add_company("Other", "Gmail.com") fails e and e.message.contains("Anyone can get")
    expect add_company("Other", "hotmail.co.uk") fails e and e.message.contains("Anyone can get")
    expect add_company("Other", "bo@other.example") fails e and e.message.contains("after the @")
  })
}

test "a public mail service is refused in any country, and a name that's only like one isn't" {
  service = each("aol", "gmx", "hotmail", "live", "outlook", "yahoo", "yandex")
  for ending in ["com", "net", "de", "fr", "ru", "co.uk", "co.jp", "com.au", "com.br"] {
    expect checked_domain("{service}.{ending}") fails e and e.message.contains("Anyone can get")
    for own in ["{service}-labs.{ending}", "{service}.acme.{ending}", "{service}.hp.{ending}"] {
      expect checked_domain(own) == own
    }
  }
}

test "so are the other large services" {
  domain = each("163.com", "comcast.net", "mail.ru", "me.com", "msn.com", "qq.com", "web.de")
  expect checked_domain(domain) fails e and e.message.contains("Anyone can get")
}

test "a company isn't listed again under its full name" with scenarios {
  play(() => {
    _ = add_company("Birch", "birch.example")
    expect add_company("Birch, Inc.", "birch-labs.example") fails e
      and e.message.starts_with("There's already a company called “Birch”")
  })
}

test "no two ways to write a name make two companies, by adding or by renaming" with scenarios {
  play(() => {
    ways = [
      "Salt & Pepper", "Salt  & Pepper", "Salt\u{a0}& Pepper", "Salt & Pepper\u{200b}",
      "Salt and Pepper", "The Salt & Pepper Company", "SALT&PEPPER Ltd.",
    ]
    (first, other) = (ways[each(0..ways.size)], "Salt & Pepper Berlin")
    _ = (add_company(first), add_company(other))
    for way in ways {
      expect add_company(way) fails e and e.message.contains("already a company")
      expect rename(other, way) fails e and e.message.contains("already a company")
    }

    rename(first, "Salt & Pepper, Inc.")
  })
}

test "a company isn't listed again with its The or an ending run together" with scenarios {
  play(() => {
    for name in ["The Body Shop", "Birch", "Dune Corporation", "Visa", "TheGap", "ElmLtd", "Cove"] {
      _ = add_company(name)
    }

    for name in ["TheBodyShop", "BirchInc", "DuneCorp", "Gap", "Elm"] {
      expect add_company(name) fails e and e.message.contains("already a company")
      expect rename("Cove", name) fails e and e.message.contains("already a company")
    }

    for name in ["Birchwood", "Vise"] { expect add_company(name) succeeds }
  })
}

test "companies with different initials are all listed" with scenarios {
  play(() => {
    names: List<Text> = ["N.A.S.A.", "N.S.A.", "I.A.G.", "I.S.A.", "S Group", "S.A.S."]
    for name in each(copy names, names.reversed()) { expect add_company(name) succeeds }
  })
}

test "a name is refused if it's a listed one with an ending added or taken off" with scenarios {
  play(() => {
    for name in ["N.A.", "Visa", "ElmLtd"] { _ = add_company(name) }
    for name in ["N.A.S.A.", "Vi"] {
      expect add_company(name) fails e and e.message.contains("already a company")
    }

    expect add_company("ElmInc") succeeds
  })
}

test "a domain that's set later places only those who join after that" with scenarios {
  play(() => {
    (id, _) = (add_company("Elm"), joined("zoe@elm"))
    listed = CompanyDetails { name: "Elm", domain: none }
    change = Edit.of(listed, CompanyDetails { ..listed, domain: "elm.example" })
    _ = signed_in("admin").send(Server.companies.update(id, change))
    _ = joined("eve@elm")
    expect person_named("zoe@elm").is_waiting and person_named("eve@elm").company == "Elm"
  })
}

test "a customer can't see or change the list of companies" with scenarios {
  play(() => {
    (id, ann) = (add_company("Acme"), joined("ann"))
    details = CompanyDetails { name: "Acme", domain: none }
    expect ann.send(Server.companies.list()) fails e and e.kind is :forbidden
    expect ann.send(Server.companies.add(details)) fails e and e.kind is :forbidden
    expect ann.send(Server.companies.update(id, Edit.of(details, details))) fails e
      and e.kind is :forbidden
  })
}
