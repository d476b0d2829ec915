// Keeping the names of the companies that asked out of public words.
import server/scenarios
import ../share/conditions { Condition }
import ./account { joined, signed_in }
import ./asking { ask_for }
import ./companies { add_company, customer }
import ./deciding { NewNotice, accept_as, as_seen, join_to, standing }
import ./main { play }

// Lists a company, and returns the id of a request that it has made.
fn request_from(company: Str) -> Text {
  _ = add_company(company, "asker.example")
  ask_for(joined("sam@asker"), "Wish")
}

// Expects the same answer whether the words are the title or the message.
fn expect_verdict(company: Str, words: Str, is_refused: Bool = true) {
  play(() => {
    (mia, id) = (signed_in("admin"), request_from(company))
    for (title, message) in [(words, ""), ("Export", words)] {
      if is_refused {
        expect accept_as(mia, id, title, message) fails e
          and e.message.starts_with("This names {company},")
      } else {
        expect accept_as(mia, id, title, message) succeeds
      }
    }
  })
}

test "a name is refused when it's run together with its The or an ending" with scenarios {
  (company, words) = each(
    ("The Body Shop", "Order feed for thebodyshop.com"),
    ("The Body Shop", "TheBodyShop SSO"),
    ("Dune Corporation", "DuneCorp SSO"),
    ("Dune Corporation", "Feed for dunecorp.com"),
    ("Birch", "SSO for BirchInc"),
    ("Tex", "Texas sales tax"),
  )
  expect_verdict(company, words)
}

test "a longer word isn't a name, and nor is a part of one" with scenarios {
  (company, words) =
    each(("Dune Corporation", "Dunes of data"), ("Birch", "Birchwood theme"), ("Visa", "Vi keys"))
  expect_verdict(company, words, is_refused: false)
}

test "everyday words aren't taken for a company's initials" with scenarios {
  (company, words) = each(
    ("T.S.A.", "We can't do this yet."),
    ("T.S.A.", "We can’t do this yet."),
    ("S.A.S.", "It's on our list."),
    ("S Group", "It's on our list."),
    ("I.A.G.", "I think this can wait."),
  )
  expect_verdict(company, words, is_refused: false)
}

test "a name is refused beside dots and apostrophes" with scenarios {
  (company, words) = each(
    ("T.S.A.", "TSA feed"),
    ("T.S.A.", "T.S.A. feed"),
    ("Nestlé S.A.", "Nestle feed"),
    ("B.M.W. AG", "BMW feed"),
    ("X Corp", "SSO for X"),
    ("L'Oréal", "L’Oreal feed"),
    ("Acme", "Acme’s feed"),
    ("Acme", "Flux d'Acme"),
  )
  expect_verdict(company, words)
}

test "everyday words don't stop a join that earns a hearing" with scenarios {
  play(() => {
    (mia, id) = (signed_in("admin"), ask_for(customer("bo@birch"), "Export"))
    notice = NewNotice { title: "Export", message: "It's a good idea, but we can't do it yet." }
    mia.send(
      Server.deciding.postpone(as_seen(mia, id), notice, Condition { companies: 2 }, "Costly")
    )
    join_to(mia, request_from("T.S.A."), id)
    expect standing(mia, id).status is :due
  })
}
