import server/scenarios { TestClient, anonymous, kill, start }
import ./account { joined, signed_in }
import ./companies { customer }
import ./main { play }
import ./requests

// Asks for something new, and returns the request's id.
pub fn ask_for(asker: TestClient, title: Str, reason: Str = "It would save us time.") -> Text {
  asker.send(Server.asking.submit(title, reason))
}

test "an undecided request is seen by its own company, and by no other" with scenarios {
  play(() => {
    (ann, al, bo) = (customer("ann@acme"), customer("al@acme"), customer("bo@birch"))
    id = ask_for(ann, "Export", "For our audit")
    expect al.send(Server.requests.ours()).map(it => it.title) == ["Export"]
    expect al.send(Server.requests.details(id)).our_asks.map(it => "{it.author}: {it.reason}")
      == ["ann: For our audit"]
    expect bo.send(Server.requests.ours()).is_empty()
    expect bo.send(Server.requests.details(id)) fails e and e.message == "There's no such request."
  })
}

test "only a customer who has been placed can ask" with scenarios {
  play(() => {
    waiting = joined("zoe")
    expect ask_for(anonymous(), "Export") fails e and e.kind is :signed_out
    expect ask_for(waiting, "Export") fails e and e.message.contains("place you in your company")
    expect waiting.send(Server.requests.ours()) fails e and e.kind is :forbidden
    expect ask_for(signed_in("admin"), "Export") fails e and e.message == "Only customers can ask."
  })
}

test "a request is saved once, even if it's sent again after the server is killed" with scenarios {
  play(() => {
    ann = customer("ann@acme")
    same_call = ann.with_header("idempotency-key", "k1")
    id = ask_for(same_call, "Export")
    kill()
    start([])
    expect ask_for(same_call, "Export") == id
    expect ann.send(Server.requests.ours()).size == 1
  })
}
