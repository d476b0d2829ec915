// The limits on what people write.
import server/scenarios
import ./asking
import ./helpers { accept_as, accepting, answer_with, as_seen, ask_for, customer, signed_in }
import ./main { play }
import ./requests

test "a title, a reason and a message are limited in characters, however many bytes those take"
    with scenarios {
  play(() => {
    (mia, ann) = (signed_in("admin"), customer("ann@acme"))
    (title, reason) = ("😀".repeat(120), "😀".repeat(4_000))
    id = ask_for(ann, title, reason)
    expect ann.send(Server.requests.details(id)).our_asks.map(it => "{it.title} {it.reason}")
      == ["{title} {reason}"]
    expect answer_with(ann.new_call(Server.asking.submit("HERE", reason)), "{title}😀")
      == (400, "Enter a title of up to 120 characters.")
    expect answer_with(ann.new_call(Server.asking.submit(title, "HERE")), "{reason}😀")
      == (400, "Say why, in up to 4,000 characters.")

    message = "😀".repeat(2_000)
    accept_as(mia, id, "Export", message)
    expect answer_with(mia.new_call(accepting(as_seen(mia, id), message: "HERE")), "{message}😀")
      == (400, "Keep the message to 2,000 characters.")
    expect ann.send(Server.requests.details(id)).decisions.map(it => it.message) == [message]
  })
}
