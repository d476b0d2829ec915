// Which title a customer is shown. A request's public title is the newest that a manager gave it.
//
// Two things decide the rest. A title that another company wrote might say who that is, and a
// manager who has said too much has to be able to take a public title back. So an ask is saved with
// one of three kinds of title, and only the first is shown as it was saved:
//
// - Written: its author wrote it, or a colleague did, on a request that wasn't yet published.
// - Copied: it's a voice, and took the public title that its author saw. Nothing marks that, so
//   it's known by the times: its request had been given that title before the ask was made.
// - Borrowed: a move gave it a public title, in place of one that the new company mustn't see. The
//   times can't show that, since the title may be newer than the ask, or another request's. So
//   `titled_after` names the request that lent it.
//
// Today, whatever counts toward a published request always will count toward one. Earlier releases
// could join it to an undecided request instead, and the lines marked "Old data" are for that.
//
// Managers need none of this. They see each ask's title as it was saved, and a request under its
// public title, or else its oldest ask's.
import calls
import server/backend { Staff }
import server/private_rows
import ./access { CaseView, Viewer }
import ./cases
import ./records { Ask, Request, Title }
import ./state { Requests, State }

// ## An ask's title

// Returns the title that an ask's own company sees on it. `request` is the one that it's filed
// under. A copied or borrowed title follows the newest, which is its own request's if that has one.
pub fn of_ask(requests: Requests, request: Request, ask: Ask) -> Title {
  lender_id = ask.titled_after else return written_or_copied(request, ask)
  request.public_title()
    else requests.get(lender_id)?.public_title()
    else panic("a decision is never removed")
}

fn written_or_copied(request: Request, ask: Ask) -> Title {
  is_copied =
    request.decisions.any(it => it.notice?.title == ask.title and it.decided_at <= ask.asked_at)
  if is_copied and request.public_title() is some(newest) { newest } else { ask.title }
}

// Returns the title that an ask finds its request by, for customers and managers alike. It's the
// one that its own company is shown, so a title that was taken back finds nothing.
pub fn to_search(requests: Requests, request_id: Text, ask: Ask) -> Text {
  claim cases.counts_under(requests, request_id, ask, result)

  requests.read(request_id, request => Text(of_ask(requests, request, ask)))
    else panic("a request is never removed")
}

// ## A request's heading

// The title that someone sees a case under, and which of its requests that belongs to. A new voice
// is filed under that request, with that title.
pub data Heading { request_id: Text, title: Title, titled_after: Text? = none }

// Returns the public title, or else that of their company's oldest ask. If there's neither, they
// may not see the case, and this returns none.
pub fn heading_for(viewer: Viewer, requests: Requests, case: CaseView) -> Heading? {
  if case.request.public_title() is some(title) { return Heading { request_id: case.id, title } }
  first = try case.our_asks.first()
  ask = try viewer.own(first.row)

  // Old data: this ask's title may be copied or borrowed. Otherwise it's always a written one.
  title = of_ask(requests, try requests.get(first.request_id), ask)
  Heading { request_id: first.request_id, title, titled_after: ask.titled_after }
}

// ## A moved ask's title

// Returns the ask as its new company may see it. A colleague's title could say who the old company
// is, so unless its author wrote the title, it borrows a public one.
pub fn fit_to_move(manager: Staff, db: State, request_id: Text, lead_id: Text, ask: Ask) -> Ask {
  claim if succeeds {
    result == Ask { ..ask, title: result.title, titled_after: result.titled_after }
  }

  claim if succeeds {
    (result.titled_after is some(id) and db.requests.row(id)?.public_title() == result.title)
      or (result == ask and wrote_its_title(db, request_id, ask))
  }

  first = access.first_ask(manager, db, request_id)
  if first.author_id == ask.author_id and first.title == ask.title { return ask }
  for id in lenders(request_id, lead_id, ask) {
    title = db.requests.get(id)?.public_title() else continue
    return Ask { ..ask, title, titled_after: id }
  }

  fail calls.invalid(
    "Someone else wrote this ask's title, and the request has no public one to show in its place. Accept or postpone it first."
  )
}

// Returns the requests whose public title a moved ask may borrow. The best is its own, and then the
// one that heads its case.
fn lenders(request_id: Text, lead_id: Text, ask: Ask) -> List<Text> {
  // Old data: it may have borrowed before, and since been joined to an undecided request. Neither
  // of the first two then has a public title, so it goes back to the earlier lender.
  earlier = ask.titled_after else return [request_id, lead_id]
  [request_id, lead_id, earlier]
}

// ## What the claims mean

spec fn wrote_its_title(db: State, request_id: Text, ask: Ask) -> Bool {
  cases.first_ask(db, request_id) is some(stored)
    and stored.read(private_rows.read_as(stored.owner)) is some(first)
    and first.author_id == ask.author_id
    and first.title == ask.title
}
