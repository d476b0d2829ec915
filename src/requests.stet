// Requests as customers see them. A Viewer opens only its own company's rows, so all that these
// queries can say of the other companies is how many there are.
import server/backend { Now, User }
import ./access { Viewer }
import ./cases { Case }
import ./standing { Standing }
import ./state { State }

pub data Summary { key id: Text, title: Text, standing: Standing, is_ours: Bool }

// What the viewer or one of their colleagues wrote.
pub data OurAsk { key id: Text, author: Text, reason: Text, asked_at: Moment }

pub data Details { summary: Summary, our_asks: List<OurAsk> }

// Lists what the user's company has asked for, newest first.
export query ours(user: User, db: State, now: Now) -> List<Summary> {
  viewer = access.viewer(db, user)
  visible = cases.all(db).filter_map(case => summarize(viewer, case, now))
  visible.filter(summary => summary.is_ours).reversed()
}

// A request that has been joined to another is shown as that one.
export query details(user: User, db: State, now: Now, id: Text) -> Details {
  (viewer, case) = (access.viewer(db, user), cases.containing(db, id))
  summary = summarize(viewer, case, now) else fail cases.no_such_request()
  Details { summary, our_asks: our_asks(db, viewer, case) }
}

fn summarize(viewer: Viewer, case: Case, now: Moment) -> Summary? {
  Summary {
    id: case.id,
    title: try viewer.title_of(case),
    standing: case.standing(now),
    is_ours: case.asks.any(ask => viewer.own(ask.row) is not none),
  }
}

fn our_asks(db: State, viewer: Viewer, case: Case) -> List<OurAsk> {
  case.asks.filter_map(filed => {
    ask = try viewer.own(filed.row)
    some(OurAsk {
      id: filed.id,
      author: db.name_of(ask.author_id),
      reason: ask.reason,
      asked_at: ask.asked_at,
    })
  })
}
