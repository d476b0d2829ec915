// Lemmas that two states which look alike give a customer the same view of each case.
part of secrecy

proof fn views_agree(db: State, other: State, user: User, viewer: Viewer, case: Case, twin: Case) {
  require look_alike(db, other, user), identical(access.find_viewer(db, user), some(viewer))
  require case.is_from(db),
    twin.is_from(other),
    twin.id == case.id,
    case.request.joined_to() is none
  claim if viewer.view_of(case) returns view and viewer.view_of(twin) returns other_view {
    identical(view, other_view)
  }

  sees_no_more(db, other, viewer, case, twin)
  sees_no_more(other, db, viewer, twin, case)
  same_members_sorted(asks_seen(viewer, case), asks_seen(viewer, twin), cases.is_older)
}

spec fn asks_seen(viewer: Viewer, case: Case) -> [FiledAsk] {
  case.asks.filter(ask => viewer.company_id == ask.row.owner).map(ask => viewer.without_origin(ask))
}

proof fn sees_no_more(db: State, other: State, viewer: Viewer, case: Case, twin: Case) {
  require case.is_from(db),
    twin.is_from(other),
    twin.id == case.id,
    identical(db.requests, other.requests)
  require if viewer.company_id is some(ours) { have_same_asks(db, other, ours) }
  claim asks_seen(viewer, case).strictly_sorted(cases.is_older)
  claim every seen in asks_seen(viewer, case) { asks_seen(viewer, twin).has(seen) }

  prove every filed in case.asks {
    if viewer.company_id is some(ours) and filed.row.owner == ours {
      own_ask(other, (filed.request_id, filed.id), ours) is not none
        and other.asks.row((filed.request_id, filed.id)) is some(row)
        and row.owner == ours
        and twin.asks.has(FiledAsk { ..filed, row })
        and viewer.without_origin(FiledAsk { ..filed, row }) == viewer.without_origin(filed)
    }
  }
}

proof fn all_views_agree(db: State, other: State, user: User) {
  require look_alike(db, other, user)
  claim if access.find_viewer(db, user) is some(viewer)
      and viewer.all_cases(db) returns views
      and viewer.all_cases(other) returns other_views {
    identical(views, other_views)
  }

  if access.find_viewer(db, user) is some(viewer)
      and cases.all(db) returns all
      and cases.all(other) returns twins {
    prove all.size == twins.size
    prove every at in 0..all.size {
      if viewer.view_of(all[at]) returns view and viewer.view_of(twins[at]) returns other_view {
        identical(view, other_view)
      }
    } by {
      views_agree(db, other, user, viewer, all[at], twins[at])
    }
  }
}

proof fn one_view_agrees(db: State, other: State, user: User, id: Text) {
  require look_alike(db, other, user)
  claim if access.find_viewer(db, user) is some(viewer)
      and viewer.case_containing(db, id) returns view
      and viewer.case_containing(other, id) returns other_view {
    identical(view, other_view)
  }

  if access.find_viewer(db, user) is some(viewer)
      and cases.containing(db, id) returns case
      and cases.containing(other, id) returns twin {
    views_agree(db, other, user, viewer, case, twin)
  }
}

proof fn descriptions_agree(db: State, other: State, user: User, id: Text) {
  require look_alike(db, other, user)
  claim if access.find_viewer(db, user) is some(viewer)
      and viewer.case_containing(db, id) returns view {
    every filed in view.our_asks {
      if requests.describe(db, viewer, filed) returns shown
          and requests.describe(other, viewer, filed) returns other_shown {
        identical(shown, other_shown)
      }
    }
  }
}

proof fn paces_agree(db: State, other: State, user: User, now: Moment) {
  require look_alike(db, other, user)
  claim if db.placements.row(user.id) is some(id) {
    other.asks_today(id, now) == db.asks_today(id, now)
  }

  if db.placements.row(user.id) is some(id) {
    ours = db.asks.rows_with(it => it.company_and_day, (id, time.date(now)))
    twins = other.asks.rows_with(it => it.company_and_day, (id, time.date(now)))
    prove every key: (Text, Text) {
      if ours.has(key) { time_asked(db, key, id) is not none }
    }

    prove every key: (Text, Text) {
      if twins.has(key) { time_asked(other, key, id) is not none }
    }

    prove every key: (Text, Text) { twins.has(key) == ours.has(key) }
    prove twins.size() == ours.size()
  }
}

proof fn trading_keeps_counts(db: State, other: State, one: Text, another: Text) {
  require identical(other.requests, db.requests)
  require every key: (Text, Text) {
    if db.asks.row(key) is some(row) {
      other.asks.row(key)?.owner == traded(row.owner, one, another)
    } else {
      other.asks.row(key) is none
    }
  }

  claim have_same_counts(db, other)

  prove every ask: FiledAsk {
    if other.asks.row((ask.request_id, ask.id)) is some(row) {
      cases.is_saved(other, FiledAsk { ..ask, row })
    }
  }

  prove every ask: FiledAsk {
    if db.asks.row((ask.request_id, ask.id)) is some(row) {
      cases.is_saved(db, FiledAsk { ..ask, row })
    }
  }

  prove every id: Text {
    every company: Text {
      cases.has_asked(other, company, id) == cases.has_asked(db, traded(company, one, another), id)
    }
  }

  prove every id: Text {
    every companies: List<Text> {
      if cases.are_companies_of(db, id, companies) {
        cases.are_companies_of(other, id, companies.map(company => traded(company, one, another)))
      }
    }
  }
}
