// Lemmas about the count of companies.
part of cases

// A company counts once, however many of its people ask and however many duplicates are joined.
pub proof fn each_company_counts_once(db: State, case: Case) {
  about case.is_from(db)
  claim if case.is_from(db) and case.company_ids() returns ids {
    is_company_count(db, case.id, ids.size)
  }

  prove if case.is_from(db) and case.company_ids() returns ids {
    are_companies_of(db, case.id, ids)
  }
}

pub proof fn only_one_count_is_right(db: State, lead_id: Text, count: Int, other_count: Int) {
  about is_company_count(db, lead_id, count), is_company_count(db, lead_id, other_count)
  claim if is_company_count(db, lead_id, count) and is_company_count(db, lead_id, other_count) {
    count == other_count
  }

  prove every ids: List<Text> {
    every others: List<Text> {
      if are_companies_of(db, lead_id, ids) and are_companies_of(db, lead_id, others) {
        ids.size <= others.size
      }
    }
  } by {
    pigeonhole(ids, id => id, others)
  }
}

// Deciding a request doesn't change its own count, even if that joins or separates it.
pub proof fn own_decision_keeps_count(before: State, after: State, id: Text, count: Int) {
  require identical(after.asks, before.asks), after.requests.differs_only_at(before.requests, id)
  require is_company_count(before, id, count)
  claim is_company_count(after, id, count)

  joins.family_stays(before.requests, after.requests, id)
  joins.family_stays(after.requests, before.requests, id)
  prove every company_id: Text {
    has_asked(after, company_id, id) == has_asked(before, company_id, id)
  }
}

pub proof fn only_a_decision_loses_a_company(before: State, after: State) {
  spec keeps_asks = every key: (Text, Text) {
    if before.asks.row(key) is some(row) { after.asks.row(key)?.owner == row.owner }
  }

  claim if have_same_decisions(before, after) and keeps_asks { loses_no_company(before, after) }

  if not (have_same_decisions(before, after) and keeps_asks) { return }
  prove every lead_id: Text {
    every id: Text {
      if joins.leads_to(before.requests, id, lead_id) {
        joins.leads_to(after.requests, id, lead_id)
      }
    }
  } by {
    joins.family_stays(before.requests, after.requests, lead_id)
  }

  prove every ask: FiledAsk {
    if after.asks.row((ask.request_id, ask.id)) is some(row) {
      is_saved(after, FiledAsk { ..ask, row })
    }
  }
}
