// Lemmas about chains of joins. Most are inductions on a chain's length.
part of joins

pub proof fn leads_to_itself(requests: Requests, id: Text) { claim leads_to(requests, id, id) }

proof fn found_chain(requests: Requests, id: Text, lead_id: Text, steps: Steps) {
  require leads_within(requests, id, lead_id, steps.count)
  claim leads_to(requests, id, lead_id)
}

proof fn duplicates_lead_there_too(requests: Requests, lead_id: Text) {
  claim every id: Text {
    if target_of(requests, id) is some(next) and leads_to(requests, next, lead_id) {
      leads_to(requests, id, lead_id)
    }
  }

  prove every id: Text {
    every steps: Steps {
      if target_of(requests, id) is some(next)
          and leads_within(requests, next, lead_id, steps.count) {
        leads_to(requests, id, lead_id)
      }
    }
  } by {
    found_chain(requests, id, lead_id, Steps { count: max(steps.count, 0) + 1 })
  }
}

// What's true of `lead_id`, and passes from each request to its duplicates, is true of every
// request that leads there.
proof fn passes_down(requests: Requests, lead_id: Text, holds: fn(Text) -> Bool) {
  require holds(lead_id)
  require every id: Text {
    if target_of(requests, id) is some(next) and holds(next) { holds(id) }
  }

  claim every id: Text {
    if leads_to(requests, id, lead_id) { holds(id) }
  }

  prove every id: Text {
    every steps: Steps {
      if leads_within(requests, id, lead_id, steps.count) { holds(id) }
    }
  } by {
    passes_down_within(requests, id, lead_id, steps.count, holds)
  }
}

proof fn passes_down_within(
  requests: Requests,
  start: Text,
  lead_id: Text,
  steps: Int,
  holds: fn(Text) -> Bool,
) {
  require holds(lead_id), leads_within(requests, start, lead_id, steps)
  require every id: Text {
    if target_of(requests, id) is some(next) and holds(next) { holds(id) }
  }

  claim holds(start)

  if start != lead_id and steps > 0 and target_of(requests, start) is some(next) {
    passes_down_within(requests, next, lead_id, steps - 1, holds)
  }
}

proof fn leads_one_further(requests: Requests, id: Text, middle_id: Text, lead_id: Text) {
  require leads_to(requests, id, middle_id), target_of(requests, middle_id) == lead_id
  claim leads_to(requests, id, lead_id)

  duplicates_lead_there_too(requests, lead_id)
  passes_down(requests, middle_id, other => leads_to(requests, other, lead_id))
}

pub proof fn leads_to_own_target(requests: Requests, id: Text) {
  claim leads_to(requests, id, id)
  claim if target_of(requests, id) is some(next) { leads_to(requests, id, next) }

  if target_of(requests, id) is some(next) { leads_one_further(requests, id, id, next) }
}

proof fn circle_has_no_lead(requests: Requests, circle: Set<Text>, id: Text) {
  require circle.has(id)
  require every member in circle {
    target_of(requests, member) is some(next) and circle.has(next)
  }

  claim not has_lead(requests, id)

  prove every lead_id: Text {
    if target_of(requests, lead_id) is none { not leads_to(requests, id, lead_id) }
  } by {
    passes_down(requests, lead_id, other => not circle.has(other))
  }
}

// A walk may start from an id that no request has.
proof fn no_more_than_exist(requests: Requests, ids: Set<Text>, start: Text) {
  require every id in ids { id == start or requests.row(id) is not none }
  claim ids.size <= requests.entries().size + 1

  pigeonhole(ids.keys(), id => id, requests.entries().map(entry => entry.0) + [start])
}

proof fn short_chain_has_lead(requests: Requests, id: Text) {
  about has_lead(requests, id)
  claim if target_of(requests, target_of(requests, id) else id) is none { has_lead(requests, id) }

  duplicates_lead_there_too(requests, target_of(requests, id) else id)
}

pub proof fn only_changed_rows_can_close_a_circle(before: Requests, after: Requests) {
  spec changed_rows_have_leads = every id: Text {
    target_of(after, id) == target_of(before, id) or has_lead(after, id)
  }

  claim if form_no_circle(before) and changed_rows_have_leads { form_no_circle(after) }

  if not changed_rows_have_leads { return }

  prove every lead_id: Text {
    if target_of(before, lead_id) is none {
      every id: Text {
        if leads_to(before, id, lead_id) { has_lead(after, id) }
      }
    }
  } by {
    passes_down(before, lead_id, other => has_lead(after, other))
  }
}

pub proof fn only_changed_rows_can_lose_a_published_lead(before: Requests, after: Requests) {
  spec changed_rows_keep_theirs = every id: Text {
    after.row(id) == before.row(id)
      or not has_published_lead(before, id)
      or is_published_lead(after, target_of(after, id) else id)
  }

  claim if changed_rows_keep_theirs { keep_published_leads(before, after) }

  if not changed_rows_keep_theirs { return }

  prove every id: Text {
    if is_published_lead(after, target_of(after, id) else id) { has_published_lead(after, id) }
  } by {
    leads_to_own_target(after, id)
  }

  prove every lead_id: Text {
    every id: Text {
      if target_of(after, id) is some(next) and leads_to(after, next, lead_id) {
        leads_to(after, id, lead_id)
      }
    }
  } by {
    duplicates_lead_there_too(after, lead_id)
  }

  prove every lead_id: Text {
    if is_published_lead(before, lead_id) {
      every id: Text {
        if leads_to(before, id, lead_id) { has_published_lead(after, id) }
      }
    }
  } by {
    duplicates_lead_there_too(before, lead_id)
    passes_down(
      before,
      lead_id,
      id => leads_to(before, id, lead_id) and has_published_lead(after, id),
    )
  }
}

// A request keeps its duplicates as long as no other request's join is undone.
pub proof fn family_stays(before: Requests, after: Requests, lead_id: Text) {
  require every id: Text {
    if id != lead_id and target_of(before, id) is some(next) { target_of(after, id) == next }
  }

  claim every id: Text {
    if leads_to(before, id, lead_id) { leads_to(after, id, lead_id) }
  }

  duplicates_lead_there_too(after, lead_id)
  passes_down(before, lead_id, id => leads_to(after, id, lead_id))
}
