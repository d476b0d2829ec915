// Following the joins between requests.
part proofs/joins

import ./state { Requests }

// ## What the claims mean

pub spec fn target_of(requests: Requests, id: Text) -> Text? { requests.row(id)?.joined_to() }

spec data Steps { count: Int }

spec fn leads_within(requests: Requests, id: Text, lead_id: Text, steps: Int) -> Bool {
  if id == lead_id { return true }
  steps > 0
    and target_of(requests, id) is some(target_id)
    and leads_within(requests, target_id, lead_id, steps - 1)
}

// Whether a request is `lead_id`, or is joined to it through any number of others.
pub spec fn leads_to(requests: Requests, id: Text, lead_id: Text) -> Bool {
  any steps: Steps { leads_within(requests, id, lead_id, steps.count) }
}

// Whether its joins end at a request that stands by itself.
pub spec fn has_lead(requests: Requests, id: Text) -> Bool {
  any lead_id: Text {
    leads_to(requests, id, lead_id) and target_of(requests, lead_id) is none
  }
}

pub spec fn form_no_circle(requests: Requests) -> Bool {
  every id: Text { has_lead(requests, id) }
}

// Whether its joins end at a request that's published.
pub spec fn has_published_lead(requests: Requests, id: Text) -> Bool {
  any lead_id: Text {
    leads_to(requests, id, lead_id) and is_published_lead(requests, lead_id)
  }
}

spec fn is_published_lead(requests: Requests, id: Text) -> Bool {
  requests.row(id)?.decisions.last()?.outcome is some(:accepted | :postponed(_))
}

pub spec fn keep_published_leads(before: Requests, after: Requests) -> Bool {
  every id: Text {
    if has_published_lead(before, id) { has_published_lead(after, id) }
  }
}

// ## The walks

// Follows a request's joins to the one that stands by itself. Returns none if they go round in a
// circle.
pub fn lead_of(requests: Requests, id: Text) -> Text? {
  claim terminates
  claim (result is none) == not has_lead(requests, id)
  claim if result is some(lead_id) {
    leads_to(requests, id, lead_id) and target_of(requests, lead_id) is none
  }

  var current = id, passed = Set<Text>()
  proof leads_to_itself(requests, id)
  while requests.get(current)?.joined_to() is some(target_id) {
    decreases requests.entries().size + 1 - passed.size
    invariant leads_to(requests, id, current) and (current == id or passed.has(id))
    invariant every earlier in passed {
      target_of(requests, earlier) is some(next) and (passed.has(next) or next == current)
    }

    if passed.has(current) {
      proof circle_has_no_lead(requests, passed, id)
      return none
    }

    passed.add(current)
    proof no_more_than_exist(requests, passed, id)
    proof leads_one_further(requests, id, current, target_id)
    current = target_id
  }

  current
}

// Returns a request, and each one that it counts toward through its joins.
pub fn chain_from(requests: Requests, id: Text) -> List<Text> {
  claim terminates
  claim result.all_distinct(other => other)
  claim every other: Text { result.has(other) == leads_to(requests, id, other) }

  var current = id, chain = Set<Text>()
  proof leads_to_itself(requests, id)
  while not chain.has(current) {
    decreases requests.entries().size + 2 - chain.size
    invariant leads_to(requests, id, current) and (current == id or chain.has(id))
    invariant every earlier in chain {
      leads_to(requests, id, earlier)
        and target_of(requests, earlier) is some(next)
        and (chain.has(next) or next == current)
    }

    proof no_more_than_exist(requests, chain, id)
    chain.add(current)
    target_id = requests.get(current)?.joined_to() else break
    proof leads_one_further(requests, id, current, target_id)
    current = target_id
  }

  prove every other: Text { chain.has(other) or not leads_to(requests, id, other) } by {
    if not chain.has(other) {
      passes_down(requests, other, member => not chain.has(member))
    }
  }

  chain.into_list()
}

pub fn all_have_leads(requests: Requests) -> Bool {
  claim result == form_no_circle(requests)

  ids = requests.all().keys()
  for id in ids {
    if lead_of(requests, id) is none { return false }
  }

  true
}

pub fn duplicates_of(requests: Requests, id: Text) -> List<Text> {
  claim every other: Text { result.has(other) == (target_of(requests, other) == id) }

  requests.all_with_key(it => it.joined_to, id).keys()
}

// Returns a request, its duplicates, and theirs in turn.
pub fn family_of(requests: Requests, lead_id: Text) -> List<Text> {
  claim terminates
  claim result.all_distinct(id => id)
  claim every id: Text { result.has(id) == leads_to(requests, id, lead_id) }

  var family = Set<Text>(), done = 0
  family.add(lead_id)
  proof leads_to_itself(requests, lead_id)
  proof duplicates_lead_there_too(requests, lead_id)
  while done < family.size {
    decreases requests.entries().size + 1 - done
    invariant 0 <= done <= family.size and family.has(lead_id)
    invariant every id in family { leads_to(requests, id, lead_id) }
    invariant every id in family { id == lead_id or requests.row(id) is not none }
    invariant every at in 0..done {
      every id: Text {
        if target_of(requests, id) == family.key_at(at) { family.has(id) }
      }
    }

    proof no_more_than_exist(requests, family, lead_id)
    family.extend(duplicates_of(requests, family.key_at(done)))
    done += 1
  }

  proof passes_down(requests, lead_id, id => family.has(id))
  family.into_list()
}
