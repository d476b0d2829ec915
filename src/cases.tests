// Plays generated histories against the real server, and compares its desk with a plain model's.
import server/scenarios { TestClient, wait }
import ../share/conditions { Condition }
import ./account { signed_in }
import ./asking { ask_for }
import ./companies { customer }
import ./deciding { accept_as, join_to, march, postpone_until }
import ./desk
import ./main { play }

// The company that made each of the requests.
const askers = [0, 0, 1, 1, 2]

type Position = Int where 0 <= it < 5
type Few = Int where 1 <= it <= 2

type Step =
  | join(Position, Position)
  | accept(Position)
  | wait_for_companies(Position, Few)
  | wait_for_days(Position, Few)
  | next_day

type Fate = undecided | accepted | duplicate_of(Int) | until_companies(Int) | until_day(Int)

data Model { fates: List<Fate>, day: Int = 1 }

fn Model.lead_of(self, request: Int) -> Int {
  if @fates[request] is :duplicate_of(other) { @lead_of(other) } else { request }
}

fn Model.company_count(self, lead: Int) -> Int {
  var has_asked = [false; 3]
  for request, company in askers {
    if @lead_of(request) == lead { has_asked[company] = true }
  }

  has_asked.count(it => it)
}

fn Model.is_due(self, request: Int) -> Bool {
  match @fates[request] {
    :until_companies(count) => @company_count(request) >= count
    :until_day(day) => @day >= day
    else => false
  }
}

fn take_step(step: Step, edit model: Model, mia: TestClient, ids: [Text]) {
  match step {
    :join(request, target) => {
      is_allowed = request != target
        and model.lead_of(target) == target
        and model.fates[request] != :duplicate_of(target)
      expect is_allowed != (join_to(mia, ids[request], ids[target]) fails _)
      if is_allowed { model.fates[request] = :duplicate_of(target) }
    }
    :accept(request) => {
      model.fates[request] = :accepted
      accept_as(mia, ids[request], "Export")
    }
    :wait_for_companies(request, more) => {
      model.fates[request] = :undecided
      count = model.company_count(request) + more
      model.fates[request] = :until_companies(count)
      postpone_until(mia, ids[request], Condition { companies: count })
    }
    :wait_for_days(request, days) => {
      model.fates[request] = :until_day(model.day + days)
      postpone_until(mia, ids[request], Condition { date: march(days).plus_days(model.day) })
    }
    :next_day => {
      model.day += 1
      wait(24h)
    }
  }
}

fn check_desk(model: Model, mia: TestClient, ids: [Text]) {
  leads = [0, 1, 2, 3, 4].filter(request => model.lead_of(request) == request)
  expect mia.send(Server.desk.list()).map(entry => (entry.id, entry.standing.company_count))
    == leads.map(lead => (ids[lead], model.company_count(lead)))
  expect mia.send(Server.desk.queue()).due.map(due => due.entry.id)
    == leads.filter(lead => model.is_due(lead)).map(lead => ids[lead])
}

test "the desk agrees with a plain model after every step" (steps: [Step; 16]) with scenarios {
  set_time_limit(5m)
  play(() => {
    (mia, people) =
      (signed_in("admin"), ["ann@acme", "bo@birch", "cy@cove"].map(name => customer(name)))
    ids = askers.map(company => ask_for(people[company], "Export"))
    var model = Model { fates: List.filled(askers.size, Fate.undecided) }
    for step in steps {
      take_step(step, edit model, mia, ids)
      check_desk(model, mia, ids)
    }
  })
}
