// The rules that `State.rules` applies to every change. Each part lists its own, and then defines
// them in the same order. This file has only what several parts use.
//
// A rule looks only at the rows that changed, where a row is none before it's added and after it's
// removed. Each is checked as the change is made. One that has a `proved require` is also proved
// for every change that the server can make.
part rules/people, rules/asks, rules/moves, rules/decisions, rules/joins, rules/news

import time
import server/private_rows { Private }
import server/saved_state { Tx }
import ./records { Ask, Decision, Move, News, Request }
import ./roles { Role }
import ./state { State }
import ./cases
import ./joins

fn is_by_manager(tx: Tx) -> Bool { tx.role >= Role.manager.rank() }

// This doesn't call `Request.is_published`, so that a slip there can't get past the rules.
fn is_published(request: Request) -> Bool {
  request.decisions.any(it => it.outcome is :accepted | :postponed(_))
}

// main.stet's claim keeps anything but `State.rules` from reaching this.
fn opened<T: Copy + Owned>(stored: Private<T>) -> T {
  stored.read(private_rows.read_as(stored.owner)) else panic("that's the row's own reader")
}

fn all_new_decisions(before: State, after: State, rule: fn(Decision) -> Bool) -> Bool {
  after.requests.all_changes(before.requests, (_, _, request) => {
    decision = request?.decisions.last() else return true
    rule(decision)
  })
}
