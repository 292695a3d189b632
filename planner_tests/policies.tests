// The cases for a change of policy. Users begin with the default one, and keep UTC.

import saveup { Planner, Policy, hour }
import ./cases { digests, planner_for, reply }

const earlier_night = Policy { utc_offset: 0, quiet_from: 2 * hour }
const never_quiet = Policy { utc_offset: 0, quiet_from: 0, quiet_until: 0 }

fn planner_with_a_waiting_reply() -> Planner {
  var planner = planner_for(1)
  _ = planner.advance([reply(1, hour)], hour)
  planner
}

test "after a batch up to the present, a new policy applies from the present" {
  (policy, due) = each((earlier_night, u32(7 * hour)), (never_quiet, u32(3 * hour)))
  var planner = planner_with_a_waiting_reply()
  report = planner.advance([], 3 * hour)
  expect report.decisions.is_empty() and report.digests.is_empty()

  planner.set_policy(0, policy)
  expect planner.next_due() == due
  expect digests(planner.advance([], 8 * hour)) == [(due, [1])]
}

test "without that batch, it applies from the end of the last one" {
  var planner = planner_with_a_waiting_reply()
  planner.set_policy(0, earlier_night)
  expect planner.next_due() == hour
  expect digests(planner.advance([], 3 * hour)) == [(hour, [1])]
}
