import ./policy { Policy, day, hour }

test "a lane gives back what it was given" (limits: Limits, meter: Meter) {
  var lanes = Lanes<4>.new()
  lanes.set_limits(2, limits)
  lanes.set_meter(2, meter)
  expect lanes.limits(2) == limits and lanes.meter(2) == meter
  expect lanes.meter(1) == Meter {} and lanes.meter(3) == Meter {}
}

test "each lane follows its own user's night" {
  var lanes = Lanes<4>.new(), rows = List.filled(2, Row<4>.ticks(day))
  lanes.set_limits(0, Limits(Policy { utc_offset: 12 * hour }))
  lanes.set_limits(1, Limits(Policy { utc_offset: 0 }))
  lanes.set_limits(2, Limits(Policy { utc_offset: 0 }))
  lanes.set_limits(3, Limits(Policy { utc_offset: 0, lifetime: hour }))

  // Everyone gets a like at 01:00 UTC, and the third user opens the app an hour later.
  rows[0].kind = [codes.like; 4]
  rows[0].at = [hour; 4]
  rows[1].kind[2] = codes.visit
  rows[1].at[2] = 2 * hour
  lanes.run(edit rows, 0, day)

  expect rows[0].status == [codes.sent, codes.digested, codes.expired, codes.expired]
  expect rows[0].reason
    == [codes.within_allowance, codes.quiet_hours, codes.seen_in_app, codes.too_old]
  expect rows[0].at == [hour, 7 * hour, 2 * hour, 2 * hour]
  expect lanes.ending(0) == Ending { status: codes.waiting, at: day }
  expect lanes.ending(1) == Ending { status: codes.digested, at: 7 * hour }
  expect lanes.ending_lanes == 0b0110 and rows[0].waiting_lanes == 0
}
