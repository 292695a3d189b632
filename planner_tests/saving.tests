import codec
import random { Rng }
import saveup { Event, InvalidState, Planner, Policy, PostSummary, day, hour, last_time }
import ./worlds { any_world }

test "a restart between batches changes no decision and no timer" (seed: u64) {
  var rng = random.new(seed)
  world = any_world(edit rng).with_copies(edit rng)
  var kept = world.planner(), restarted = world.planner()
  for cut in world.any_cuts(edit rng) {
    expect restarted.advance(cut.events, cut.until) == kept.advance(cut.events, cut.until)
    if rng.chance(0.05) {
      resume_time = world.any_resume_time(cut.until, edit rng)
      kept.set_resume_time(resume_time)
      restarted.set_resume_time(resume_time)
    }

    if rng.chance(0.3) { restarted = Planner.load(restarted.save()) }
    expect restarted.now == kept.now and restarted.next_due() == kept.next_due()
  }
}

test "a restart keeps the back-off, however many buzzes were ignored" {
  patience = each(u8(1), 63, 64, 100, 128, 255)
  var planner = Planner()
  user = planner.add_user(Policy {
    utc_offset: 12 * hour,
    allowance: 255,
    refill_every: 1,
    patience,
    first_pause: 1,
    longest_pause: 366 * day,
  })

  // Each reply after the user's patience has run out doubles the pause.
  ignored = Int(patience) + each(0, 1, 25)
  replies = List.filled_by(ignored, at => Event { user, at: u32(at), kind: :reply, id: 0 })
  now = u32(ignored - 1)
  _ = planner.advance(replies, now)

  var restarted = Planner.load(planner.save())
  like = Event { user, at: now, kind: :like, id: 1 }
  report = restarted.advance([like], now)
  expect report.decisions.map(each => each.reason) == [:backing_off]
  expect report == planner.advance([like], now) and restarted.next_due() == planner.next_due()
}

fn saved_at_night() -> List<u8> {
  var planner = Planner()
  asleep = planner.add_user(Policy { utc_offset: 0 })
  awake = planner.add_user(Policy { utc_offset: 12 * hour })
  events = [(asleep, 1), (awake, 1), (asleep, 2)].map(((user, id)) => Event {
    user,
    at: day,
    kind: :like,
    id: u64(id),
  })

  _ = planner.advance(events, day + hour)
  planner.save()
}

// Like 41 arrived at 01:00, and is waiting for 07:00.
fn saved_with_one_like() -> List<u8> {
  var planner = Planner()
  user = planner.add_user(Policy { utc_offset: 0 })
  _ = planner.advance([Event { user, at: hour, kind: :like, id: 41 }], 2 * hour)
  planner.save()
}

fn expect_the_morning_digest(saved: [u8]) {
  var planner = Planner.load(saved)
  report = planner.advance([], 8 * hour)
  expect report.digests.map(digest => (digest.at, copy report.ids_in(digest))) == [(7 * hour, [41])]
}

test "a waiting like only loads from the very bytes that were saved" {
  saved = saved_with_one_like()
  expect_the_morning_digest(saved)
  expect Planner.load(saved + [0]) fails InvalidState {}
  for at in 0..saved.size {
    expect Planner.load(saved[..at]) fails InvalidState {}
    for flipped in 1..256 {
      var damaged = copy saved
      damaged[at] ^= u8(flipped)
      expect Planner.load(damaged) fails InvalidState {}
    }
  }
}

type Damage = overwrite | zero | insert | remove | keep_only | swap | tear

// Damages a stretch of `saved`, which may be at either end. A torn write leaves some of `older`.
fn damaged_copy(saved: [u8], older: [u8], damage: Damage, edit rng: Rng) -> List<u8> {
  from = if rng.chance(0.2) { 0 } else { rng.below(saved.size) }
  to = if rng.chance(0.2) { saved.size } else { min(from + rng.between(1, 40), saved.size) }
  (before, stretch, after) = (saved[..from], saved[from..to], saved[to..])
  noise = List.filled_by(stretch.size, _ => u8(rng.below(256)))
  match damage {
    :overwrite => concat([before, noise, after])
    :zero => concat([before, List.filled(stretch.size, u8(0)), after])
    :insert => concat([before, noise, stretch, after])
    :remove => concat([before, after])
    :keep_only => copy stretch
    :swap => concat([before, after, stretch])
    :tear => concat([before, older[min(from, older.size)..]])
  }
}

test "a state with wider damage is refused" (seed: u64) {
  var rng = random.new(seed)
  world = any_world(edit rng)
  var planner = world.planner()
  older = planner.save()
  at = u32(world.start + rng.below(100) * world.tick)
  _ = planner.advance(world.events.filter(event => event.at <= at), at)
  saved = planner.save()
  for damage in Damage.all {
    for _ in 0..20 {
      damaged = damaged_copy(saved, older, damage, edit rng)
      if damaged != saved and damaged != older {
        expect Planner.load(damaged) fails InvalidState {}
      }
    }
  }
}

test "a state that's cut short is refused" {
  saved = saved_at_night()
  for size in 0..saved.size { expect Planner.load(saved[..size]) fails InvalidState {} }
}

test "a state with a flipped bit is refused" {
  saved = saved_at_night()
  for bit in 0..saved.size * 8 {
    var damaged = copy saved
    damaged[bit / 8] ^= u8(1) << (bit % 8)
    expect Planner.load(damaged) fails InvalidState {}
  }
}

test "an earlier format's state with a flipped bit is refused, or runs without a panic" {
  saved = from_hex(each(first_format, second_format))
  for bit in 0..saved.size * 8 {
    var damaged = copy saved
    damaged[bit / 8] ^= u8(1) << (bit % 8)
    var planner = Planner.load(damaged) catch _ { continue }
    planner.set_policy(1, Policy { utc_offset: 0 })
    expect planner.advance([], last_time) succeeds
  }
}

test "a user with nothing waiting is saved in 14 bytes" {
  now = 20_000 * day + 12 * hour
  var planner = Planner()
  events = List.filled_by(1000, index => {
    user = planner.add_user(Policy { utc_offset: i32(index % 8 * hour) })
    Event { user, at: u32(now), kind: :like, id: user }
  })

  _ = planner.advance(events, u32(now + 1))
  expect planner.save().size <= 14 * 1000
}

test "a waiting notification is saved in 4 bytes, or in 20 if it has a post" {
  (post, size) = each((u64(0), 4), (u64(7), 20))
  var planner = Planner()
  user = planner.add_user(Policy { utc_offset: 0 })
  _ = planner.advance(
    List.filled_by(1000, id => Event { user, at: hour, kind: :like, id: u64(id), post }),
    hour + 1,
  )
  expect size * 1000 < planner.save().size < size * 1000 + 200
}

test "what arrived in the last second is saved once, in up to 25 bytes, until time moves on" {
  var planner = Planner()
  user = planner.add_user(Policy { utc_offset: 0, lifetime: 0 })
  bare_size = planner.save().size
  large = u64.max_value()
  events = List.filled_by(1000, index => Event {
    user,
    at: 0,
    kind: :like,
    id: large - u64(index),
    post: large,
  })

  for _ in 0..3 { _ = planner.advance(events + events, 0) }
  expect planner.save().size <= bare_size + 25 * 1000

  _ = planner.advance([], 1)
  expect planner.save().size == bare_size
}

fn from_hex(lines: [Text]) -> List<u8> { codec.from_hex(lines.join("")) else panic("bad hex") }

// What the first version saved for three users, ten seconds after midnight on day 20,000.
const first_format: List<Text> = [
  "836f9b46b2c5bca305e232409d10d236e172e800000000a204db20ad42d85dbaa6001b0030ff6601c0fe4901",
  "1b0930ff661f0000000000000010c0fe491b0837ff661b0030ff660101a104db20ad42d85dbaa6001b0530ff",
  "6603c050c400000000601b0a30ff66a20af7059107481e7122cf592d7ae388fd914cb2fcf919080719706202",
  "001a60350106031940381984031a8051011908071970620019c0a81a60350101031940381984031a805101",
]

test "a state that the first version saved still loads" {
  night = u32(20_000 * day)
  var planner = Planner.load(from_hex(first_format))
  expect planner.now == night + 10 and planner.user_count() == 3
  expect planner.policy(1) == Policy { utc_offset: 12 * hour, allowance: 1, reserved: 0 }
  expect planner.policy(2) == Policy { utc_offset: 0 }
  expect planner.next_due() == night + 1800

  report = planner.advance([], night + day)
  expect report.decisions
      .sorted_by(each => each.user)
      .map(each => (each.user, each.id, each.at - night, each.status, each.reason))
    == [
      (0, 1, 7 * hour, :digested, :quiet_hours),
      (0, 1 << 60, 7 * hour, :digested, :quiet_hours),
      (1, 3, 1800, :digested, :no_allowance),
    ]
}

// The same users in the second format, with one more like, which takes the short form.
const second_format: List<Text> = [
  "84bc3e9ca346b2c5bc03442f1f0b001b0a30ff66a20af7059107481e7122cf592d7ae388fd914cb2fcf91908",
  "0719706202001a60350106031940381984031a8051011908071970620019c0a81a6035010103194038198403",
  "1a80510100000000000000000080000030ff6601000000010000000000000099000000000000000000001010",
  "400100ffffffff0837ff660030ff660180010530ff66030000000300000000000000ffffffff000000000000",
  "0000000000",
]

test "a state that was saved with packed queues still loads" {
  night = u32(20_000 * day)
  var planner = Planner.load(from_hex(second_format))
  expect planner.now == night + 10 and planner.user_count() == 3
  expect planner.policy(1) == Policy { utc_offset: 12 * hour, allowance: 1, reserved: 0 }

  report = planner.advance([], night + day)
  expect report.decisions
      .sorted_by(each => each.user)
      .map(each => (each.user, each.id, each.at - night, each.reason))
    == [
      (0, 1, 7 * hour, :quiet_hours),
      (0, 1 << 60, 7 * hour, :quiet_hours),
      (0, (1 << 60) + 5, 7 * hour, :quiet_hours),
      (1, 3, 1800, :no_allowance),
    ]
}

test "a waiting like that was saved with no checksum still gets its digest, and has no outage" {
  saved = from_hex([
    "84bc3e9ca346b2c5bc01441f00000019201ca10af7059107481e7122cf592d7ae388fd914cb2fcf919080719",
    "706202001a60350106031940381984031a8051010000000000000000008000100e0000010000002900000000",
    "000000ffffffff",
  ])

  expect_the_morning_digest(saved)
  expect Planner.load(saved).save() == saved_with_one_like()
}

test "the same like, saved in the third format with an outage until 09:00, still loads" {
  var planner = Planner.load(from_hex([
    "73767033780000000000000085bc3ecd9d9ca346b2c5bc0119907e441f00000019201ca10af7059107481e71",
    "22cf592d7ae388fd914cb2fcf919080719706202001a60350106031940381984031a80510100000000000000",
    "00008000100e0000010000002900000000000000ffffffff464e32ad679a2bcd",
  ]))

  expect planner.advance([], day).decisions.map(each => (each.id, each.status, each.at))
    == [(41, :digested, 9 * hour)]
}

test "what the third format saved has no posts and no mutes, and a refused batch mutes nothing" {
  // Like 41 arrived at 01:00 and reply 42 at 01:01, in a batch that ended at 02:00.
  var planner = Planner.load(from_hex([
    "737670337a0000000000000085bc3ecd9d9ca346b2c5bc0100442300000019201ca10af7059107481e7122cf",
    "592d7ae388fd914cb2fcf919080719706202001a60350106031940381984031a805101000000000000000000",
    "8000100e0000010000002900000000000000c8430000ffffffffea4d3f35f5ba06ec",
  ]))

  mute = Event { user: 0, at: 4 * hour, kind: :mute, id: 0, post: 10 }
  like = Event { user: 0, at: 3 * hour, kind: :like, id: 43 }
  expect planner.advance([mute, like], 8 * hour) fails :out_of_order(1)
  expect planner.muted_posts(0) == []

  report = planner.advance([], 8 * hour)
  expect report.digests.map(digest => (digest.at, copy report.ids_in(digest)))
    == [(7 * hour, [41, 42])]
  expect report.posts_in(report.digests[0])
    == [PostSummary { post: 0, like_count: 1, reply_count: 1, ids: [41, 42] }]
}

test "what's waiting in the fourth format stays, and its copies are ignored" {
  // For user 5, like 41 arrived at 01:00, and like 42 (twice) and reply 43 at 02:00, when the batch
  // ended. They're all on post 10. User 0 has muted post 20.
  var planner = Planner.load(from_hex([
    "73767033fe0000000000000086bc3e0999cd9d9ca346b2c5bc06a401e242620061146060600044166e0b0b19",
    "201ca10af7059107481e7122cf592d7ae388fd914cb2fcf919080719706202001a6035010603194038198403",
    "1a80510100000000000000000000000000000000000000000000000000000000000000000000000000000000",
    "00008000100e00000100008029000000000000000a0000000000000001e100802a000000000000000a000000",
    "00000000010000802a000000000000000a00000000000000090000802b000000000000000a00000000000000",
    "ffffffff000000000000000000000000000000000000000000003b17458f4df6d4a5",
  ]))

  restarts = each(false, true)
  if restarts { planner = Planner.load(planner.save()) }
  expect planner.muted_posts(0) == [20]

  like = Event { user: 5, at: 2 * hour, kind: :like, id: 42, post: 10 }
  copies = [like, Event { ..like, kind: :reply, id: 43 }]
  others = [Event { ..like, id: 41 }, Event { ..like, id: 43 }]
  report = planner.advance(copies[..] + others, 8 * hour)
  expect report.digests.map(digest => copy report.ids_in(digest)) == [[41, 42, 42, 43, 41, 43]]
}
