import ../saveup { Event, Planner }

// One user, who has two likes waiting at time 100. The second takes the short form.
fn header_and_users() -> (Header, List<u8>) {
  var planner = Planner()
  user = planner.add_user(Policy { utc_offset: 0 })
  _ = planner.advance([50, 60].map(at => Event { user, at: u32(at), kind: :like, id: 7 }), 100)
  split(planner.save())
}

fn split(whole: [u8]) -> (Header, List<u8>) {
  saved = seal.open(whole) else panic("there's no seal")
  var start = 0
  header = bytes.try_decode_at<Header>(saved, edit start) else panic("there's no header")
  (header, copy saved[start..])
}

fn sealed(contents: [u8]) -> List<u8> {
  var saved = concat([[0; seal.head_size], contents, [0; seal.tail_size]])
  seal.close(edit saved)
  saved
}

test "a state that no batches could lead to is refused, even with a whole seal" {
  var (header, users) = header_and_users()
  expect load(sealed(bytes.encode(header) + users)) succeeds

  policy = header.policies[0]
  match each(0..13) {
    0 => users.store_le32(0, 101 + Limits(policy).capacity)
    1 => users.store_le32(4, 101)
    2 => users.store_le16(8, has_queue + limits.max_count + 1)
    3 => users.store_le16(8, 0)
    4 => users[10] = 1
    5 => users.store_le32(11, 101)
    6 => users.store_le32(11, 91)
    7 => users[15] += 16
    8 => users.push(0)
    9 => header.part_sizes.push(0)
    10 => header.user_count = 2
    11 => header.policies.push(policy)
    else => header.user_count = 1 << 50
  }

  expect load(sealed(bytes.encode(header) + users)) fails InvalidState {}
}

test "each user keeps their own policy, however many there are" {
  count = each(0, 256, 257)
  var planner = Planner()
  for lifetime in 0..u32(count) { _ = planner.add_user(Policy { utc_offset: 0, lifetime }) }
  loaded = Planner.load(planner.save())
  expect loaded.user_count() == count
  for user in 0..u32(count) { expect loaded.policy(user).lifetime == user }
}

// The mutes of the first shard, in which this user has muted post 10.
fn muting(user: UserId) -> Mutes {
  var planner = Planner()
  for _ in 0..=user { _ = planner.add_user(Policy { utc_offset: 0 }) }
  _ = planner.advance([Event { user, at: 0, kind: :mute, id: 0, post: 10 }], 0)
  split(planner.save()).0.mutes[0]
}

test "mutes that contradict the rest of a state are refused" {
  var planner = Planner()
  user = planner.add_user(Policy { utc_offset: 0 })
  _ = planner.advance([Event { user, at: 50, kind: :like, id: 7, post: 10 }], 100)
  var (header, users) = split(planner.save())
  expect load(sealed(bytes.encode(header) + users)) succeeds

  match each(0..4) {
    0 => header.mutes[0] = muting(user)
    1 => header.mutes[0] = muting(shard_count)
    2 => header.mutes.push(Mutes())
    else => header.mutes.clear()
  }

  expect load(sealed(bytes.encode(header) + users)) fails InvalidState {}
}

test "arrivals that contradict the rest of a state are refused" {
  var (header, users) = header_and_users()
  arrival = Arrival { seat: 0, id: 7, post: 0, is_reply: false }
  header.arrivals = [[arrival], [], [], []]
  expect load(sealed(bytes.encode(header) + users)) succeeds

  header.arrivals = match each(0..4) {
    0 => [[Arrival { ..arrival, seat: 1 }], [], [], []]
    1 => [[], [arrival], [], []]
    2 => [[arrival], [], [], [], []]
    else => []
  }

  expect load(sealed(bytes.encode(header) + users)) fails InvalidState {}
}
