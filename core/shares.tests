import ./codes { Kind }
import ./intake { Event }
import ./limits { not_ever }
import ./seating { user_at }

fn sort(batch: Batch, shard: ShardNumber, wake_times: [u32]) -> (List<Entry>, List<Share>) {
  var sorter = Sorter(), entries = List<Entry>()
  sorter.sort(batch, shard, wake_times, edit entries)
  (entries, sorter.shares)
}

test "each user's events stay in their order" (picks: List<(u8, Kind)>) {
  events = List.filled_by(picks.size, index => {
    user = user_at(3, picks[index].0 % 4)
    Event { user, at: 5, kind: picks[index].1, id: u64(index), post: u64(index) }
  })

  (entries, shares) = sort(Batch(events, 40, 5, 5), 3, [not_ever; 5])
  for seat in 0..u32(5) {
    own = events.filter(event => event.user == user_at(3, seat))
    found = shares.filter(each => each.seat == seat)
    share = found.first() else Share { seat }
    expect share.count == own.size and found.size == Int(own.size > 0)
    expect entries[share.first..share.end()] == own.map(event => Entry(event))
  }
}

test "the busiest users are first, and those who only have something due are last" {
  events = [1, 2, 2, 70, 2, 70].map(seat => {
    Event { user: user_at(0, u32(seat)), at: 5, kind: :like, id: 0 }
  })

  var wake_times = List<u32>.filled(72, 6)
  for seat in [2, 63, 64] { wake_times[seat] = 5 }
  (_, shares) = sort(Batch(events, 72 * 4, 5, 5), 0, wake_times)
  expect shares.map(share => (share.seat, share.count))
    == [(2, 3), (70, 2), (1, 1), (63, 0), (64, 0)]
}
