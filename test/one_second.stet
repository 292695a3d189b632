// Gives one user a million likes in one second, and then their copies, which has to stay quick.

import random
import saveup { Event, NotificationId, Planner, Policy, hour }
import ./support/time_limit { TimeLimit }

const size = 1_000_000

// What the likes differ in. A poor hash would put all of some shape in a few slots.
type Shape = shuffled | rising | falling | high_bits | posts_only | ids_as_posts

fn main() {
  for shape in Shape.all {
    likes = shape.likes()
    events = likes + likes.sorted_by(like => like.id)
    play("{shape.name} in one batch", likes, events, events.size)
    if shape is :shuffled | :rising { play("{shape.name} in small batches", likes, events, 7) }
  }
}

fn Shape.likes(self) -> List<Event> {
  var likes = List.filled_by(size, index => {
    number = u64(index + 1)
    (id, post): (NotificationId, u64) = match self {
      :shuffled | :rising => (number, 0)
      :falling => (size + 1 - number, 0)
      :high_bits => (number << 44, 0)
      :posts_only => (1, number)
      :ids_as_posts => (number, number)
    }

    Event { user: 0, at: hour, kind: :like, id, post }
  })

  var rng = random.new(1)
  if self is :shuffled { rng.shuffle(edit likes) }
  likes
}

// Each takes under a second. Searching the earlier likes for each one would take many minutes.
fn play(name: Str, likes: [Event], events: [Event], batch_size: Size) {
  limit = TimeLimit.start(name, 20s)
  var planner = Planner(), rest = events
  _ = planner.add_user(Policy { utc_offset: 0 })
  while rest.size > batch_size {
    _ = planner.advance(rest[..batch_size], hour)
    if rest.size - batch_size <= size < rest.size { planner = Planner.load(planner.save()) }
    rest = rest[batch_size..]
  }

  report = planner.advance(rest, 8 * hour)
  limit.check()

  ids = likes.map(like => like.id)
  if report.decisions.map(each => each.id) != ids { panic("the decisions are wrong for {name}") }
  [digest] = report.digests else panic("there should be one digest for {name}")
  if digest.at != 7 * hour or report.ids_in(digest) != ids {
    panic("the digest is wrong for {name}")
  }
}
