// A list of notifications, for a shard's part of a report. It has a list for each of their fields,
// so that a digest's ids are next to each other, and posts take no room until there is one.

import ./intake { Notification, NotificationId, PostId, no_post }

pub type Roster {
  pub readonly ids: List<NotificationId> = [],
  replies: List<Bool> = [],

  // Any notification that's past the end of this has no post.
  posts: List<PostId> = [],
} where replies.size == ids.size and posts.size <= ids.size

pub fn Roster.new() -> Roster { Roster {} }

pub spec fn Roster.items(self) -> [Notification] {
  opaque

  claim result.size == @ids.size
  claim every at, item in result { item == @get(at) and item.id == @ids[at] }

  range_list(0, @ids.size).map(at => {
    Notification { id: @ids.get(at) else 0, post: @post(at), is_reply: @replies.get(at) == true }
  })
}

pub inline fn Roster.get(self, at: Int) -> Notification {
  proved require 0 <= at < @ids.size

  Notification { id: @ids[at], post: @post(at), is_reply: @replies[at] }
}

inline fn Roster.post(self, at: Int) -> PostId { @posts.get(at) else no_post }

pub inline fn Roster.set(edit self, at: Size, item: Notification) {
  proved require at < @ids.size
  claim @items() == (old self).items().with_item_at(at, item)
  claim @ids == (old @ids).with_item_at(at, item.id)

  @ids[at] = item.id
  @replies[at] = item.is_reply
  if at >= @posts.size {
    if item.post == no_post { return }
    @posts.grow_to(@ids.size, no_post)
  }

  @posts[at] = item.post
}

// What's added means nothing until it's set. `expected` is how many there may come to be.
pub fn Roster.grow_to(edit self, size: Size, expected: Size) {
  proved require size >= @ids.size
  claim @ids.size == size, (old self).items().is_prefix_of(@items()), (old @ids).is_prefix_of(@ids)

  if @ids.is_empty() {
    @ids.reserve(expected)
    @replies.reserve(expected)
  }

  @ids.grow_to(size, 0)
  @replies.grow_to(size, false)
}
