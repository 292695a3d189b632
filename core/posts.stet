// Sums up a digest by post.

import ./intake { Notification, NotificationId, PostId }

// What a digest has about one post. Post 0 has the notifications that named none.
pub data PostSummary {
  post: PostId,
  like_count: Size,
  reply_count: Size,

  // Those of its likes and replies together, oldest first.
  ids: List<NotificationId>,
}

// Whether these have each of the notifications once, under its own post, and are in order.
pub spec fn account_for(summaries: [PostSummary], notifications: [Notification]) -> Bool {
  (every summary in summaries { summary.is_of(notifications) })
    and (every each in notifications {
      any summary in summaries { summary.post == each.post }
    })
    and every index, later in summaries {
      every earlier in summaries[..index] { earlier.post != later.post and earlier.leads(later) }
    }
}

// Whether it has just those of the notifications that are on its post, and there are some.
spec fn PostSummary.is_of(self, notifications: [Notification]) -> Bool {
  own = notifications.filter(each => each.post == @post)
  own != [] and @sums_up(own)
}

spec fn PostSummary.sums_up(self, own: [Notification]) -> Bool {
  @ids == own.map(each => each.id)
    and @reply_count == own.count(each => each.is_reply)
    and @like_count == own.count(each => not each.is_reply)
}

spec fn PostSummary.leads(self, other: PostSummary) -> Bool {
  if @reply_count != other.reply_count {
    @reply_count > other.reply_count
  } else if @like_count != other.like_count {
    @like_count > other.like_count
  } else {
    @post < other.post
  }
}

pub fn summarize(notifications: [Notification]) -> List<PostSummary> {
  claim account_for(result, notifications)

  groups = notifications.group_by(each => each.post)
  var summaries = groups.map((post, own) => summary_of(post, own))
  prove every summary in summaries { summary.is_of(notifications) }
  summaries.sort_by(each => (-each.reply_count, -each.like_count, each.post))
  summaries
}

fn summary_of(post: PostId, own: [Notification]) -> PostSummary {
  claim result.post == post, result.sums_up(own)

  reply_count = own.count(each => each.is_reply)
  PostSummary {
    post,
    like_count: own.size - reply_count,
    reply_count,
    ids: own.map(each => each.id),
  }
}
