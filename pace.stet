// Decides when a cycle starts, and how much of it each allocation has to do.
//
// A half's spare words, those beyond the live limit, are split in two. A cycle starts when less
// than one part is free, and its allocations have to fit in what's free then. So when it ends, the
// live data and those allocations leave about one part free again, which is room for the next.
import ./header { ObjectSize, max_address }
import ./limits { BadLimits, Limits, WordCount }

// Steps of collection for each word that's allocated.
type Rate = Int where 0 <= it <= 3 * max_address

pub type Pace {
  pub readonly limits: Limits,

  // A cycle starts once an allocation has left less room than this.
  pub readonly low_room: WordCount,

  // The rate that finishes the longest cycle in the least room.
  pub readonly top_rate: Rate,

  // The rate that was last worked out. It seldom changes, and is quicker to test than to divide
  // for.
  rate: Rate = 0,
}
  claim @limits.live_limit + 2 * @low_room <= @limits.half_size
  claim @rate <= @top_rate and @top_rate >= 1
  claim @low_room > @limits.largest_object
  claim @is_on_time(
    work_left: @limits.declared_roots() + 2 * @limits.live_limit,
    room: @low_room - @limits.largest_object,
  )

pub fn Pace.new(limits: Limits) -> Pace fails BadLimits {
  claim succeeds
    == (limits.half_size - limits.live_limit >= 2 * limits.largest_object + 2
      and limits.root_count + 4 * limits.handle_count + 2 * limits.half_size < max_address)
  claim if succeeds { result.limits == limits }

  // The top rate is no higher than it has to be.
  claim if succeeds {
    (result.top_rate - 1) * ((limits.half_size - limits.live_limit) / 2 - limits.largest_object)
      < max(1, limits.declared_roots() + 2 * limits.live_limit)
  }

  limits.check()
  low_room = (limits.half_size - limits.live_limit) / 2

  // With no roots and a limit of 0, a rate of 0 would do, until the program went over that limit.
  // Then its cycle would never end.
  most_work = max(1, limits.all_roots() + 2 * limits.live_limit)
  Pace { limits, low_room, top_rate: most_work.ceil_div(low_room - limits.largest_object) }
}

// The most steps that a cycle can still take: one for each word that's waiting to be scanned, and
// two for each that may yet be copied. Once more than the live limit has been copied, the only
// bound that's left is what the from-space held.
pub inline fn Pace.work_left(self, unscanned: Int, copied: WordCount, from_used: WordCount) -> Int {
  most_live = if copied <= @limits.live_limit { @limits.live_limit } else { from_used }
  unscanned + 2 * (most_live - copied)
}

pub fn Pace.max_effort(self) -> Size { @top_rate * @limits.largest_object }

// The steps that an allocation has to take: its share of the work that's left, in proportion to the
// part of the remaining room that it takes.
pub inline fn Pace.effort(edit self, size: ObjectSize, work_left: Size, room: WordCount) -> Size {
  require size <= @limits.largest_object
  claim result <= @max_effort()

  // It does no more than its share, in whole steps for each word, whatever rate was kept.
  claim if size <= room { (result - size) * room < work_left * size }

  // A cycle that's on time stays on time, and ends no later than its room does.
  claim if @is_on_time(work_left, room) {
    if size < room { @is_on_time(work_left - result, room - size) } else { result >= work_left }
  }

  if size > room { return @max_effort() }

  if not 0 <= @rate * room - work_left < room {
    // The share is only above the top rate if the program is over its limit. Then it's better to
    // refuse an allocation later than to take too long now.
    @rate = min(work_left.ceil_div(room), @top_rate)
  }

  @rate * size
}

// Whether the work can be done in the room that's left, without going above the top rate.
pub spec fn Pace.is_on_time(self, work_left: Int, room: Int) -> Bool {
  work_left <= @top_rate * room
}
