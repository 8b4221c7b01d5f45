// What one antenna is committed to, across all passes.
import model/motion { Limits, Pointing, is_within_rates }

// A stretch of tracking, by where it begins and ends.
internal data Visit { from: Pointing, to: Pointing } where from.time < to.time

internal type Diary { internal readonly limits: Limits, internal readonly visits: List<Visit> = [] }
  claim every visit in @visits { is_within_rates(@limits, visit.from, visit.to) }

  // The mount always has time to slew from one visit to any later one.
  claim every later in 0..@visits.size {
    every earlier in 0..later {
      is_within_rates(@limits, @visits[earlier].to, @visits[later].from)
    }
  }

  // The antenna is never wanted in two places at once.
  claim every later in 0..@visits.size {
    every earlier in 0..later { @visits[earlier].to.time <= @visits[later].from.time }
  }

internal fn Diary.new(limits: Limits) -> Diary { Diary { limits } }

internal fn Diary.has_room(self, visit: Visit) -> Bool {
  claim result == is_free(self, visit.from, visit.to)

  at = @position(visit)
  prove if at > 0 and is_within_rates(@limits, @visits[at - 1].to, visit.from) {
    every i in 0..at { is_within_rates(@limits, @visits[i].to, visit.from) }
  } by {
    prove every i in 0..at { is_within_rates(@limits, @visits[i].to, visit.from) } by {
      motion.moves_join(@limits, @visits[at - 1].from, @visits[at - 1].to, visit.from)
      motion.moves_join(@limits, @visits[i].to, @visits[at - 1].from, visit.from)
    }
  }

  prove if at < @visits.size and is_within_rates(@limits, visit.to, @visits[at].from) {
    every i in at..@visits.size { is_within_rates(@limits, visit.to, @visits[i].from) }
  } by {
    prove every i in at..@visits.size { is_within_rates(@limits, visit.to, @visits[i].from) } by {
      motion.moves_join(@limits, visit.to, @visits[at].from, @visits[at].to)
      motion.moves_join(@limits, visit.to, @visits[at].to, @visits[i].from)
    }
  }

  (at == 0 or @limits.can_turn(@visits[at - 1].to, visit.from))
    and (at == @visits.size or @limits.can_turn(visit.to, @visits[at].from))
}

internal fn Diary.book(edit self, visit: Visit) {
  proved require is_free(self, visit.from, visit.to)
  proved require is_within_rates(@limits, visit.from, visit.to)
  claim @visits.has(visit) and every earlier in old @visits { @visits.has(earlier) }
  claim every booked in @visits { booked == visit or (old @visits).has(booked) }
  claim @limits == old @limits

  @visits.insert(@position(visit), visit)
}

fn Diary.position(self, visit: Visit) -> Size {
  claim result <= @visits.size
  claim every i in 0..@visits.size { (i < result) == (@visits[i].from.time < visit.from.time) }

  @visits.partition_point(booked => booked.from.time < visit.from.time)
}

// The stretch from `from` to `to` comes before or after the booking, with time to slew in between.
internal spec fn is_clear_of(limits: Limits, booked: Visit, from: Pointing, to: Pointing) -> Bool {
  is_within_rates(limits, booked.to, from) or is_within_rates(limits, to, booked.from)
}

internal spec fn is_free(diary: Diary, from: Pointing, to: Pointing) -> Bool {
  every booked in diary.visits { is_clear_of(diary.limits, booked, from, to) }
}

// A booking takes some time, so it can't hide between two steps that are both clear of it.
internal proof fn free_steps_join(diary: Diary, pointings: [Pointing], first: Int, last: Int) {
  require 0 <= first < last < pointings.size
  require every step in first..last { is_free(diary, pointings[step], pointings[step + 1]) }
  claim is_free(diary, pointings[first], pointings[last])
  decreases last - first

  if first + 1 < last { free_steps_join(diary, pointings, first, last - 1) }
}
