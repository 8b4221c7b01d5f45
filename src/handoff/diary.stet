// What one antenna is committed to, across all passes.
import model/motion { Limits, Pointing, is_within_rates }

// A stretch of tracking, by where it begins and ends.
internal data Visit { from: Pointing, to: Pointing } where from.time < to.time

internal type Diary { internal readonly limits: Limits, visits: List<Visit> = [] }
  // The mount always has time to slew from one visit to the next.
  claim every i in 1..@visits.size { is_within_rates(@limits, @visits[i - 1].to, @visits[i].from) }

  // The antenna is never wanted in two places at once.
  claim every later in 0..@visits.size {
    every earlier in 0..later { @visits[earlier].to.time <= @visits[later].from.time }
  }

internal fn Diary.new(limits: Limits) -> Diary { Diary { limits } }

internal fn Diary.has_room(self, visit: Visit) -> Bool {
  at = @position(visit)
  (at == 0 or @limits.can_turn(@visits[at - 1].to, visit.from))
    and (at == @visits.size or @limits.can_turn(visit.to, @visits[at].from))
}

internal fn Diary.book(edit self, visit: Visit) {
  require @has_room(visit)
  claim @visits.has(visit) and every earlier in old @visits { @visits.has(earlier) }

  @visits.insert(@position(visit), visit)
}

fn Diary.position(self, visit: Visit) -> Size {
  @visits.partition_point(booked => booked.from.time < visit.from.time)
}
