// Which mirrors would miss a release if their source's copy ran late.
import ./clock { day }
import ./network { Mirror, Network }
import ./schedule { Allowance, Schedule }

// One of the follower's copies begins `spare` minutes after one of the source's would have finished
// on time, which is before that would finish at its longest.
pub spec fn is_close_call(
  source: Schedule,
  allowance: Int,
  follower: Schedule,
  spare: Int,
) -> Bool {
  0 <= spare < allowance and any begin in 0..day {
    source.begins_at(begin) and follower.begins_at(begin + source.duration + spare)
  }
}

// It's the closest call, or none if there isn't one.
pub spec fn is_closest(source: Schedule, allowance: Int, follower: Schedule, found: Int?) -> Bool {
  (if found is some(fewest) { is_close_call(source, allowance, follower, fewest) })
    and every spare: Int {
      if is_close_call(source, allowance, follower, spare) {
        found is some(fewest) and fewest <= spare
      }
    }
}

// This is none unless the mirror is at risk.
pub fn minutes_to_spare(network: Network, mirror: Mirror) -> Int? {
  claim if mirror.source == network.origin.name { result is none }
  claim every source in network.mirrors {
    if source.name == mirror.source {
      is_closest(source.schedule, network.allowance_of(source), mirror.schedule, result)
    }
  }

  source = try network.mirror(mirror.source)
  closest_call(source.schedule, network.allowance_of(source), mirror.schedule)
}

fn closest_call(source: Schedule, allowance: Allowance, follower: Schedule) -> Int? {
  claim is_closest(source, allowance, follower, result)

  fewest = try source.starts(0, day).map(begin => follower.wait(begin + source.duration)).min()
  if fewest < allowance { fewest } else { none }
}

pub fn in_words(spare: Int) -> Text { "At risk, with {clock.span(spare)} to spare" }
