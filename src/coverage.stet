// The pipe that a survey covers, which is what lies between its passed or failed readings wherever
// they're close enough together.
import ./criteria { Potentials, Timing, judge }
import ./survey { Chainage, MaxStep, Reading }

// An unbroken run of covered pipe, with both its ends.
pub data Span { from_m: Chainage, to_m: Chainage }

// The spans are in order of chainage, and don't overlap. There's usually one more of them than
// there were roads to cross.
pub data Coverage { spans: List<Span> = [] }

// Whether a reading says how well the pipe is protected.
fn is_conclusive(potentials: Potentials, timing: Timing) -> Bool {
  judge(potentials, timing).outcome is :passed | :failed
}

// Whether two readings at `from_m` and `to_m` are close enough to speak for this chainage.
pub spec fn bridges(
  from_m: Chainage,
  to_m: Chainage,
  max_step_m: MaxStep,
  chainage: Chainage,
) -> Bool {
  from_m < to_m and from_m <= chainage <= to_m and to_m - from_m <= max_step_m
}

spec fn is_judged_at(readings: [Reading], timing: Timing, chainage: Chainage) -> Bool {
  any reading in readings {
    reading.chainage_m == chainage
      and judge(reading.potentials, timing).outcome is :passed | :failed
  }
}

pub spec fn is_covered(
  readings: [Reading],
  timing: Timing,
  max_step_m: MaxStep,
  chainage: Chainage,
) -> Bool {
  any from_m: Chainage {
    any to_m: Chainage {
      is_judged_at(readings, timing, from_m)
        and is_judged_at(readings, timing, to_m)
        and bridges(from_m, to_m, max_step_m, chainage)
    }
  }
}

spec fn are_in_order(spans: [Span]) -> Bool {
  every i in 0..spans.size {
    spans[i].from_m <= spans[i].to_m and every j in 0..i { spans[j].to_m <= spans[i].from_m }
  }
}

pub spec fn is_in_span(spans: [Span], chainage: Chainage) -> Bool {
  any span in spans { span.from_m <= chainage <= span.to_m }
}

spec fn is_in_step(
  chainages: [Chainage],
  end: Int,
  max_step_m: MaxStep,
  chainage: Chainage,
) -> Bool {
  any i in 1..min(end, chainages.size) {
    bridges(chainages[i - 1], chainages[i], max_step_m, chainage)
  }
}

pub fn Coverage.of(readings: [Reading], timing: Timing, max_step_m: MaxStep) -> Coverage {
  claim every chainage: Chainage {
    result.has(chainage) == is_covered(readings, timing, max_step_m, chainage)
  }

  claim every chainage: Chainage { result.has(chainage) == is_in_span(result.spans, chainage) }

  conclusive = readings.filter(reading => is_conclusive(reading.potentials, timing))
  chainages = conclusive.map(reading => reading.chainage_m).sorted()
  prove every at: Chainage { chainages.has(at) == is_judged_at(readings, timing, at) }
  spans = spans_along(chainages, max_step_m)
  prove every at: Chainage {
    is_in_step(chainages, chainages.size, max_step_m, at)
      == is_covered(readings, timing, max_step_m, at)
  } by {
    prove every a in 0..chainages.size {
      every b in a..chainages.size {
        if bridges(chainages[a], chainages[b], max_step_m, at) {
          is_in_step(chainages, chainages.size, max_step_m, at)
        }
      }
    } by {
      neighbours_bridge_too(chainages, a, b, max_step_m, at)
    }
  }

  Coverage { spans }
}

// If any two readings are close enough to cover a chainage, then so are two neighbours.
proof fn neighbours_bridge_too(
  chainages: [Chainage],
  a: Int,
  b: Int,
  max_step_m: MaxStep,
  at: Chainage,
) {
  require chainages.is_sorted(), 0 <= a <= b < chainages.size
  require bridges(chainages[a], chainages[b], max_step_m, at)
  claim is_in_step(chainages, chainages.size, max_step_m, at)
  decreases b - a

  if not bridges(chainages[b - 1], chainages[b], max_step_m, at) {
    neighbours_bridge_too(chainages, a, b - 1, max_step_m, at)
  }
}

fn spans_along(chainages: [Chainage], max_step_m: MaxStep) -> List<Span> {
  proved require chainages.is_sorted()
  claim are_in_order(result)
  claim every at: Chainage {
    is_in_span(result, at) == is_in_step(chainages, chainages.size, max_step_m, at)
  }

  var spans = List<Span>()
  for i in 1..chainages.size {
    invariant every span in spans { i <= chainages.size and span.to_m <= chainages[i - 1] }

    // The spans so far are just the steps so far, joined up.
    invariant every at: Chainage {
      is_in_span(spans, at) == is_in_step(chainages, i, max_step_m, at)
    }

    (from_m, to_m) = (chainages[i - 1], chainages[i])
    if to_m == from_m or to_m - from_m > max_step_m { continue }
    if spans.last()?.to_m == some(from_m) {
      spans[spans.size - 1].to_m = to_m
    } else {
      spans.push(Span { from_m, to_m })
    }
  }

  spans
}

pub fn Coverage.has(self, chainage: Chainage) -> Bool {
  claim if are_in_order(@spans) { result == is_in_span(@spans, chainage) }

  behind_count = @spans.partition_point(span => span.to_m < chainage)
  @spans.get(behind_count) is some(span) and span.from_m <= chainage
}
