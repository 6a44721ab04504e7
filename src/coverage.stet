// The pipe that a survey covers, which is what lies between its passed or failed readings wherever
// they're close enough together.
import ./criteria { Potentials, Timing, judge }
import ./survey { Chainage, MaxStep, Reading }

// An unbroken run of covered pipe, with both its ends.
pub data Span { from_m: Chainage, to_m: Chainage }

// The spans are in order of chainage, and don't overlap. There's usually one more of them than
// there were roads to cross.
pub data Coverage { spans: List<Span> = [] }

// Whether a reading says how well the pipe is protected.
pub fn is_conclusive(potentials: Potentials, timing: Timing) -> Bool {
  judge(potentials, timing).outcome is :passed | :failed
}

pub fn Coverage.of(readings: [Reading], timing: Timing, max_step_m: MaxStep) -> Coverage {
  conclusive = readings.filter(reading => is_conclusive(reading.potentials, timing))
  chainages = conclusive.map(reading => reading.chainage_m).sorted()

  var spans = List<Span>()
  for i in 1..chainages.size {
    (from_m, to_m) = (chainages[i - 1], chainages[i])
    if to_m - from_m > max_step_m { continue }
    if spans.last()?.to_m == some(from_m) {
      spans[spans.size - 1].to_m = to_m
    } else {
      spans.push(Span { from_m, to_m })
    }
  }

  Coverage { spans }
}

pub fn Coverage.has(self, chainage: Chainage) -> Bool {
  passed_count = @spans.partition_point(span => span.to_m < chainage)
  @spans.get(passed_count) is some(span) and span.from_m <= chainage
}
