// A day's survey, and the readings that it's made of.
import time
import ./coverage { Coverage, is_covered }
import ./criteria { Interruption, Potentials }

pub type Metres = Decimal(2)

pub const max_chainage: Metres = 100_000_000

// The distance along the pipeline. It's negative upstream of the datum.
pub type Chainage = Metres where -max_chainage <= it <= max_chainage

pub data Reading { chainage_m: Chainage, potentials: Potentials }

pub spec fn have_distinct_chainages(readings: [Reading]) -> Bool {
  every i in 0..readings.size {
    every j in 0..i { readings[j].chainage_m != readings[i].chainage_m }
  }
}

// How far apart two of a survey's readings may be, and still speak for the pipe between them.
pub type MaxStep = Metres where 0 <= it <= 10

// The stretch from a survey's first reading to its last.
pub data Extent { from_m: Chainage, to_m: Chainage, reading_count: Size }

pub spec fn Extent.contains(self, chainage: Chainage) -> Bool { @from_m <= chainage <= @to_m }

// What's known about a survey apart from its readings.
pub data Survey {
  surveyed_on: time.Date,
  interruption: Interruption,
  extent: Extent,
  file_name: Text,
  uploaded_by: Text,
  uploaded_at: Moment,

  // The defaults are for the surveys that were stored before there was a step to send. Coverage is
  // worked out once, at the upload, and is frozen so that looking up a survey doesn't copy it.
  max_step_m: MaxStep = 0,
  coverage: Frozen<Coverage> = Frozen.of(Coverage {}),
}

// This is the rule under "Re-surveys" in README.md, going by the coverage that's stored.
pub spec fn Survey.covers(self, chainage: Chainage) -> Bool {
  opaque
  @extent.contains(chainage) and @coverage.has(chainage)
}

// Whether these can be this survey's readings, given its extent and its coverage.
pub spec fn Survey.fits(self, readings: [Reading]) -> Bool {
  have_distinct_chainages(readings)
    and (every reading in readings { @extent.contains(reading.chainage_m) })
    and every chainage: Chainage {
      @covers(chainage) == is_covered(readings, @interruption.timing(), @max_step_m, chainage)
    }
}

pub type Reason = Text where 1 <= it.size <= 1_000

// Says that a survey was uploaded in error, as to the wrong pipeline or with the wrong timing.
pub data Withdrawal { by: Text, at: Moment, reason: Reason }

// No time zone is more than 14 hours ahead of UTC. A date that hasn't begun anywhere is a slip, and
// that survey would outrank every real one until the day came.
pub fn could_have_been_walked(day: time.Date, now: Moment) -> Bool { day <= time.date(now + 14h) }

// Names one of a pipeline's surveys. Where two share a station, the greater one wins, so the order
// of the fields matters: the day it was walked, and then the order of uploading.
pub data SurveyRank { surveyed_on: time.Date, number: Int }
pub SurveyRank is Ordered

pub proof fn later_walk_outranks_later_upload(a: SurveyRank, b: SurveyRank) {
  claim (a > b)
    == if a.surveyed_on == b.surveyed_on {
      a.number > b.number
    } else {
      a.surveyed_on > b.surveyed_on
    }
}
