// A day's survey, and the readings that it's made of.
import time
import ./criteria { Interruption, Potentials }

pub type Metres = Decimal(2)

// The distance along the pipeline. It's negative upstream of the datum.
pub type Chainage = Metres where -100_000_000 <= it <= 100_000_000

pub data Reading { chainage_m: Chainage, potentials: Potentials }

// What's known about a survey apart from its readings.
pub data Survey {
  surveyed_on: time.Date,
  interruption: Interruption,
  file_name: Text,
  uploaded_by: Text,
  uploaded_at: Moment,
}

// Names one of a pipeline's surveys. Where two share a station, the greater one wins, so the order
// of the fields matters: the day it was walked, and then the order of uploading.
pub data SurveyRank { surveyed_on: time.Date, number: Int }
pub SurveyRank is Ordered
