// Reads the form that a survey is uploaded in: its file, its date and its settings.
import error
import multipart { Fields }
import sha256
import time
import ./criteria {
  CycleSettings, Interruption, MeasuredCycle, MeasuredTime, Milliseconds, SetTime,
}
import ./survey { Extent, MaxStep, Metres, Reading, have_distinct_chainages }
import ./survey_file { Contents }

pub type Upload {
  pub readonly surveyed_on: time.Date,
  pub readonly interruption: Interruption,
  pub readonly max_step_m: MaxStep,
  pub readonly file_name: Text,
  pub readonly file_hash: [u8; 32],
  pub readonly extent: Extent,
  pub readonly readings: List<Reading>,
  pub readonly rounded_count: Size,
  pub readonly ignored_columns: List<Text>,
}
  claim have_distinct_chainages(@readings)
  claim @extent.reading_count == @readings.size
  claim every reading in @readings { @extent.contains(reading.chainage_m) }

const field_names: List<Text> = [
  "surveyed_on", "cycle_on_ms", "cycle_off_ms", "measured_on_ms", "measured_off_ms", "max_step_m",
]

const usual_max_step: MaxStep = 5

spec fn gives_time(fields: Fields, name: Str, time_ms: Milliseconds) -> Bool {
  any field in fields.all {
    field.0 == name and Milliseconds.read(field.1.trim()) == some(time_ms)
  }
}

spec fn leaves_blank(fields: Fields, name: Str) -> Bool {
  every field in fields.all {
    if field.0 == name { field.1.trim() == "" }
  }
}

// Each time comes from its own field, so a setting never stands in for a measurement.
spec fn gives_interruption(fields: Fields, interruption: Interruption) -> Bool {
  gives_time(fields, "cycle_on_ms", interruption.settings.on_ms)
    and gives_time(fields, "cycle_off_ms", interruption.settings.off_ms)
    and match interruption.measured {
      some(cycle) => gives_time(fields, "measured_on_ms", cycle.on_ms)
        and gives_time(fields, "measured_off_ms", cycle.off_ms)
      none => leaves_blank(fields, "measured_on_ms") and leaves_blank(fields, "measured_off_ms")
    }
}

spec fn gives_max_step(fields: Fields, max_step_m: MaxStep) -> Bool {
  leaves_blank(fields, "max_step_m") and max_step_m == 5 or any field in fields.all {
    field.0 == "max_step_m" and Metres.read(field.1.trim()) == some(max_step_m)
  }
}

pub fn read(form: multipart.Form) -> Upload {
  claim if succeeds { gives_interruption(form.fields, result.interruption) }
  claim if succeeds { gives_max_step(form.fields, result.max_step_m) }
  claim if succeeds {
    any field in form.fields.all {
      field.0 == "surveyed_on" and time.Date.read(field.1.trim()) == some(result.surveyed_on)
    }
  }

  claim if succeeds {
    any survey_file.read(file, timing, _) returned contents {
      file == form.files[0].content
        and timing == result.interruption.timing()
        and contents.readings == result.readings
    }
  }

  // A misspelled name would otherwise leave a whole day's stations unverified.
  for (name, _) in form.fields.all {
    if not field_names.has(name) {
      fail error.with_field(error.bad_request("isn't known"), name)
    }
  }

  date = time.Date.read(text_in(form.fields, "surveyed_on"))
  surveyed_on = error.check_field("surveyed_on", date, "must be a date, such as 2027-01-31")
  interruption = interruption_in(form.fields)
  max_step_m = max_step_in(form.fields)

  error.check(
    form.files.size == 1 and form.files[0].header.field_name == "readings",
    "the form needs one file, in the field `readings`",
  )
  file = form.files[0]
  Contents { readings, rounded_count, ignored_columns } =
    survey_file.read(file.content, interruption.timing())
  extent = Extent {
    from_m: readings[0].chainage_m,
    to_m: readings[readings.size - 1].chainage_m,
    reading_count: readings.size,
  }

  Upload {
    surveyed_on,
    interruption,
    max_step_m,
    file_name: file.header.client_file_name,
    file_hash: sha256.sha256(file.content),
    extent,
    readings,
    rounded_count,
    ignored_columns,
  }
}

fn interruption_in(fields: Fields) -> Interruption {
  claim if succeeds { gives_interruption(fields, result) }

  settings = CycleSettings {
    on_ms: set_time_in(fields, "cycle_on_ms"),
    off_ms: set_time_in(fields, "cycle_off_ms"),
  }

  if text_in(fields, "measured_on_ms") == "" and text_in(fields, "measured_off_ms") == "" {
    return Interruption { settings, measured: none }
  }

  measured = MeasuredCycle {
    on_ms: measured_time_in(fields, "measured_on_ms"),
    off_ms: measured_time_in(fields, "measured_off_ms"),
  }

  Interruption { settings, measured }
}

fn max_step_in(fields: Fields) -> MaxStep {
  claim if succeeds { gives_max_step(fields, result) }

  text = text_in(fields, "max_step_m")
  if text == "" { return usual_max_step }
  step = if Metres.read(text) is some(number) { MaxStep.of(number) } else { none }
  error.check_field("max_step_m", step, "must be 0 to 10, with at most 2 decimal places")
}

// A field that's left out is the same as a blank one.
fn text_in(fields: Fields, name: Str) -> Text { (fields.get(name) else "").trim() }

fn milliseconds_in(fields: Fields, name: Str) -> Milliseconds {
  claim if succeeds { gives_time(fields, name, result) }

  number = Milliseconds.read(text_in(fields, name))
  error.check_field(name, number, "must be a number with at most 2 decimal places")
}

fn set_time_in(fields: Fields, name: Str) -> SetTime {
  error.check_field(name, SetTime.of(milliseconds_in(fields, name)), "must be 0.01 to 3600000")
}

fn measured_time_in(fields: Fields, name: Str) -> MeasuredTime {
  error.check_field(name, MeasuredTime.of(milliseconds_in(fields, name)), "must be 0 to 3600000")
}
