// Uploading a survey: what its reply says, and which forms and files are refused.
import server/scenarios { anonymous, power_loss, start, wait }
import ./helpers {
  Sent, answer_to, chainages_in, log_in, stations_in, survey_count, upload, walked,
  with_depolarized, with_north, withdraw,
}

with scenarios

// ## Surveys that are saved

test "a survey is listed with its timing, its extent and who sent it" {
  with_north(ann => {
    created = upload(ann, Sent { rows: "5,-1100,-900 2.5,-1100,-800" })
    expect created.status() == 201
    expect created.body.starts_with(
      `{"number":1,"surveyed_on":"2027-02-10","timing":"verified",`
        + `"cycle_on_ms":800.00,"cycle_off_ms":200.00,"measured_on_ms":801.00,"measured_off_ms":199.50,`
        + `"max_step_m":5.00,"from_m":2.50,"to_m":5.00,"reading_count":2,`
        + `"file_name":"day.csv","uploaded_by":"ann",`
    )
    expect created.is_time_near("uploaded_at", 0s)
    listed = ann.get("/pipelines/north/surveys").json_at("surveys.0")
    expect created.body
      == listed.trim_suffix("}")
        + `,"outranked_count":0,"replaced_count":0,"replaced_dig_count":0,`
        + `"rounded_count":0,"ignored_columns":[]}`
  })
}

test "a survey whose timing is missing or wrong is kept, and says so" {
  with_north(ann => {
    for (measured, timing) in [
      ("", "not_measured"),
      ("measured_on_ms= measured_off_ms=", "not_measured"),
      ("measured_on_ms=800 measured_off_ms=0", "out_of_tolerance"),
      ("measured_on_ms=200 measured_off_ms=800", "out_of_tolerance"),
    ] {
      expect upload(ann, Sent { rows: "0,-1100,-900", measured }).text_at("timing") == timing
    }
  })
}

test "a survey shows its max_step_m, which is 5 if it's blank" {
  (sent, shown) =
    each(("", "5.00"), (" ", "5.00"), ("0", "0.00"), (" 0.01", "0.01"), ("10", "10.00"))
  with_north(ann => {
    expect upload(ann, Sent { rows: "0,-1100,-900", max_step_m: sent }).json_at("max_step_m")
      == shown
    power_loss()
    start([])
    expect ann.get("/pipelines/north/surveys").json_at("surveys.0.max_step_m") == shown
    expect withdraw(log_in("chief"), 1).json_at("max_step_m") == shown
  })
}

test "an upload reads depolarised_mv, and names the columns that it ignored" {
  with_north(ann => {
    created = upload(ann, Sent {
      columns: "chainage_m,on_mv,off_mv,Depolarised_mV, Remark ,gps,",
      rows: `1,-900,-700,-550,12"~casing,x, 2,-1100,-900,,"valve,~north",y,`,
    })

    expect created.status() == 201 and created.int_at("reading_count") == 2
    expect created.int_at("outranked_count") == 0
    expect created.json_at("ignored_columns") == `["Remark","gps"]`
    expect stations_in(ann, :profile, "verdict criterion")
      == ["passed polarization_100_mv", "passed instant_off_850_mv"]

    both = Sent { columns: "{with_depolarized},depolarised_mv", rows: "5,-900,-700,-550,-550" }
    expect upload(ann, both).status() == 400
  })
}

test "a survey may be dated tomorrow once that day has begun somewhere" {
  with_north(ann => {
    wait(59m)
    expect upload(ann, Sent { rows: "0,-1100,-900", day: "2027-03-02" }).status() == 400
    wait(1m)
    expect upload(ann, Sent { rows: "0,-1100,-900", day: "2027-03-02" }).status() == 201
  })
}

test "a time may be up to an hour" {
  with_north(ann => {
    longest = Sent {
      ..walked("2026-09-01", "2,-1100,-700 22,-1100,-700"),
      cycle: "cycle_on_ms=3600000 cycle_off_ms=200",
      measured: "measured_on_ms=3600000 measured_off_ms=200",
    }

    for (sent, field) in [
      (Sent { ..longest, cycle: "cycle_on_ms=3600000.01 cycle_off_ms=200" }, "cycle_on_ms"),
      (
        Sent { ..longest, measured: "measured_on_ms=3600000.01 measured_off_ms=200" },
        "measured_on_ms",
      ),
    ] {
      refusal = upload(ann, sent)
      expect refusal.status() == 400 and refusal.text_at("field") == field
    }

    created = upload(ann, longest)
    expect created.int_at("number") == 1 and created.text_at("timing") == "verified"
  })
}

// ## Refusals

test "a bad upload is refused, and none of it is kept" {
  with_north(ann => {
    good = Sent { rows: "0,-1100,-900" }
    for (sent, field) in [
      (Sent { ..good, day: "2027-02-30" }, "surveyed_on"),
      (Sent { ..good, day: "2027-03-02" }, "surveyed_on"),
      (Sent { ..good, day: "9999-12-31" }, "surveyed_on"),
      (Sent { ..good, cycle: "cycle_on_ms=800" }, "cycle_off_ms"),
      (Sent { ..good, cycle: "cycle_on_ms=800 cycle_off_ms=0" }, "cycle_off_ms"),
      (Sent { ..good, measured: "measured_on_ms=800" }, "measured_off_ms"),
      (Sent { ..good, measured: "measured_on_ms=-1 measured_off_ms=200" }, "measured_on_ms"),
      (Sent { ..good, measured: "timing=verified" }, "timing"),
      (Sent { ..good, measured: "{good.measured} measured_off_ms=0" }, "measured_off_ms"),
      (Sent { ..good, max_step_m: "10.01" }, "max_step_m"),
      (Sent { ..good, max_step_m: "-1" }, "max_step_m"),
      (Sent { ..good, max_step_m: "1.234" }, "max_step_m"),
      (Sent { ..good, max_step_m: "wide" }, "max_step_m"),
      (Sent { ..good, measured: "max_step_m=0", max_step_m: "5" }, "max_step_m"),
      (Sent { rows: "0,-1100,-900 1,-1100,oops" }, "off_mv"),
    ] {
      refusal = upload(ann, sent)
      expect refusal.status() == 400 and refusal.text_at("field") == field
    }

    // A second file's readings would be dropped.
    expect upload(ann, Sent { ..good, file_fields: ["readings", "readings"] }).status() == 400
    expect upload(ann, Sent { ..good, file_fields: ["photo"] }).status() == 400
    expect upload(ann, Sent { ..good, file_fields: [] }).status() == 400

    expect upload(ann, Sent { ..good, pipeline: "south" }).status() == 404
    expect upload(anonymous(), good).status() == 401
    expect ann.post("/pipelines/north/surveys", `{}`).status() == 415
    expect survey_count(ann) == 0
  })
}

test "a file whose remark runs over several lines is refused, and isn't kept" {
  with_north(ann => {
    for rows in [
      `1,-1100,-900,"valve 2,~-900,~-700 fence" 3,-1100,-900,`,
      `1,-1100,-900,"valve pit"`,
    ] {
      refusal = upload(ann, Sent { rows, columns: "chainage_m,on_mv,off_mv,remark" })
      expect refusal.status() == 400 and refusal.contains("line 2")
    }

    expect survey_count(ann) == 0
  })
}

test "a file in volts is refused, and puts no station on the dig list" {
  with_north(ann => {
    for rows in ["0,-1.104,-0.912 2.5,-1.05,-0.701 5,-9999,-9999", "0,-10.004,10"] {
      refusal = upload(ann, walked("2026-08-01", rows))
      expect refusal.status() == 400
      expect refusal.text_at("message")
        == "the potentials look like volts, and must be in millivolts"
    }

    expect answer_to(ann, walked("2026-08-01", "0,-10.005,-5")) == "201 1"
    expect answer_to(ann, walked("2026-08-01", "0,-1100,-900 2.5,0,0")) == "201 2"
    expect chainages_in(ann, :dig) == "2.50"
  })
}
