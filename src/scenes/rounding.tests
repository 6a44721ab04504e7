// Uploads whose numbers have more than two decimal places.
import server/scenarios { kill, start }
import ./helpers {
  Counts, Sent, archive_of, chainages_in, counts_in, stations_in, survey_count, upload, walked,
  with_depolarized, with_north,
}

with scenarios

const figures = "chainage_m on_mv off_mv"

fn in_feet() -> Sent {
  walked(
    "2026-07-01",
    "0,-1100,-900 0.762,-1104.126,-912.3333 1.524,-950.5,-701.999 2.2860000000000005,-1100,-900",
  )
}

fn with_halves() -> Sent {
  walked(
    "2026-07-02",
    "-1.005,-1100.005,-912.335 11.005,-1100.004,-900.994999 20.500,-1100.000,-900.0",
  )
}

fn with_latitudes() -> Sent {
  rows = "1.5249,-950,-780.126,-600.554,51.123456 30,-1100,-900,,51.123457"
  Sent { ..walked("2026-07-03", rows), columns: "{with_depolarized},latitude" }
}

fn with_long_decimals() -> Sent {
  walked("2026-07-04", "-0.004,-1100,-950 50.{"9".repeat(60)},-1100,-950")
}

// ## The nearest hundredth

test "a file's numbers go to the nearest hundredth, and the reply counts the rows" {
  with_north(ann => {
    created = upload(ann, in_feet())
    expect counts_in(created) == Counts { rounded: 3 }
    expect created.int_at("reading_count") == 4 and created.json_at("to_m") == "2.29"
    expect chainages_in(ann, :profile) == "0.00 0.76 1.52 2.29"
    expect stations_in(ann, :profile)[1].starts_with("0.76 -1104.13 -912.33 null passed")
    expect stations_in(ann, :profile)[2].starts_with("1.52 -950.50 -702.00 null failed")
    expect chainages_in(ann, :dig) == "1.52"
  })
}

test "a half goes away from zero, and trailing zeros need no rounding" {
  with_north(ann => {
    _ = upload(ann, in_feet())
    expect counts_in(upload(ann, with_halves())) == Counts { rounded: 2 }
    expect archive_of(ann, "survey=2", figures)
      == ["-1.01 -1100.01 -912.34", "11.01 -1100.00 -900.99", "20.50 -1100.00 -900.00"]
  })
}

test "a number may have any number of decimal places" {
  with_north(ann => {
    _ = upload(ann, in_feet())
    expect counts_in(upload(ann, with_long_decimals())) == Counts { rounded: 2, replaced: 1 }
    expect archive_of(ann, "survey=2", figures)
      == ["0.00 -1100.00 -950.00", "51.00 -1100.00 -950.00"]
  })
}

test "a depolarized reading is rounded, and an ignored column isn't counted" {
  with_north(ann => {
    expect counts_in(upload(ann, with_latitudes())) == Counts { rounded: 1 }
    expect stations_in(ann, :profile)[0]
      .starts_with("1.52 -950.00 -780.13 -600.55 passed polarization_100_mv")
  })
}

test "a reading replaces one whose chainage rounds to the same centimetre" {
  with_north(ann => {
    _ = upload(ann, in_feet())
    expect counts_in(upload(ann, with_latitudes()))
      == Counts { rounded: 1, replaced: 1, replaced_dig: 1 }
    expect stations_in(ann, :profile, "chainage_m survey")[2] == "1.52 2"
    expect chainages_in(ann, :dig) == ""
  })
}

test "a step is measured between rounded chainages" {
  with_north(ann => {
    _ = upload(ann, walked("2026-09-01", "2,-1100,-700 22,-1100,-700"))
    expect counts_in(upload(ann, walked("2026-09-01", "P0 P5.004 P20 P25.005")))
      == Counts { rounded: 2, replaced: 1, replaced_dig: 1 }
    expect chainages_in(ann, :dig) == "22.00"
  })
}

test "rounded readings outlast a kill" {
  with_north(ann => {
    for sent in [in_feet(), with_halves(), with_latitudes(), with_long_decimals()] {
      expect upload(ann, sent).status() == 201
    }

    kill()
    start([])
    expect chainages_in(ann, :profile) == "-1.01 0.00 0.76 1.52 2.29 11.01 20.50 30.00 51.00"
    expect stations_in(ann, :profile).all(station => station.contains(" passed "))
  })
}

// ## Refusals

test "two chainages that round to the same centimetre refuse their file" {
  with_north(ann => {
    refusal = upload(ann, Sent { rows: "40.001,-1100,-900 41,-1100,-900 39.996,-1100,-900" })
    expect refusal.status() == 400 and refusal.contains("lines 2 and 4")
    expect survey_count(ann) == 0
  })
}

test "a number with an exponent, or that rounds past its limit, refuses its file" {
  (rows, field) = each(("4.0001e1,-1100,-900", "chainage_m"), ("40,-1100,-100000.005", "off_mv"))
  with_north(ann => {
    refusal = upload(ann, Sent { rows })
    expect refusal.status() == 400 and refusal.text_at("field") == field
    expect survey_count(ann) == 0
  })
}

test "a form's fields and a list's stretch are never rounded" {
  with_north(ann => {
    timed = upload(ann, Sent {
      ..with_long_decimals(),
      measured: "measured_on_ms=800.001 measured_off_ms=200",
    })

    expect timed.status() == 400 and timed.text_at("field") == "measured_on_ms"
    expect survey_count(ann) == 0

    stretch = ann.get("/pipelines/north/profile?from_m=0.762")
    expect stretch.status() == 400 and stretch.contains("from_m")
  })
}

// ## Near the criteria's limits

test "a station that only just misses a limit is still on a work list once it's rounded" {
  with_north(ann => {
    _ = upload(ann, Sent { rows: "1,-1100,-849.996 2,-3200,-3000.004 3,-879.996,-900" })
    _ = upload(ann, Sent { rows: "4,-1100,-849.996", measured: "" })
    expect chainages_in(ann, :dig) == "1.00"
    expect chainages_in(ann, :repeat) == "2.00 3.00 4.00"
    expect archive_of(ann, fields: "on_mv off_mv")
      == ["-1100.00 -849.99", "-3200.00 -3000.01", "-879.99 -900.00", "-1100.00 -850.00"]
  })
}

test "a station with a full 100 mV of polarization keeps its pass once it's rounded" {
  with_north(ann => {
    rows = "0,-1100,-849.996,-749.996 1,-1100,-849.9999,-749.9968 2,-1100,-849.986,-749.986 "
      + "3,-1100,-849.996,-750 4,-1100,-849.996,-700.004"
    _ = upload(ann, Sent { ..walked("2026-08-01", rows), columns: with_depolarized })
    fields = "off_mv depolarized_mv verdict criterion"
    expect stations_in(ann, :profile, fields) == [
      "-849.99 -749.99 passed polarization_100_mv",
      "-849.99 -749.99 passed polarization_100_mv",
      "-849.99 -749.99 passed polarization_100_mv",
      "-849.99 -750.00 failed polarization_100_mv",
      "-849.99 -700.00 passed polarization_100_mv",
    ]
    expect chainages_in(ann, :dig) == "3.00"
  })
}
