// Each station's verdict, criterion and action, as the replies give them.
import server/scenarios { power_loss, start }
import ./helpers {
  Sent, answer_to, archive_of, chainages_in, odd_rows, sheet_lines, stations_in, upload, walked,
  with_depolarized, with_north,
}

with scenarios

test "each station has its readings, a verdict and the criterion" {
  with_north(ann => {
    _ = upload(ann, Sent { rows: "10,-1100,-850 2.5,-1300,-849.99" })
    _ = upload(ann, Sent { rows: "12,-1200,-1000", measured: "" })
    expect stations_in(ann, :profile, "chainage_m on_mv off_mv verdict criterion timing action")
      == [
        "2.50 -1300.00 -849.99 failed instant_off_850_mv verified dig",
        "10.00 -1100.00 -850.00 passed instant_off_850_mv verified null",
        "12.00 -1200.00 -1000.00 unverified instant_off_850_mv not_measured repeat",
      ]
  })
}

test "a depolarized reading and its verdict reach every reply" {
  with_north(ann => {
    rows = "0,-900,-750,-650 1,-900,-749.99,-650 2,-900,-750, 3,-1100,-860,-800"
    _ = upload(ann, Sent { rows, columns: with_depolarized })
    _ = upload(ann, Sent { rows: "4,-900,-750,-500", columns: with_depolarized, measured: "" })
    power_loss()
    start([])

    stations: List<Text> = [
      "0.00 -750.00 -650.00 passed polarization_100_mv null",
      "1.00 -749.99 -650.00 failed polarization_100_mv dig",
      "2.00 -750.00 null failed instant_off_850_mv dig",
      "3.00 -860.00 -800.00 passed instant_off_850_mv null",
      "4.00 -750.00 -500.00 unverified instant_off_850_mv repeat",
    ]
    fields = "chainage_m off_mv depolarized_mv verdict criterion action"
    expect stations_in(ann, :profile, fields) == stations
    expect stations_in(ann, :work, fields) == [stations[1], stations[2], stations[4]]
    expect archive_of(ann, fields: "depolarized_mv")
      == ["-650.00", "-650.00", "null", "-800.00", "-500.00"]

    passed = "0.00,-900.00,-750.00,-650.00,passed,polarization_100_mv,verified,,1,2027-02-10"
    dig = "1.00,-900.00,-749.99,-650.00,failed,polarization_100_mv,verified,dig,1,2027-02-10"
    expect sheet_lines(ann.get("/pipelines/north/verdicts.csv?to_m=1"))[1..] == [passed, dig]
    expect sheet_lines(ann.get("/pipelines/north/work-list.csv?to_m=1"))[1..] == [dig]
  })
}

test "a station that would pass on impossible figures is listed for a repeat" {
  with_north(ann => {
    expect upload(ann, Sent { rows: odd_rows, columns: with_depolarized }).status() == 201
    expect chainages_in(ann, :repeat) == "10.00 12.00 14.00 16.00"
    expect chainages_in(ann, :dig) == "15.00 18.00"

    expect upload(ann, Sent { rows: "20,-9999,-9999", measured: "" }).status() == 201
    fields = "chainage_m verdict criterion action"
    expect stations_in(ann, :profile, fields) == [
      "10.00 suspect instant_off_850_mv repeat",
      "11.00 passed instant_off_850_mv null",
      "12.00 suspect instant_off_850_mv repeat",
      "13.00 passed instant_off_850_mv null",
      "14.00 suspect instant_off_850_mv repeat",
      "15.00 failed instant_off_850_mv dig",
      "16.00 suspect polarization_100_mv repeat",
      "17.00 passed polarization_100_mv null",
      "18.00 failed polarization_100_mv dig",
      "20.00 unverified instant_off_850_mv repeat",
    ]
    expect archive_of(ann, "to_m=10") == ["10.00 -9999.00 1 current"]
  })
}

test "an on reading in volts makes a station suspect, but one of -9999 doesn't" {
  with_north(ann => {
    expect answer_to(ann, walked("2026-09-01", "40,-1.1,-900 50,-9999,-900")) == "201 1"
    expect stations_in(ann, :profile, "chainage_m verdict") == ["40.00 suspect", "50.00 passed"]
  })
}
