// Which readings a later survey replaces, what its reply counts, and what a withdrawal brings back.
import server/scenarios { power_loss, start }
import ./helpers {
  Counts, Sent, archive_of, chainages_in, counts_in, lines_of, log_in, odd_rows, profile_of, upload,
  walked, with_depolarized, with_north, withdraw, work_of,
}

with scenarios

const marks = "chainage_m status replaced_by"

// ## Replacing

test "where surveys overlap, the one walked last wins, whenever it was uploaded" {
  with_north(ann => {
    _ = upload(ann, Sent { rows: "0,-1100,-900 2,-1100,-900 4,-1100,-900" })
    _ = upload(ann, Sent { rows: "5,-1100,-900 4,-1100,-900", day: "2027-02-11", measured: "" })
    _ = upload(ann, Sent { rows: "-2,-900,-700 0,-900,-700", day: "2026-12-31" })
    _ = upload(ann, Sent { rows: "2.00,-900,-700" })
    expect profile_of(ann) == [
      "-2.00 failed 3", "0.00 passed 1", "2.00 failed 4", "4.00 unverified 2", "5.00 unverified 2",
    ]
  })
}

test "a spot check settles just the stations that it measured again" {
  with_north(ann => {
    _ = upload(ann, Sent { rows: "0,-1100,-900 2,-1100,-900 4,-1100,-900", measured: "" })
    _ = upload(ann, Sent { rows: "0,-1100,-900 4,-900,-700", day: "2027-02-11", max_step_m: "0" })
    expect work_of(ann) == ["2.00 repeat", "4.00 dig"]
  })
}

test "a re-survey replaces the stretch that it walked, until it's withdrawn" {
  with_north(ann => {
    first = upload(ann, walked("2026-03-01", "F0 F2 F4 F6 F10 F14 F20 F30"))
    expect first.json_at("max_step_m") == "5.00" and first.int_at("replaced_count") == 0
    expect upload(ann, walked("2026-06-01", "P1 P4 P9 P14.01 P19")).int_at("replaced_count") == 3
    expect chainages_in(ann, :profile) == "0.00 1.00 4.00 9.00 10.00 14.00 14.01 19.00 20.00 30.00"
    expect chainages_in(ann, :dig) == "0.00 10.00 14.00 20.00 30.00"
    expect archive_of(ann, "survey=1", marks) == [
      "0.00 current null", "2.00 replaced 2", "4.00 replaced 2", "6.00 replaced 2",
      "10.00 current null", "14.00 current null", "20.00 current null", "30.00 current null",
    ]

    // Neither unverified timing nor a spot check covers anything.
    untimed = upload(ann, Sent { ..walked("2026-06-02", "P19 P21"), measured: "" })
    spot_check = upload(ann, Sent { ..walked("2026-06-02", "P29 P31"), max_step_m: "0" })
    expect untimed.int_at("replaced_count") == 1 and spot_check.int_at("replaced_count") == 0
    expect chainages_in(ann, :dig) == "0.00 10.00 14.00 20.00 30.00"
    expect chainages_in(ann, :repeat) == "19.00 21.00"

    // A suspect reading neither breaks a step nor bridges one.
    patchy = upload(ann, walked("2026-06-03", "P9.5 X11 P13 X15 P18.5"))
    expect patchy.int_at("replaced_count") == 1
    expect chainages_in(ann, :dig) == "0.00 14.00 20.00 30.00"
    expect chainages_in(ann, :repeat) == "11.00 15.00 19.00 21.00"

    // A late upload covers what was walked before it, even with readings that are replaced.
    late = upload(ann, Sent { ..walked("2026-04-01", "F3 F12 F22"), max_step_m: "10" })
    expect late.int_at("outranked_count") == 2 and late.int_at("replaced_count") == 2
    expect chainages_in(ann, :dig) == "0.00 22.00 30.00"
    expect archive_of(ann, "survey=6", marks)
      == ["3.00 replaced 2", "12.00 replaced 5", "22.00 current null"]
    expect archive_of(ann, "survey=1", marks) == [
      "0.00 current null", "2.00 replaced 2", "4.00 replaced 6", "6.00 replaced 6",
      "10.00 replaced 6", "14.00 replaced 6", "20.00 replaced 6", "30.00 current null",
    ]

    chief = log_in("chief")
    expect withdraw(chief, 2).status() == 200
    expect chainages_in(ann, :dig) == "0.00 2.00 3.00 22.00 30.00"
    expect withdraw(chief, 6).status() == 200

    for _ in 0..2 {
      expect chainages_in(ann, :dig) == "0.00 2.00 4.00 6.00 14.00 20.00 30.00"
      expect archive_of(ann, "survey=1", marks).filter(mark => not mark.ends_with("current null"))
        == ["10.00 replaced 5"]
      expect (archive_of(ann, "survey=2", marks) + archive_of(ann, "survey=6", marks)).count(
        mark => mark.ends_with("withdrawn null")
      ) == 8
      expect lines_of(ann.get("/pipelines/north/surveys"), "surveys", "max_step_m")
        == ["5.00", "5.00", "5.00", "0.00", "5.00", "10.00"]
      power_loss()
      start([])
    }
  })
}

// The service searches surveys in groups, and the model's runs are too short to fill one.
test "a reading's replacement is found among a hundred surveys" {
  // Each is a day, a number, and the two chainages that it measured, in no order along the line.
  surveys =
    List.filled_by(100, i => (1 + i * 11 % 28, i + 1, i * 37 % 150, i * 37 % 150 + 1 + i % 5))
  with_north(ann => {
    for (day, _, from, to) in surveys {
      expect upload(ann, walked("2026-01-{day.zero_pad(2)}", "F{from} F{to}")).status() == 201
    }

    var current = List<Int>()
    for survey in surveys {
      var expected = List<Text>()
      for at in [survey.2, survey.3] {
        replacing = surveys.filter(other => other > survey and other.2 <= at <= other.3)
        if replacing.min() is some(first) {
          expected.push("{at}.00 replaced {first.1}")
        } else {
          expected.push("{at}.00 current null")
          current.push(at)
        }
      }

      expect archive_of(ann, "survey={survey.1}", marks) == expected
    }

    expect chainages_in(ann, :dig) == current.sorted().map(at => "{at}.00").join(" ")
  })
}

// ## An upload's counts

test "an upload's reply counts the readings that lost to a later walk" {
  with_north(ann => {
    _ = upload(ann, Sent { rows: "1,-1100,-900 2,-1100,-900", day: "2026-06-01" })
    _ = upload(ann, Sent { rows: odd_rows, columns: with_depolarized, day: "2026-06-02" })

    rows = "1,-900,-700 2,-900,-700 30,-900,-700"
    early = upload(ann, Sent { rows, day: "2026-01-05" })
    expect early.status() == 201 and early.int_at("outranked_count") == 2
    expect early.json_at("ignored_columns") == "[]"
    expect chainages_in(ann, :dig) == "15.00 18.00 30.00"

    expect upload(ann, Sent { rows, day: "2026-06-01" }).int_at("outranked_count") == 0
    expect chainages_in(ann, :dig) == "1.00 2.00 15.00 18.00 30.00"
  })
}

test "an upload's reply counts the readings that it took off the dig list" {
  with_north(ann => {
    morning = walked("2026-08-01", "P10 P12.5 P15")
    spot_check = Sent { ..walked("2026-08-01", "11,-1100,-700"), max_step_m: "0" }
    expect counts_in(upload(ann, Sent { ..morning, measured: "" })) == Counts {}
    expect counts_in(upload(ann, spot_check)) == Counts {}
    expect counts_in(upload(ann, morning)) == Counts { replaced: 4, replaced_dig: 1 }
    expect chainages_in(ann, :dig) == ""
    expect counts_in(upload(ann, spot_check)) == Counts {}
    expect chainages_in(ann, :dig) == "11.00"

    expect counts_in(upload(ann, walked("2026-07-01", "P11"))) == Counts { outranked: 1 }

    // It's counted whatever replaces it.
    one_dig = Counts { replaced: 1, replaced_dig: 1 }
    expect counts_in(upload(ann, walked("2026-08-01", "11,-1100,-710"))) == one_dig
    expect chainages_in(ann, :dig) == "11.00"
    expect counts_in(upload(ann, walked("2026-08-01", "X11"))) == one_dig
    expect chainages_in(ann, :dig) == "" and chainages_in(ann, :repeat) == "11.00"
  })
}

// ## Withdrawals

test "withdrawing a mistaken survey brings back the readings that it replaced" {
  with_north(ann => {
    _ = upload(ann, Sent { rows: "0,-900,-700" })
    _ = upload(ann, Sent { rows: "0,-1100,-900 2,-1100,-900" })
    expect work_of(ann) == []

    chief = log_in("chief")
    expect withdraw(ann, 2).status() == 403
    expect withdraw(chief, 3).status() == 404
    expect withdraw(chief, 2, reason: "").status() == 400
    withdrawn = withdraw(chief, 2)
    expect withdrawn.status() == 200 and withdrawn.is_time_near("withdrawal.at", 0s)
    expect withdraw(chief, 2).status() == 409

    expect profile_of(ann) == ["0.00 failed 1"]
    expect archive_of(ann)
      == ["0.00 -700.00 1 current", "0.00 -900.00 2 withdrawn", "2.00 -900.00 2 withdrawn"]
    expect ann.get("/pipelines/north/surveys").text_at("surveys.1.withdrawal.by") == "chief"
  })
}

test "an unverified survey outranks an earlier walk, until it's withdrawn" {
  with_north(ann => {
    _ = upload(ann, Sent { rows: "0,-1100,-900", day: "2027-02-11", measured: "" })
    expect upload(ann, Sent { rows: "0,-900,-700" }).int_at("outranked_count") == 1
    expect withdraw(log_in("chief"), 1).status() == 200
    expect upload(ann, Sent { rows: "0,-900,-700" }).int_at("outranked_count") == 0
  })
}

test "a withdrawal's reason may have 1,000 letters, and no more" {
  with_north(ann => {
    _ = upload(ann, walked("2026-09-01", "2,-1100,-700 22,-1100,-700"))
    chief = log_in("chief")
    expect withdraw(chief, 1, reason: "x".repeat(1_001)).status() == 400
    expect withdraw(chief, 1, reason: "x".repeat(1_000)).status() == 200
  })
}
