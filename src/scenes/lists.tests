// The profile, the work lists, their sheets and the archive: what each has, and its pages.
import server/scenarios { power_loss, start }
import ./helpers {
  Sent, archive_of, log_in, pages_of, profile_of, register, sheet_lines, upload, with_north,
  withdraw, work_of,
}

with scenarios

const header =
  "chainage_m,on_mv,off_mv,depolarized_mv,verdict,criterion,timing,action,survey,surveyed_on"

// ## What each list has

test "a profile can be cut to a stretch and read in pages" {
  with_north(ann => {
    _ = register(ann, "north-2")
    _ = upload(ann, Sent { rows: "1,-900,-700 9,-900,-700", pipeline: "north-2" })
    _ = upload(ann, Sent { rows: "0,-1100,-900 1,-1100,-900 2,-1100,-900 3,-1100,-900" })
    expect profile_of(ann, "from_m=1&to_m=2") == ["1.00 passed 1", "2.00 passed 1"]
    expect profile_of(ann, "from_m=2.01") == ["3.00 passed 1"]

    next = ann.get("/pipelines/north/profile?to_m=2&limit=2").text_at("next")
    expect profile_of(ann, "to_m=2&limit=2&cursor={next}") == ["2.00 passed 1"]

    expect ann.get("/pipelines/north/profile?from_m=2&to_m=1").status() == 400
    expect ann.get("/pipelines/south/profile").status() == 404
  })
}

test "a long profile is compressed for a client that accepts it" {
  with_north(ann => {
    _ = upload(ann, Sent { rows: List.filled_by(200, i => "{i},-1100,-900").join(" ") })
    plain = ann.get("/pipelines/north/profile")
    packed = ann.with_header("accept-encoding", "gzip").get("/pipelines/north/profile")
    expect packed.header("content-encoding") == "gzip"
    expect packed.bytes().size * 10 < plain.bytes().size
  })
}

test "failed stations are listed for digging, and unverified ones for a repeat" {
  with_north(ann => {
    _ = upload(ann, Sent { rows: "0,-1100,-900 2,-1100,-800 6,-1100,-900 8,-900,-700" })
    _ = upload(ann, Sent { rows: "4,-1100,-900 5,-900,-700", measured: "" })
    expect work_of(ann) == ["2.00 dig", "4.00 repeat", "5.00 repeat", "8.00 dig"]
    expect work_of(ann, "action=dig") == ["2.00 dig", "8.00 dig"]
    expect work_of(ann, "action=repeat&from_m=5") == ["5.00 repeat"]
    expect ann.get("/pipelines/north/work-list?action=digg").status() == 400

    next = ann.get("/pipelines/north/work-list?action=dig&limit=1").text_at("next")
    expect work_of(ann, "action=dig&cursor={next}") == ["8.00 dig"]
  })
}

test "verdicts and the dig list are exported as CSV" {
  with_north(ann => {
    _ = upload(ann, Sent { rows: "0,-1100,-900 2.5,-1100,-800" })
    _ = upload(ann, Sent { rows: "5,-1100,-900", measured: "" })
    passed = "0.00,-1100.00,-900.00,,passed,instant_off_850_mv,verified,,1,2027-02-10"
    dig = "2.50,-1100.00,-800.00,,failed,instant_off_850_mv,verified,dig,1,2027-02-10"
    again = "5.00,-1100.00,-900.00,,unverified,instant_off_850_mv,not_measured,repeat,2,2027-02-10"

    expect sheet_lines(ann.get("/pipelines/north/verdicts.csv")) == [header, passed, dig, again]
    expect sheet_lines(ann.get("/pipelines/north/verdicts.csv?to_m=1")) == [header, passed]
    expect sheet_lines(ann.get("/pipelines/north/work-list.csv")) == [header, dig, again]
    expect sheet_lines(ann.get("/pipelines/north/work-list.csv?from_m=3")) == [header, again]

    dig_list = ann.get("/pipelines/north/work-list.csv?action=dig")
    expect sheet_lines(dig_list) == [header, dig]
    expect dig_list.header("content-disposition").contains("north-dig-list.csv")
    expect ann.get("/pipelines/south/work-list.csv").status() == 404
  })
}

test "a pipeline with no survey has sheets of just the header row, named after it" {
  (route, name) = each(
    ("verdicts.csv", "bare-verdicts.csv"),
    ("work-list.csv", "bare-work-list.csv"),
    ("work-list.csv?action=repeat", "bare-repeat-list.csv"),
  )
  with_north(ann => {
    expect register(ann, "bare").status() == 201
    sheet = ann.get("/pipelines/bare/{route}")
    expect sheet_lines(sheet) == [header]
    expect sheet.header("content-disposition").contains("filename=\"{name}\"")
  })
}

test "replaced readings stay in the archive, by chainage and then by date" {
  with_north(ann => {
    _ = upload(ann, Sent { rows: "0,-1100,-901 2,-1100,-902" })
    _ = upload(ann, Sent { rows: "2,-1100,-703 4,-1100,-704", day: "2027-02-11" })
    _ = upload(ann, Sent { rows: "2,-1100,-805", day: "2026-05-01" })
    power_loss()
    start([])

    at_two: List<Text> = [
      "2.00 -805.00 3 replaced",
      "2.00 -902.00 1 replaced",
      "2.00 -703.00 2 current",
    ]
    expect archive_of(ann).size == 5
    expect archive_of(ann, "from_m=2&to_m=2") == at_two
    expect archive_of(ann, "survey=1") == ["0.00 -901.00 1 current", "2.00 -902.00 1 replaced"]
    expect archive_of(ann, "survey=1&from_m=3") == []
    expect ann.get("/pipelines/north/archive?survey=4").status() == 404

    next = ann.get("/pipelines/north/archive?limit=2").text_at("next")
    expect archive_of(ann, "limit=2&cursor={next}") == at_two[1..]
  })
}

test "a list that names no stretch reaches both ends of the pipeline" {
  with_north(ann => {
    _ = upload(ann, Sent { rows: "100000000,-900,-700 -100000000,-900,-700" })
    for (route, list) in [
      ("profile", "stations"),
      ("work-list", "stations"),
      ("archive", "readings"),
    ] {
      expect pages_of(ann, "/pipelines/north/{route}?limit=1", list, "chainage_m")
        == [["-100000000.00"], ["100000000.00"]]
    }
  })
}

test "no list answers a mistaken request with nothing to do" {
  with_north(ann => {
    for list in ["profile", "work-list", "verdicts.csv", "work-list.csv", "archive"] {
      expect ann.get("/pipelines/south/{list}").status() == 404
      expect ann.get("/pipelines/north/{list}?from_m=2&to_m=1.99").status() == 400
    }
  })
}

// ## Pages

test "a page's limit is 1 to 100,000" {
  with_north(ann => {
    _ = upload(ann, Sent { rows: "2,-1100,-700 22,-1100,-700" })
    for list in ["profile", "work-list", "archive"] {
      for (limit, status) in [(100_000, 200), (0, 400), (100_001, 400)] {
        expect ann.get("/pipelines/north/{list}?limit={limit}").status() == status
      }
    }
  })
}

test "a pipeline's surveys are read in pages, by number, with their withdrawals" {
  with_north(ann => {
    _ = register(ann, "north-2")
    _ = upload(ann, Sent { rows: "0,-1100,-900", pipeline: "north-2" })
    for _ in 0..11 { _ = upload(ann, Sent { rows: "0,-1100,-900" }) }
    expect withdraw(log_in("chief"), 10).status() == 200

    expect pages_of(ann, "/pipelines/north/surveys?limit=4", "surveys", "number")
      == [["1", "2", "3", "4"], ["5", "6", "7", "8"], ["9", "10", "11"]]
    last = pages_of(ann, "/pipelines/north/surveys?limit=4", "surveys", "withdrawal")[2]
    expect last[0] == "null" and last[1].contains("It was the south line.") and last[2] == "null"
    expect ann.get("/pipelines/south/surveys").status() == 404
  })
}

test "an upload between two pages makes the list skip or repeat no station" {
  with_north(ann => {
    _ = upload(ann, Sent { rows: "-4,-900,-700 -2.5,-900,-700 0,-900,-700" })
    next = ann.get("/pipelines/north/work-list?limit=2").text_at("next")

    // The first page's last station leaves the list, and new ones come on either side of it.
    _ = upload(ann, Sent { rows: "-3,-900,-700 -2.5,-1100,-900 -2.49,-900,-700" })
    expect work_of(ann, "cursor={next}") == ["-2.49 dig", "0.00 dig"]
    expect work_of(ann, "cursor={next}&from_m=0") == ["0.00 dig"]
    expect work_of(ann, "cursor={next}&to_m=-3") == []
  })
}

test "a cursor that isn't this list's gets the first page, and hides no station" {
  with_north(ann => {
    _ = register(ann, "north-2")
    for pipeline in ["north", "north-2"] {
      _ = upload(ann, Sent { rows: "0,-900,-700 2,-900,-700", pipeline })
    }

    for cursor in [
      ann.get("/pipelines/north-2/work-list?limit=1").text_at("next"),
      ann.get("/pipelines/north/archive?limit=1").text_at("next"),
      "nonsense",
      "1",
    ] {
      expect work_of(ann, "cursor={cursor}") == ["0.00 dig", "2.00 dig"]
    }
  })
}
