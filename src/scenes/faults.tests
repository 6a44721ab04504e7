// Requests that race each other, and that meet crashes and disk faults.
import tasks
import server/scenarios { Reply, TestClient, power_loss, start }
import ./helpers {
  Sent, answer_to, archive_of, log_in, profile_of, stations_in, survey_count, upload, with_north,
  withdraw,
}

with scenarios

// The three surveys share the station at 0 m. Each has one more that the later ones cover, and one
// that they don't.
fn upload_day(engineer: TestClient, i: Int) -> Reply {
  rows = [0, i + 1, 10 * (i + 1)].map(at => "{at},-1100,-90{i}").join(" ")
  upload(engineer, Sent { rows, day: "2027-02-1{i}" })
}

test "overlapping uploads and a withdrawal give one profile, in any order" {
  with_north(ann => {
    _ = upload(ann, Sent { rows: "0,-900,-700 4,-900,-700", day: "2027-02-20" })
    chief = log_in("chief")
    statuses = simulate(only: [], () => tasks.map_index(5, i => {
      (if i < 3 { upload_day(ann, i) } else { withdraw(chief, 1) }).status()
    }))

    expect statuses.sorted() == [200, 201, 201, 201, 409]
    expect stations_in(ann, :profile, "chainage_m off_mv")
      == ["0.00 -902.00", "3.00 -902.00", "10.00 -900.00", "20.00 -901.00", "30.00 -902.00"]
    expect archive_of(ann).size == 11
  })
}

test "whatever fails, an acknowledged survey is kept, and none is half saved" {
  with_north(ann => {
    replies = simulate(() => tasks.map_index(3, i => upload_day(ann, i)))

    for i, reply in replies {
      if reply.end is not :status(201) { continue }
      kept = archive_of(ann, "survey={reply.int_at("number")}", "off_mv")
      expect kept == ["-90{i}.00", "-90{i}.00", "-90{i}.00"]
    }

    saved = survey_count(ann)
    expect archive_of(ann).size == 3 * saved
    expect profile_of(ann).size == if saved == 0 { 0 } else { saved + 2 }
  })
}

test "whatever fails, a key saves one survey, and only its retry is already done" {
  with_north(ann => {
    offs = ["-900.00", "-900.00", "-700.00"]
    tries = offs.map(off => Sent { rows: "10,-1100,{off}", key: "k1" })
    replies = simulate(() => tasks.map_index(3, i => upload(ann, tries[i])))
    power_loss()
    start([])

    kept = archive_of(ann, fields: "off_mv")
    expect kept.size <= 1
    for i, reply in replies {
      if reply.end is :status(201) { expect kept == [offs[i]] }
      if reply.end is :status(409) {
        expect kept.size == 1
        expect reply.text_at("error")
          == if kept[0] == offs[i] { "already_done" } else { "key_reused" }
      }
    }

    expect answer_to(ann, tries[0]) == match kept.first() {
      none => "201 1"
      some(off) => if off == offs[0] { "409 already_done" } else { "409 key_reused" }
    }
  })
}
