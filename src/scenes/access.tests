// What strangers, disabled accounts and engineers can't see or do, on any route.
import json
import server/access_test { Customer }
import server/request_search
import server/scenarios { anonymous }
import server/two_worlds
import ../main { with_server }
import ./helpers { Sent, disable, log_in, new_engineer, register, restart_for, upload }

with scenarios

test "nobody outside the company can tell what a survey found" {
  set_time_limit(5m)
  two_worlds.run(with_server, worlds => {
    (ann, signed_out, disabled) = (new_engineer("ann"), new_engineer("cy"), new_engineer("bo"))
    expect signed_out.post("/logout", "").status() == 204
    expect log_in("chief").post("/engineers/bo/disable", "").status() == 204
    former_admin = log_in("chief")
    restart_for("deputy")
    expect disable(log_in("deputy"), "chief").status() == 204
    expect register(ann, "north").status() == 201
    _ = worlds.secretly(
      owner: ann,
      outsiders: [anonymous(), signed_out, disabled, former_admin],
      () => upload(ann, Sent { rows: "0,-1100,-900 2,-900,-700" }),
    )
  })
}

// The next two tests find each route by themselves, including any that's added later. If they can't
// make a request to one work, send it one here.
fn set_up_team(name: Str) -> Customer {
  (engineer, spare, chief) = (new_engineer(name), new_engineer("{name}-spare"), log_in("chief"))
  _ = register(engineer, name)
  for _ in 0..2 {
    _ = upload(engineer, Sent { rows: "0,-1100,-900 2,-900,-700", pipeline: name })
  }

  _ = chief.post("/pipelines/{name}/surveys/1/withdraw", `{"reason":"It was sent twice."}`)
  change =
    json.object().put("old_password", "{name}-spare password").put("new_password", "a new secret")
  _ = log_in("{name}-spare").post("/password", change.finish())
  _ = chief.post("/engineers/{name}-spare/disable", "")

  Customer {
    people: [engineer],
    staff: [chief],
    staff_only: ["/engineers/*", "/pipelines/:pipeline/surveys/:number/withdraw"],
    refused: [(spare, "/* except /login /healthz")],
  }
}

test "strangers are kept out, and engineers out of the admin's routes" {
  set_time_limit(5m)
  access_test.run(with_server, set_up_team, [:shared("/*")])
}

test "no sequence of requests breaks a rule or panics" (seed: request_search.Seed) {
  request_search.run(with_server, seed, set_up_team)
}
