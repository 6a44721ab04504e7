// Adding, disabling and listing accounts, and their sessions and passwords.
import tasks
import server/scenarios { anonymous, as_user, move_clock, power_loss, start }
import ../main { with_old_admins, with_server }
import ./helpers {
  Sent, disable, lines_of, log_in, login_of, new_engineer, pages_of, register, restart_for, upload,
  with_north, withdraw,
}

with scenarios

// ## Engineers

test "only an admin adds an engineer, and a disabled one is shut out" {
  with_server(() => {
    ann = new_engineer("ann")
    expect anonymous().post("/engineers", login_of("eve")).status() == 401
    expect ann.post("/engineers", login_of("eve")).status() == 403
    expect ann.post("/engineers/chief/disable", "").status() == 403

    expect log_in("chief").post("/engineers/ann/disable", "").status() == 204
    expect ann.get("/pipelines").status() == 401
    expect anonymous().post("/login", login_of("ann")).status() == 403
  })
}

test "an engineer who's named by an email address can be disabled too" {
  with_server(() => {
    ann = new_engineer("ann@example.com")
    expect log_in("chief").post("/engineers/ann@example.com/disable", "").status() == 204
    expect ann.get("/pipelines").status() == 401
  })
}

// ## Admins

test "a new admin can shut out an earlier one for good" {
  with_server(() => {
    chief = log_in("chief")
    _ = register(chief, "north")
    _ = upload(chief, Sent { rows: "0,-900,-700" })

    restart_for("deputy")
    deputy = log_in("deputy")
    expect disable(chief, "deputy").status() == 403
    ann = new_engineer("ann")
    expect disable(deputy, "deputy").status() == 403
    expect disable(deputy, "chief").status() == 204

    for _ in 0..2 {
      expect chief.get("/pipelines").status() == 401
      expect withdraw(chief, 1).status() == 401
      expect anonymous().post("/login", login_of("chief")).status() == 403
      power_loss()
      restart_for("chief")
    }

    expect withdraw(deputy, 1).status() == 200
    expect ann.get("/pipelines/north/surveys").text_at("surveys.0.uploaded_by") == "chief"
  })
}

test "an admin can disable just the admins who were added before them" {
  // Neither their names nor the clock, which is set back, give the order they were added in.
  admins = ["chief", "bea", "zoe", "abe@example.com"]
  (caller, target) = (each(0..4), each(0..4))
  with_old_admins(() => {
    ann = new_engineer("ann")
    for name in admins[2..] {
      move_clock(-24h)
      restart_for(name)
    }

    restart_for("chief")
    (by, other) = (log_in(admins[caller]), log_in(admins[target]))

    expect disable(ann, admins[target]).status() == 403
    expect disable(by, admins[target]).status() == if target < caller { 204 } else { 403 }
    expect other.get("/pipelines").status() == if target < caller { 401 } else { 200 }
    expect disable(by, "ann").status() == 204
  })
}

test "admins who all disable each other at once leave just the last one" {
  admins = ["chief", "deputy", "third"]
  with_server(() => {
    for name in admins[1..] { restart_for(name) }
    clients = admins.map(name => log_in(name))
    _ = simulate(only: [], () => tasks.map_index(9, i => disable(clients[i / 3], admins[i % 3])))
    expect clients.map(client => client.get("/pipelines").status()) == [401, 401, 200]
  })
}

// ## Sessions and passwords

test "signing out ends that session for good, and no other" {
  with_server(() => {
    (laptop, phone) = (new_engineer("ann"), log_in("ann"))
    expect laptop.post("/logout", "").status() == 204
    for _ in 0..2 {
      expect laptop.get("/pipelines").status() == 401
      expect register(laptop, "north").status() == 401
      expect phone.get("/pipelines").body == `{"pipelines":[],"next":null}`
      power_loss()
      start([])
    }
  })
}

test "a new password needs the old one, and ends the sessions that it began" {
  with_server(() => {
    (laptop, phone) = (new_engineer("ann"), log_in("ann"))
    guess = `{"old_password":"a wrong guess","new_password":"only eve knows"}`
    expect phone.post("/password", guess).status() == 403

    change = `{"old_password":"ann password","new_password":"only ann knows"}`
    renewed = as_user("ann").with_login(laptop.post("/password", change))
    expect phone.get("/pipelines").status() == 401
    expect laptop.get("/pipelines").status() == 401
    expect renewed.get("/pipelines").status() == 200
  })
}

test "an engineer can replace the password that the admin chose" {
  with_server(() => {
    change = `{"old_password":"ann password","new_password":"only ann knows"}`
    expect new_engineer("ann").post("/password", change).status() == 200
    expect anonymous().post("/login", login_of("ann")).status() == 401
    expect anonymous().post("/login", `{"name":"ann","password":"only ann knows"}`).status() == 200
  })
}

// ## The list of accounts

test "an admin is given every account once, whole or in pages" {
  with_server(() => {
    (ann, _) = (new_engineer("ann"), new_engineer("bob"))
    chief = log_in("chief")
    expect disable(chief, "bob").status() == 204

    fields = "name role disabled"
    accounts: List<Text> = ["chief 1 false", "ann 0 false", "bob 0 true"]
    expect lines_of(chief.get("/engineers"), "engineers", fields) == accounts
    expect pages_of(chief, "/engineers?limit=1", "engineers", fields)
      == accounts.chunks(1).map(page => copy page)
    expect chief.get("/engineers").json_at("engineers.1")
      == `{"name":"ann","role":0,"disabled":false}`
    for limit in [0, 1_001] { expect chief.get("/engineers?limit={limit}").status() == 400 }

    expect ann.get("/engineers").status() == 403
    expect anonymous().get("/engineers").status() == 401
  })
}

test "a new admin finds all the accounts, whatever the clock or the cursor says" {
  with_north(ann => {
    move_clock(-24h)
    _ = new_engineer("bo@example.com")
    restart_for("deputy")
    deputy = log_in("deputy")
    expect disable(deputy, "chief").status() == 204

    accounts = lines_of(deputy.get("/engineers"), "engineers", "name role disabled")
    expect accounts.sorted()
      == ["ann 0 false", "bo@example.com 0 false", "chief 1 true", "deputy 2 false"]

    power_loss()
    start([])
    _ = register(ann, "south")
    for cursor in ["", "nonsense", "zzzz", ann.get("/pipelines?limit=1").text_at("next")] {
      page = deputy.get("/engineers?cursor={cursor}")
      expect lines_of(page, "engineers", "name role disabled") == accounts
    }
  })
}
