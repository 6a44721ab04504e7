// Accounts. Nobody signs up alone, since an upload decides which stations get dug. Admins come from
// the settings. They add and disable the engineers, and a later one can disable an earlier one.
import error
import json { Json }
import server/account { Password }
import server/http { Anyone, NoLimit, Request, Response, SignedIn, Staff }
import server/members { Members }
import server/verbs { Verbs }
import ./pipelines { Paging }
import ./state { admin_role, database }

pub fn add_routes(edit router: http.Router<Text>) {
  router.read("GET /engineers", list)
  router.write("POST /logout", log_out)
  router.write("POST /engineers/:name/disable", disable_engineer)

  // These hash a password, so they get a longer time limit.
  router.with(members.slow, group => {
    group.write("POST /login", log_in)
    group.write("POST /password", change_password)
    group.write("POST /engineers", add_engineer)
  })
}

// server/members limits the rate of logins itself.
fn log_in(_: Anyone<NoLimit>, request: Request) -> Response {
  members.log_in_by_name(request, database)
}

fn log_out(caller: SignedIn<Text>, request: Request) -> Response {
  members.log_out(request, caller, database)
}

data PasswordChange is Json { old_password: Password, new_password: Password }

fn change_password(caller: SignedIn<Text>, request: Request, change: PasswordChange) -> Response {
  members.new_password(
    request,
    caller,
    change.old_password,
    change.new_password,
    database,
    (_, member) => member.to_response(),
  )
}

data NewEngineer is Json { name: Text, password: Text }

fn add_engineer(admin: Staff<Text>, request: Request, new: NewEngineer) -> Response {
  password = members.hash_password(new.password, database)
  database.write(request, admin, (_, tx) => {
    members.add_account(edit tx, new.name, password, database).to_member().to_response(201)
  })
}

data AccountView is Json { name: Text, role: Int, disabled: Bool }
data AccountPage { engineers: List<AccountView>, next: Text? }
AccountPage is Json { writes_null = true }

// This has every account, so that a new admin can find those that an earlier one added.
fn list(_: Staff<Text>, paging: Paging) -> AccountPage {
  page = database.members().list(paging.cursor, paging.limit)
  engineers =
    page.items.map(it => AccountView { name: it.name, role: it.role, disabled: it.disabled })
  AccountPage { engineers, next: page.next }
}

// Each new admin gets a role above all the others, which is what lets them disable those. The order
// of joining wouldn't do, since it goes by the clock, and that may have been set back.
pub fn next_admin_role(everyone: Members) -> Int {
  highest = everyone.list().items.map(member => member.role).max() else return admin_role
  highest + 1
}

// Older data may have several admins with one role. Only the order of joining tells those apart.
fn earlier_peers(everyone: Members, admin: Staff<Text>) -> List<Text> {
  peers = everyone.list().items.filter(member => member.role == admin.role).map(peer => peer.id)
  copy peers[..peers.find(admin.id) else panic("a caller is a member, and no role changes")]
}

// The account is kept, because its surveys say who uploaded them.
fn disable_engineer(admin: Staff<Text>, request: Request, name: Str) -> Response {
  database.write(request, admin, (_, tx) => {
    // `by_name` would miss an engineer who's named by an email address, which nobody confirms here.
    engineer = error.found(tx.members.any_by_name(name))

    // `as_staff` covers only lower roles, and refuses anyone else with 403.
    permission = if earlier_peers(tx.members, admin).has(engineer.id) {
      members.allowed_by_app()
    } else {
      members.as_staff(admin)
    }

    members.disable(edit tx, engineer.id, permission, database)
    http.empty(204)
  })
}
