// The accounts of volunteers and coordinators. Nobody can sign themselves up, since every account
// can look up where displaced families eat.
import json { Json }
import server/account { Password }
import server/http { Anyone, Created, NoLimit, Reply, Request, Response, SignedIn, Staff }
import server/members
import server/saved_state { Tx }
import server/verbs { Verbs }
import /src/state { database, Role }

pub fn add_routes(edit router: http.Router<Text>) {
  router.write("POST /logout", log_out)
  router.read("GET /accounts", list)
  router.write("DELETE /accounts/:id", disable)

  // These hash a password, so they get a longer time limit.
  router.with(members.slow, group => {
    group.write("POST /login", log_in)
    group.write("POST /password", change_password)
    group.write("POST /accounts", add)
  })
}

// server/members limits logins itself.
fn log_in(_: Anyone<NoLimit>, request: Request) -> Response {
  members.log_in_by_name(request, database)
}

fn log_out(caller: SignedIn<Text>, request: Request) -> Response {
  members.log_out(request, caller, database)
}

data AccountView is Json { id: Text, name: Text, role: Role, disabled: Bool = false }

fn account_view(member: members.Member) -> AccountView {
  role = Role.all.first_where(role => role.rank == member.role) else panic("a rank is a Role's")
  AccountView { id: member.id, name: member.name, role, disabled: member.disabled }
}

data PasswordChange is Json { old_password: Password, new_password: Password }

fn change_password(caller: SignedIn<Text>, request: Request, change: PasswordChange) -> Response {
  members.new_password(
    request,
    caller,
    change.old_password,
    change.new_password,
    database,
    (_, member) => { http.json_of(200, account_view(member)) },
  )
}

data NewAccount is Json { name: Text, password: Text, role: Role }

// server/members refuses a role above the caller's own.
fn add(caller: Staff<Text>, request: Request, new: NewAccount) -> Response {
  hash = members.hash_password(new.password, database)
  database.write(request, caller, (_, tx) => {
    member = members.add_account(edit tx, new.name, hash, database)
    members.set_role(edit tx, member.id, new.role.rank, members.as_staff(caller), database)
    Created(AccountView { id: member.id, name: member.name, role: new.role }).respond()
  })
}

data AccountList is Json { accounts: List<AccountView> }

fn list(_: Staff<Text>) -> AccountList {
  AccountList { accounts: database.members().list().items.map(account_view) }
}

// The account is kept, so that its past decisions still have a name.
fn disable(caller: Staff<Text>, request: Request, id: Str) -> Response {
  database.write(request, caller, (_, tx) => {
    permission = if is_fellow_admin(tx, id) {
      members.allowed_by_app()
    } else {
      members.as_staff(caller)
    }

    members.disable(edit tx, id, permission, database)
    http.empty(204)
  })
}

// `as_staff` only covers lower roles. One admin always remains, since the caller is another, and
// the store refuses the change of a caller who has been disabled meanwhile.
fn is_fellow_admin(tx: Tx, id: Str) -> Bool {
  tx.role == Role.admin.rank and id != tx.user_id and tx.members.get(id)?.role == tx.role
}
