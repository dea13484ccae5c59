// Logging in, and managing accounts. Nobody signs up by themselves, and no account is renamed or
// removed, since an account's name decides whose jobs it sees.
import error
import json { Json }
import server/account { Password }
import server/http { Anyone, Created, NoLimit, Reply, Request, Response, SignedIn, Staff }
import server/members { Member }
import server/verbs { Verbs }
import ./access
import ./names { Name }
import ./roles { Role }
import ./state { database }
import ./wire { Paging }

pub fn add_routes(edit router: http.Router<Text>) {
  router.read("GET /accounts", list)
  router.write("POST /logout", log_out)

  // These hash a password, so they get a longer time limit.
  router.with(members.slow, group => {
    group.write("POST /login", log_in)
    group.write("PUT /me/password", change_password)
    group.write("POST /accounts", create)
    group.write("PATCH /accounts/:name", change)
  })
}

data AccountView is Json { name: Text, role: Role, disabled: Bool }

fn view(member: Member) -> AccountView {
  AccountView { name: member.name, role: roles.of_rank(member.role), disabled: member.disabled }
}

data AccountPage is Json { accounts: List<AccountView>, next: Text? }

fn list(_: Staff<Text>, paging: Paging) -> AccountPage {
  page = database.members().list(paging.cursor, paging.limit)
  AccountPage { accounts: page.items.map(member => view(member)), next: page.next }
}

data Credentials is Json { name: Text, password: Password }

// server/members limits the rate of this one itself, and adds the token to the response.
fn log_in(_: Anyone<NoLimit>, request: Request, given: Credentials) -> Response {
  login = members.Login(given.name, given.password)
  members.log_in(request, login, database, (_, member) => http.json_of(200, view(member)))
}

fn log_out(caller: SignedIn<Text>, request: Request) -> Response {
  members.log_out(request, caller, database)
}

data NewPassword is Json { old_password: Password, password: Password }

fn change_password(caller: SignedIn<Text>, request: Request, given: NewPassword) -> Response {
  members.new_password(
    request,
    caller,
    given.old_password,
    given.password,
    database,
    (_, member) => { http.json_of(200, view(member)) },
  )
}

data NewAccount is Json { name: Name, password: Text, role: Role }

fn create(admin: Staff<Text>, request: Request, new: NewAccount) -> Response {
  hash = members.hash_password(new.password, database)
  database.write(request, admin, (_, tx) => {
    member = members.add_account(edit tx, names.user_key(new.name), hash, database)
    members.set_role(edit tx, member.id, new.role.rank, members.as_staff(admin), database)
    Created(AccountView { name: member.name, role: new.role, disabled: false }).respond()
  })
}

data AccountChanges is Json { role: Role?, password: Text?, disabled: Bool? }

// `name` isn't a Name, since ADMIN_NAME allows more, such as an email address.
fn change(admin: Staff<Text>, request: Request, name: Str, changes: AccountChanges) -> Response {
  hash = changes.password.map(password => members.hash_password(password, database))
  database.write(request, admin, (_, tx) => {
    account = error.found(tx.members.by_name(name))
    access.require_outranks(admin, account)
    id = account.id
    permission = members.as_staff(admin)
    if hash is some(new_hash) {
      members.set_password(edit tx, id, new_hash, permission, database)
    }

    match changes.disabled {
      some(true) => members.disable(edit tx, id, permission, database)
      some(false) => members.enable(edit tx, id, permission, database)
      none => {}
    }

    // This comes last, since an admin can't edit an account that has become their equal.
    if changes.role is some(role) {
      members.set_role(edit tx, id, role.rank, permission, database)
    }

    http.json_of(200, view(tx.members.get(id) else panic("the account was just found")))
  })
}
