// Accounts and sessions. Nobody signs up by themselves: an admin makes each account.
import error
import json { Json }
import server/account
import server/http { Anyone, Created, NoLimit, Reply, Request, Response, SignedIn, Staff }
import server/members
import server/verbs { Verbs }
import ./state { admin_rank, database, Role }

pub fn add_routes(edit router: http.Router<Text>) {
  router.write("POST /logout", log_out)
  router.write("POST /accounts/:name/disable", disable)
  router.write("POST /accounts/:name/enable", enable)

  // These hash a password, so they get a longer time limit.
  router.with(members.slow, group => {
    group.write("POST /login", log_in)
    group.write("POST /accounts", create)
    group.write("PUT /accounts/:name/password", reset_password)
    group.write("PUT /me/password", change_password)
  })
}

// Accounts are never removed, so a stored id always has a name.
pub fn name_of(id: Str) -> Text {
  database.members().get(id)?.name else panic("an account is missing")
}

// The rank for a new admin. server/members lets an admin manage just the accounts of a lower rank,
// so this is above everyone's, even those who are disabled.
pub fn next_rank() -> Int {
  database.members().list().items.map(member => member.role + 1).max() else admin_rank
}

// server/members limits guesses itself.
fn log_in(_: Anyone<NoLimit>, request: Request) -> Response {
  members.log_in_by_name(request, database)
}

fn log_out(caller: SignedIn<Text>, request: Request) -> Response {
  members.log_out(request, caller, database)
}

data NewAccount is Json { name: Text, password: Text, role: Role }
data AccountView is Json { name: Text, role: Role }

fn create(admin: Staff<Text>, request: Request, new: NewAccount) -> Response {
  password = members.hash_password(new.password, database)
  database.write(request, admin, (state, tx) => {
    member = members.add_account(edit tx, new.name, password, database)
    state.roles.insert(member.id, new.role)

    // The admin vouches for a name that's an email address, which otherwise couldn't be looked up.
    if member.unconfirmed {
      members.confirm_address(edit tx, member.id, member.name, members.as_staff(admin), database)
    }

    Created(AccountView { name: member.name, role: new.role }).respond()
  })
}

fn disable(admin: Staff<Text>, request: Request, name: Str) -> Response {
  database.write(request, admin, (_, tx) => {
    member = error.found(tx.members.by_name(name))
    members.disable(edit tx, member.id, members.as_staff(admin), database)
    http.empty(204)
  })
}

fn enable(admin: Staff<Text>, request: Request, name: Str) -> Response {
  database.write(request, admin, (_, tx) => {
    member = error.found(tx.members.by_name(name))
    members.enable(edit tx, member.id, members.as_staff(admin), database)
    http.empty(204)
  })
}

data PasswordReset is Json { password: Text }

fn reset_password(
  admin: Staff<Text>,
  request: Request,
  name: Str,
  reset: PasswordReset,
) -> Response {
  password = members.hash_password(reset.password, database)
  database.write(request, admin, (_, tx) => {
    member = error.found(tx.members.by_name(name))
    members.set_password(edit tx, member.id, password, members.as_staff(admin), database)
    http.empty(204)
  })
}

data PasswordChange is Json { old_password: account.Password, password: account.Password }

// This ends all of the caller's sessions, and the library adds a new token to the response.
fn change_password(caller: SignedIn<Text>, request: Request, change: PasswordChange) -> Response {
  members.new_password(request, caller, change.old_password, change.password, database, (_, _) => {
    http.json(200, json.object().finish())
  })
}
