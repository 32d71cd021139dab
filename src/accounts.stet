// Signing up, logging in and out, passwords and roles. Accounts are never deleted, since records
// name them.
import error
import json { Json }
import server/account
import server/http { Anyone, NoLimit, Request, Response, SignedIn, Staff }
import server/members
import server/verbs { Verbs }
import ./access { Role }
import ./state { database }

pub fn add_routes(edit router: http.Router<Text>) {
  router.write("POST /logout", log_out)
  router.write("PUT /members/:name/role", set_role)

  // These hash a password, so they get a longer time limit.
  router.with(members.slow, group => {
    group.write("POST /join", join)
    group.write("POST /login", log_in)
    group.write("PUT /password", set_password)
  })
}

// server/members limits joining and logging in itself.
fn join(_: Anyone<NoLimit>, request: Request) -> Response {
  name = account.text_in(request, "name") catch _ { fail bad_name("is missing or isn't valid") }
  login = members.Login(name, account.password_in(request))
  members.sign_up_and_log_in(request, login, database, (_, member) => {
    // This server sends no mail to confirm an address, so `by_name` would never find its member.
    if member.unconfirmed {
      fail bad_name("can't be an email address, so leave out the @")
    }

    member.to_member().to_response()
  })
}

fn bad_name(take reason: error.Sentence) -> error.Error {
  error.with_field(error.bad_request(reason, code: "bad_name"), "name")
}

fn log_in(_: Anyone<NoLimit>, request: Request) -> Response {
  members.log_in_by_name(request, database)
}

fn log_out(caller: SignedIn<Text>, request: Request) -> Response {
  members.log_out(request, caller, database)
}

// This ends all of the member's sessions, and replies with a new one.
fn set_password(caller: SignedIn<Text>, request: Request) -> Response {
  (current, new) = (account.password_in(request), account.password_in(request, "new_password"))
  members.new_password(request, caller, current, new, database, (_, member) => member.to_response())
}

data NewRole is Json { role: Role }

fn set_role(admin: Staff<Text>, request: Request, name: Str, new: NewRole) -> Response {
  // An admin can't demote another, so a mistake here couldn't be undone.
  if new.role is :admin { fail error.bad_request("admins are only added at startup") }

  database.write(request, admin, (_, tx) => {
    member = error.found(tx.members.by_name(name))
    members.set_role(edit tx, member.id, new.role.rank(), members.as_staff(admin), database)
    http.empty(204)
  })
}
