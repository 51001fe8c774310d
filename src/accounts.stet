// Signing up, logging in, leaving, and giving someone a role.
import error
import json { Json }
import server/account
import server/http { Anyone, NoLimit, Request, Response, SignedIn, Staff }
import server/members
import server/verbs { Verbs }
import ./roles { Role }
import ./state { database }

pub fn add_routes(edit router: http.Router<Text>) {
  router.write("POST /logout", log_out)
  router.write("PUT /members/:name/role", set_role)

  // These hash a password, so they get a longer time limit.
  router.with(members.slow, group => {
    group.write("POST /join", join)
    group.write("POST /login", log_in)
    group.write("DELETE /me", leave)
  })
}

// server/members limits these two itself.
fn join(_: Anyone<NoLimit>, request: Request) -> Response {
  members.sign_up_by_name(request, database)
}

fn log_in(_: Anyone<NoLimit>, request: Request) -> Response {
  members.log_in_by_name(request, database)
}

fn log_out(caller: SignedIn<Text>, request: Request) -> Response {
  members.log_out(request, caller, database)
}

// Ten minutes after logging in, a member has to send their password to do this. The passages that
// they collected belong to the department, and stay.
fn leave(caller: SignedIn<Text>, request: Request) -> Response {
  password = account.password_if_sent(request)
  members.delete_account(request, caller, password, database, password_grace: 600s)
}

data NewRole is Json { role: Role }

fn set_role(admin: Staff<Text>, request: Request, name: Str, new: NewRole) -> Response {
  database.write(request, admin, (_, tx) => {
    member = error.found(tx.members.by_name(name))

    // `as_staff` wouldn't cover another admin. This looks at the roles as they are in the change,
    // so of two admins who demote each other at once, the second is refused.
    if member.id == tx.user_id or not roles.is_admin(tx.members, tx.user_id) {
      fail error.forbidden(code: "outranked")
    }

    members.set_role(edit tx, member.id, new.role.level, members.allowed_by_app(), database)
    http.empty(204)
  })
}
