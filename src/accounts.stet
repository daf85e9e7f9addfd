// Signing up, logging in and out, and who the specialist is.
import server/http { Anyone, NoLimit, Request, Response, SignedIn }
import server/members
import server/saved_state { Draft }
import server/verbs { Verbs }
import ./state { database, sender_role, specialist_role }

pub fn add_routes(edit router: http.Router<Text>) {
  router.write("POST /logout", log_out)

  // These hash a password, so they get a longer time limit.
  router.with(members.slow, group => {
    group.write("POST /join", join)
    group.write("POST /login", log_in)
  })
}

// server/members limits these two itself.
fn join(_: Anyone<NoLimit>, request: Request) -> Response {
  members.sign_up_by_name(request, database)
}

fn log_in(_: Anyone<NoLimit>, request: Request) -> Response {
  members.log_in_by_name(request, database)
}

fn log_out(caller: SignedIn<Text>, request: Request) -> Response {
  members.log_out(request, caller, database)
}

// Adds the specialist who's named in the settings, unless that name has been used. Every earlier
// one becomes an ordinary sender in the same change, so a crash can't leave both with the role.
pub fn appoint_specialist() {
  members.add_admin_from_env_with(
    "SPECIALIST_NAME",
    "SPECIALIST_PASSWORD",
    database,
    specialist_role,
    (Draft { tx, .. }, added) => {
      for member in tx.members.list().items {
        if member.role >= specialist_role and member.id != added.id {
          members.set_role(edit tx, member.id, sender_role, members.allowed_by_app(), database)
        }
      }
    },
  )
}
