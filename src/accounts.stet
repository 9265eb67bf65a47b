// Joining, logging in, changing a password and leaving.
import sha256
import server/account
import server/http { Anyone, NoLimit, Request, Response, SignedIn }
import server/members
import server/rules
import server/verbs { Verbs }
import ./invitations
import ./state { database, State }

pub fn add_routes(edit router: http.Router<Text>) {
  router.write("POST /logout", log_out)

  // These hash a password, so they get a longer time limit.
  router.with(members.slow, group => {
    group.write("POST /join", join)
    group.write("POST /login", log_in)
    group.write("POST /password", change_password)
    group.write("DELETE /me", leave)
  })

  members.on_removed(edit router, database, State.remove_member)
}

// server/members limits these two itself. A wrong code isn't limited, since none can be guessed.
fn join(_: Anyone<NoLimit>, request: Request) -> Response {
  code = sha256.sha256((account.text_if_sent(request, "code") catch _ { none }) else "")

  // These come before the sign-up's own refusals, which would tell which names are taken.
  invitation = database.state().invitations.current(code, Clock.now())
  login = members.login_in(request, "name")
  if not database.change(rules.no_caller(), (_, tx) => invitation.is_for(tx, login.name)) {
    fail invitations.refusal()
  }

  members.sign_up_and_log_in(request, login, database, (change, member) => {
    claim if succeeds {
      (old change).state.invitations.admit(change.tx, code)
        and change.state.invitations.by_code.row(code) is none
    }

    change.state.invitations.redeem(change.tx, code)
    member.to_member().to_response()
  }) catch problem {
    // Another request may have used the code while this one's password was being hashed.
    fail if problem.server_kind() is :name_taken { invitations.refusal() } else { problem }
  }
}

fn log_in(_: Anyone<NoLimit>, request: Request) -> Response {
  members.log_in_by_name(request, database)
}

fn log_out(caller: SignedIn<Text>, request: Request) -> Response {
  members.log_out(request, caller, database)
}

// This ends all of the caller's sessions, and the reply has a new one.
fn change_password(caller: SignedIn<Text>, request: Request) -> Response {
  old_password = account.password_in(request, "old_password")
  new_password = account.password_in(request, "new_password")
  members.new_password(request, caller, old_password, new_password, database, (_, member) => {
    member.to_response()
  })
}

// Ten minutes after logging in, a member has to send their password to do this.
fn leave(caller: SignedIn<Text>, request: Request) -> Response {
  password = account.password_if_sent(request)
  members.delete_account(request, caller, password, database, password_grace: 600s)
}
