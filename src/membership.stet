// The routes by which a librarian decides who is a member.
import error
import json { Json }
import server/auth
import server/http { Request, Response, Staff }
import server/verbs { Verbs }
import ./access
import ./state { database }

pub fn add_routes(edit router: http.Router<Text>) { router.write("POST /invitations", invite) }

data Invitee is Json { name: Text }
data InvitationView is Json { name: Text, expires_at: Moment }

fn invite(caller: Staff<Text>, request: Request, invitee: Invitee) -> Response {
  code = auth.new_token()
  database.write(request, caller, (state, tx) => {
    if not access.is_librarian(tx) { fail error.forbidden() }
    sent = state.invitations.add(tx, code.hash, invitee.name)
    view = InvitationView { name: sent.name, expires_at: sent.expires_at }
    http.json_of(201, view).with_token("code", code)
  })
}
