// The routes by which a librarian decides who is a member.
import error
import json { Json }
import server/auth
import server/http { Request, Response, Staff }
import server/verbs { Verbs }
import ./access
import ./state { database }
import ./views { Page, listed_per_page }

pub fn add_routes(edit router: http.Router<Text>) {
  router.write("POST /invitations", invite)
  router.read("GET /members", list)
}

data Invitee is Json { name: Text }
data InvitationView is Json { name: Text, expires_at: Moment }

fn invite(caller: Staff<Text>, request: Request, invitee: Invitee) -> Response {
  code = auth.new_token()
  database.write(request, caller, (state, tx) => {
    if not access.is_librarian(tx) { fail error.forbidden() }
    sent = state.invitations.add(tx, code.hash, invitee.name)
    view = InvitationView { name: sent.name, expires_at: sent.expires_at }
    http.json_of(201, view).with_token("code", code)
  })
}

data MemberView is Json { name: Text, is_librarian: Bool, drafts: Int }
data ListStart is http.Query { from: Text = "" }

// In the order that they joined.
fn list(_: Staff<Text>, request: Request, start: ListStart) -> Page<MemberView> {
  page = database.members().list(after: start.from, limit: listed_per_page)
  database.read(request, state => Page {
    items: page.items.map(member => MemberView {
      name: member.name,
      is_librarian: member.role >= access.librarian_role,
      drafts: state.catalog.drafts.count_by(it => it.posted_by, member.id),
    }),
    next: page.next,
  })
}
