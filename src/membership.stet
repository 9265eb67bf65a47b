// The routes by which a librarian decides who is a member.
import error
import json { Json }
import url
import server/auth
import server/http { Request, Response, Staff }
import server/members
import server/saved_state { Tx }
import server/verbs { Verbs }
import ./access
import ./catalog { Catalog, PaperId }
import ./pages { FromCursor, Page, listed_per_page }
import ./state { State, database }
import ./views { read_json }

pub fn add_routes(edit router: http.Router<Text>) {
  router.write("POST /invitations", invite)
  router.read("GET /members", list)
  router.write("DELETE /members/:name", remove)
}

data Invitee is Json { name: Text }
data InvitationView is Json { name: Text, expires_at: Moment }

fn invite(caller: Staff<Text>, request: Request, invitee: Invitee) -> Response {
  code = auth.new_token()
  database.write(request, caller, (state, tx) => {
    sent = state.invitations.add(tx, code.hash, invitee.name)
    view = InvitationView { name: sent.name, expires_at: sent.expires_at }
    http.json_of(201, view).with_token("code", code)
  })
}

data MemberView is Json { name: Text, is_librarian: Bool, drafts: Int }

// In the order that they joined.
fn list(_: Staff<Text>, request: Request, start: FromCursor) -> Response {
  page = database.members().list(after: start.from, limit: listed_per_page)
  read_json(request, state => Page {
    items: page.items.map(member => MemberView {
      name: member.name,
      is_librarian: member.role >= access.librarian_role,
      drafts: state.catalog.drafts.count_by(it => it.posted_by, member.id),
    }),
    next: page.next,
  })
}

type Withdraw = Text where it == "withdraw", "must be withdraw, or be left out"
data Removal { drafts: Withdraw? = none }
Removal is http.Query { null_is_none = false }

// The member's shelf goes afterward, by State.remove_member, as it does when they leave.
fn remove(caller: Staff<Text>, request: Request, name: Str, removal: Removal) -> Response {
  // `removal` ignores other names, and a removal that lost its `drafts` to a typo can't be redone.
  query = request.target().cut('?').1 else ""
  if url.parse_query(query).any(param => param.name != "drafts") {
    fail error.bad_request("the only query parameter is drafts")
  }

  database.write(request, caller, (state, tx) => {
    tx.allow_when_full()  // This is the cure for a member who has filled the server.
    permission = permission_to_remove(state, tx, caller, name)
    remove_named(edit state.catalog, edit tx, permission, name, removal)
    http.empty(204)
  })
}

fn remove_named(
  edit catalog: Catalog,
  edit tx: Tx,
  permission: members.Permission,
  name: Str,
  removal: Removal,
) {
  // The named member's drafts all go if that was asked for, and nobody else's ever do.
  spec named = (old tx).members.any_by_name(name)?.id
  claim every id: PaperId {
    was = (old catalog).drafts.row(id)
    is_withdrawn = succeeds and removal.drafts is not none and was?.posted_by == named
    catalog.drafts.row(id) == if is_withdrawn { none } else { was }
  }

  claim identical(catalog.papers, (old catalog).papers)
    and identical(catalog.merges, (old catalog).merges)

  // by_name would miss a member whose name has an @.
  member = error.found(tx.members.any_by_name(name))
  members.remove_account(edit tx, member.id, permission, database)
  if removal.drafts is not none { catalog.withdraw_all_by(member.id) }
}

// A librarian's role lets them remove those who have none, and gets 403 for any librarian. They may
// also remove one who was added before them, so that a lost one can be replaced.
fn permission_to_remove(
  state: State,
  tx: Tx,
  caller: Staff<Text>,
  name: Str,
) -> members.Permission {
  named = tx.members.any_by_name(name)?.id

  // The members' own order goes by the clock, which may have been set back between two restarts.
  // So it only decides among those who were added before places were kept, who come first.
  librarians = tx.members.list().items
    .filter(it => it.role >= access.librarian_role)
    .sorted_by(it => state.librarian_places.get(it.id) else 0)
  earlier = librarians[..librarians.find_where(it => it.id == tx.user_id) else 0]
  if earlier.any(it => it.id == named) {
    members.allowed_by_app()
  } else {
    members.as_staff(caller)
  }
}

// Adds the librarian whom the settings name, unless they've named them before.
pub fn add_librarian() {
  members.add_admin_from_env_with(
    "LIBRARIAN_NAME",
    "LIBRARIAN_PASSWORD",
    database,
    role: access.librarian_role,
    (change, member) => {
      change.state.librarian_places.insert(member.id, change.state.librarian_places.size() + 1)
    },
  )
}
