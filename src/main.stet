// Preprints Near Your Work: ranks an institute's new drafts for each of its researchers.
//
// NOTES.md lists the rules that must always hold, and README.md says what's proved and tested.

import cores
import settings
import system
import server/account
import server/auth
import server/config
import server/http
import server/members
import server/private_rows
import server/saved_state
import server/session
import ./access
import ./accounts
import ./catalog
import ./drafts
import ./feeds
import ./invitations
import ./membership
import ./merges
import ./papers
import ./privacy
import ./shelves
import ./state { database }
import ./views

// A shelf can only be opened for its member, once they've signed in or in a change that's made for
// them. That takes this claim and those on the two functions.
claim never uses private_rows.read_as except [access.reader_for, access.writer_for]

// Every reference list is stored by one of these two, which claim that it's the one that was sent.
claim never uses catalog.Catalog.post except [drafts.add_draft]
claim never uses catalog.Catalog.revise except [drafts.revise_draft]

// Nothing is merged but by the two routes through which a librarian asks for it.
claim never uses catalog.Catalog.merge except [merges.merge]
claim never uses catalog.Catalog.merge_all except [merges.merge_all]

// However long a read takes, there's time to write its reply.
claim never uses saved_state.Database.read except [views.read_json]

// Only `join` signs anyone up, and by the one call that can use up an invitation in the same
// change.
claim never uses account.sign_up_with_rules except [members.sign_up_and_log_in]
claim never uses members.sign_up_and_log_in except [accounts.join]

claim never uses members.add_account except [
  invitations.FreeName.new,
  members.add_admin_from_env_with,
]

// A session begins only with the account, or with its password.
claim never uses session.begin_with except [
  members.sign_up_and_log_in,
  members.log_in_by_name,
  members.new_password,
]

// No route changes a member's role or name.
claim never uses members.set_role
claim never uses members.set_name

// A password is changed only by its member, who has to send the old one.
claim never uses members.set_password
claim never uses account.change_password_with_rules except [accounts.change_password]

// Only a removal may reach past the library's own rule on who outranks whom.
claim never uses members.allowed_by_app except [membership.remove]

fn add_routes(edit router: http.Router<Text>) {
  accounts.add_routes(edit router)
  membership.add_routes(edit router)
  papers.add_routes(edit router)
  drafts.add_routes(edit router)
  merges.add_routes(edit router)
  shelves.add_routes(edit router)
  feeds.add_routes(edit router)
  router.health("/healthz", () => true)
}

fn sign_in(request: http.SignInRequest) -> auth.SignIn<Text> {
  members.identify_caller(request, database.members())
}

// HOSTS lists the names that the server answers to, and DATA is the folder for its data.
fn main() {
  system.private_file_modes()  // so that this machine's other users can't read what it saves
  host = settings.host("HOST") else "127.0.0.1"
  port = settings.port("PORT") else 8080

  http_config = http.Config {
    max_body: 65_536,
    staff_role: access.librarian_role,
    logged_params: ["id"],  // The log shows each write's :id, so it mustn't be a secret.
  }

  // Check the settings first, since opening the data may upgrade it, and that can't be undone.
  http_config.validate(host)
  with saved_state.Store = database.open() {
    membership.add_librarian()

    // Up to four cores serve requests. They share what's provided above, and each has its own
    // copy of anything that's created inside this call.
    cores.each(config.core_count(port), _ => {
      http.serve(
        host,
        port,
        http_config,
        sign_in,
        http.coded_errors,
        add_routes,
        store: database.upkeep(),
      )
    })
  }
}
