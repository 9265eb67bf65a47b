// The invitations that librarians have sent, and that haven't been used or replaced.
import server/members { Members }
import server/saved_state { Tx }
import server/store
import ./state { database }

const lifetime = 7 * 24h

// A code is stored only as its SHA-256.
pub type CodeHash = [u8; 32]

pub data Invitation { name: Text, expires_at: Moment }

pub type Invitations { pub readonly by_code: store.Table<CodeHash, Invitation> = store.Table() }

pub Invitations is store.Tables { may edit }

pub fn Invitations.new() -> Invitations { Invitations {} }

// A name that a new member could have.
type FreeName { members_if_joined: Members, id: Text }

// server/members has its own rules for which names are valid and which are the same, and doesn't
// share them. So this has it add the name to a copy of the change, which is never saved. It fails
// with 400 or 409, as signing up would.
fn FreeName.new(tx: Tx, name: Str) -> FreeName {
  var trial = copy tx
  member = members.add_account(edit trial, name, members.no_password(), database)
  FreeName { members_if_joined: trial.members, id: member.id }
}

fn FreeName.is_spelled(self, name: Str) -> Bool { @members_if_joined.any_by_name(name)?.id == @id }

// Ends the name's earlier invitation, and drops those that have expired.
pub fn Invitations.add(edit self, tx: Tx, code: CodeHash, name: Str) -> Invitation {
  invited = FreeName(tx, name)
  for (earlier_code, earlier) in @by_code.all().to_list() {
    if earlier.expires_at <= tx.now or invited.is_spelled(earlier.name) {
      @by_code.remove(earlier_code)
    }
  }

  invitation = Invitation { name, expires_at: tx.now + lifetime }
  @by_code.insert(code, invitation)
  invitation
}
