// The invitations that librarians have sent, and that haven't been used or replaced.
import error
import server/members { Members }
import server/saved_state { Tx }
import server/store
import ./state { database }

const lifetime = 7 * 24h

// A code is stored only as its SHA-256.
pub type CodeHash = [u8; 32]

pub data Invitation { name: Text, expires_at: Moment }

pub type Invitations { pub readonly by_code: store.Table<CodeHash, Invitation> = store.Table() }

pub Invitations is store.Tables { may edit }

pub fn Invitations.new() -> Invitations { Invitations {} }

// Every bad code gets this, so the reply tells nothing about the code or the name.
pub fn refusal() -> error.Error {
  error.new(403, "that isn't a current invitation for that name", code: "not_invited")
}

pub fn Invitations.current(self, code: CodeHash, now: Moment) -> Invitation {
  invitation = @by_code.get(code) else fail refusal()
  if now >= invitation.expires_at { fail refusal() }
  invitation
}

// Whether `name` is the invited one, and nobody has it yet.
pub fn Invitation.is_for(self, tx: Tx, name: Str) -> Bool {
  invited = FreeName(tx, @name) catch error.Error { status: 409, .. } { return false }
  invited.is_spelled(name)
}

// Whether the code is current, and was sent to the name of the member whom the change is for.
pub spec fn Invitations.admit(self, tx: Tx, code: CodeHash) -> Bool {
  @by_code.row(code) is some(invitation)
    and tx.now < invitation.expires_at
    and tx.members.any_by_name(invitation.name)?.id == tx.user_id
}

// Uses up the invitation of the member who is signing up in this change.
pub fn Invitations.redeem(edit self, tx: Tx, code: CodeHash) {
  claim succeeds == (old self).admit(tx, code)
  claim every other: CodeHash {
    @by_code.row(other) == if succeeds and other == code { none } else { (old @by_code).row(other) }
  }

  invitation = @current(code, tx.now)
  if tx.members.any_by_name(invitation.name)?.id != tx.user_id { fail refusal() }
  @by_code.remove(code)
}

// A name that a new member could have.
type FreeName { members_if_joined: Members, id: Text }

// server/members has its own rules for which names are valid and which are the same, and doesn't
// share them. So this has it add the name to a copy of the change, which is never saved. It fails
// with 400 or 409, as signing up would.
fn FreeName.new(tx: Tx, name: Str) -> FreeName {
  var trial = copy tx
  member = members.add_account(edit trial, name, members.no_password(), database)
  FreeName { members_if_joined: trial.members, id: member.id }
}

fn FreeName.is_spelled(self, name: Str) -> Bool { @members_if_joined.any_by_name(name)?.id == @id }

// Ends the name's earlier invitation, and drops those that have expired.
pub fn Invitations.add(edit self, tx: Tx, code: CodeHash, name: Str) -> Invitation {
  invited = FreeName(tx, name)
  for (earlier_code, earlier) in @by_code.all().to_list() {
    if earlier.expires_at <= tx.now or invited.is_spelled(earlier.name) {
      @by_code.remove(earlier_code)
    }
  }

  invitation = Invitation { name, expires_at: tx.now + lifetime }
  @by_code.insert(code, invitation)
  invitation
}
