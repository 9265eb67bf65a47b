// The whole service as plain lists, written from README.md and NOTES.md. It calls none of the
// server's code. It has no scores, which recommend.tests checks.
import random

pub type Member = ann | bo | lib
pub type Drafts = stay | withdraw
pub type Word = wrote | saved | dismissed

// A reference that's a number names a paper in the catalog, and any other is a citation.
pub data Submission { references: List<Text>, coauthors: List<Member> }

// Codes are numbered from 0 as they're issued, and any other number is a made-up one.
pub data Joining { code: Int?, has_good_password: Bool }

// The last two send a good new password, with one that the caller used to have or that another has.
pub type PasswordChange = proper | to_a_short_one | from_a_former_one | from_anothers

pub type Action =
  | post(Submission)
  | revise(Int, Submission)
  | withdraw(Int)
  | consent(Int)
  | merge(Int, Int)
  | merge_all(List<(Int, Int)>)
  | unmerge(Int)
  | keep_apart(Int, Int)
  | undo_apart(Int, Int)
  | mark(Word, Int)
  | unmark(Word, Int)
  | see(Int)
  | invite(Member)
  | join(Joining)
  | change_password(PasswordChange)
  | leave
  | remove(Member, Drafts)

data Invitation { invitee: Member, week: Int, is_open: Bool = true }

// It has no poster once they've gone.
data Draft { poster: Member?, week: Int, references: List<Int> }

data Paper {
  citation: Text? = none,
  authors: List<Member> = [],
  draft: Draft? = none,
  into: Int? = none,
}

pub type Model {
  pub week: Int = 0,
  pub members: List<Member> = [:lib, :ann, :bo],
  invitations: List<Invitation> = [],
  papers: Map<Int, Paper> = Map(),
  apart: List<(Int, Int)> = [],  // the lower id first
  marks: List<(Member, Word, Int)> = [],
  seen: List<(Member, Int)> = [],
  denied: List<(Member, Int)> = [],
}

pub fn Model.new() -> Model { Model {} }

fn Model.same_as(self, id: Int) -> Int { @same_as(@papers[id].into else return id) }

pub fn Model.cites(self, citing: Int, cited: Int) -> Bool {
  @papers[citing].draft is some(draft) and draft.references.any(entry => @same_as(entry) == cited)
}

pub fn Model.marked(self, member: Member, word: Word) -> List<Int> {
  var found = List<Int>()
  for id, paper in @papers {
    if @marks.has((member, word, id)) or (word is :wrote and paper.authors.has(member)) {
      found.push_unique(@same_as(id))
    }
  }

  found.sorted()
}

pub fn Model.merges(self) -> List<Text> {
  @papers.filter_map((id, paper) => paper.into.map(into => "{id}>{into}")).reversed()
}

pub fn Model.kept_apart(self) -> List<Text> {
  @apart.sorted_by(((a, b)) => (-b, -a)).map(((a, b)) => "{a}/{b}")
}

pub fn Model.drafts_by(self, member: Member) -> List<Int> {
  @papers.keys().filter(id => @papers[id].draft?.poster == member)
}

pub fn Model.is_seed(self, member: Member, id: Int) -> Bool {
  @marked(member, :wrote).has(id) or @marked(member, :saved).has(id)
}

pub fn Model.tray(self, member: Member) -> List<Int> {
  own = @marked(member, :wrote)
  @papers.keys().filter(id => own.any(paper => @cites(id, paper))).reversed()
}

pub fn Model.unseen(self, member: Member) -> List<Int> {
  @tray(member).filter(id => not @seen.has((member, id)))
}

// In the order of their ids.
pub fn Model.recommended(self, member: Member) -> List<Int> {
  seeds = @marked(member, :wrote) + @marked(member, :saved)
  var near = copy seeds
  for _ in 0..6 {
    near = @papers.keys()
      .filter(id => near.any(other => other == id or @cites(id, other) or @cites(other, id)))
  }

  left_out = seeds + @marked(member, :dismissed) + @tray(member)
  near.filter(id => @papers[id].draft?.week == @week and not left_out.has(id))
}

pub fn Model.paper_ids(self) -> List<Int> { @papers.keys() }

fn Model.is_author(self, member: Member, id: Int) -> Bool {
  @papers.any((other, paper) => @same_as(other) == id and paper.authors.has(member))
}

// There are too few members for the list to be cut short.
pub fn Model.colleagues(self, asked: Int) -> List<Text> {
  id = @same_as(asked)
  var lines = List<(Int, Int, Int, Text)>()
  for joined, member in @members {
    drafts = @papers.keys().filter(it => it != id and @cites(it, id) and @is_author(member, it))
    counted: Text = if drafts.last() is some(latest) { "{drafts.size}, {latest}" } else { "0" }
    if @is_author(member, id) {
      lines.push((0, -drafts.size, joined, "{member} wrote {counted}"))
    } else if not drafts.is_empty() {
      lines.push((1, -drafts.size, joined, "{member} {counted}"))
    }
  }

  lines.sorted().map(line => line.3)
}

fn Model.names_unknown(self, submission: Submission) -> Bool {
  submission.references.any(entry => entry.to_int() is some(id) and not @papers.has(id))
    or submission.coauthors.any(coauthor => not @members.has(coauthor))
}

fn Model.add(edit self, take paper: Paper) -> Int {
  id = @papers.size + 1
  @papers[id] = paper
  id
}

fn Model.paper_for(edit self, by: Member, week: Int, submission: Submission) -> Paper {
  var references = List<Int>()
  for entry in submission.references {
    citation = entry.lower_ascii()
    known = entry.to_int()
      else @papers.keys().find_where(id => @papers[id].citation == citation).map(at => at + 1)
    references.push(known else @add(Paper { citation }))
  }

  Paper { authors: submission.coauthors + [by], draft: Draft { poster: by, week, references } }
}

// Whoever joins with their name later is someone else.
fn Model.forget(edit self, member: Member) {
  @members.retain(other => other != member)
  @marks.retain(mark => mark.0 != member)
  @seen.retain(mark => mark.0 != member)
  @denied.retain(denial => denial.0 != member)
  for id in @papers.keys() {
    @papers[id].authors.retain(author => author != member)
    if edit @papers[id].draft is some(draft) and draft.poster == member { draft.poster = none }
  }
}

// Takes the action if it's allowed, and returns the status that the server should send.
pub fn Model.apply(edit self, by: Member, action: Action) -> Int {
  if action is not :join(_) and not @members.has(by) { return 401 }
  match action {
    :post(submission) => {
      if @names_unknown(submission) { return 400 }
      paper = @paper_for(by, @week, submission)
      _ = @add(paper)
      return 201
    }
    :revise(id, submission) => {
      draft = @papers.get(id)?.draft else return 404
      if by != draft.poster { return 403 }
      if @names_unknown(submission) { return 400 }
      coauthors = submission.coauthors.filter(coauthor => not @denied.has((coauthor, id)))
      paper = @paper_for(by, draft.week, Submission { ..submission, coauthors })
      @papers[id] = paper
    }
    :consent(id) => {
      if @papers.get(id)?.draft is none { return 404 }
      @denied.retain(denial => denial != (by, id))
    }
    :withdraw(id) => {
      draft = @papers.get(id)?.draft else return 404
      if by != draft.poster and by != :lib { return 403 }
      @papers[id].draft = none
    }
    :merge(duplicate, into) => {
      if by != :lib { return 403 }
      if not @papers.has(duplicate) or not @papers.has(into) { return 404 }
      if @papers[duplicate].into is some(earlier) {
        return if earlier == into { 204 } else { 409 }
      }

      if @papers[duplicate].draft is not none or @same_as(into) == duplicate { return 409 }
      @papers[duplicate].into = into
      if @apart.any(((a, b)) => @same_as(a) == @same_as(b)) {
        @papers[duplicate].into = none
        return 409
      }
    }
    :merge_all(pairs) => {
      var trial = copy self
      for (duplicate, into) in pairs {
        status = trial.apply(by, :merge(duplicate, into))
        if status != 204 { return status }
      }

      @papers = trial.papers
    }
    :unmerge(id) => {
      if by != :lib { return 403 }
      if @papers.get(id)?.into is none { return 404 }
      @papers[id].into = none
    }
    :keep_apart(a, b) => {
      if by != :lib { return 403 }
      if not @papers.has(a) or not @papers.has(b) { return 404 }
      if @same_as(a) == @same_as(b) { return 409 }
      @apart.push_unique((min(a, b), max(a, b)))
    }
    :undo_apart(a, b) => {
      if by != :lib { return 403 }
      _ = @apart.remove(@apart.find((min(a, b), max(a, b))) else return 404)
    }
    :mark(word, id) => {
      if not @papers.has(id) { return 404 }
      @marks.push((by, word, id))
    }
    :unmark(word, id) => {
      if not @papers.has(id) { return 404 }
      for same in @papers.keys().filter(other => @same_as(other) == @same_as(id)) {
        @marks.retain(mark => mark != (by, word, same))
        if word is :wrote and @papers[same].authors.has(by) {
          @papers[same].authors.retain(author => author != by)
          @denied.push((by, same))
        }
      }
    }
    :see(id) => {
      if not @tray(by).has(id) { return 404 }
      @seen.push((by, id))
    }
    :invite(invitee) => {
      if by != :lib { return 403 }
      if @members.has(invitee) { return 409 }
      for edit earlier in @invitations {
        if earlier.invitee == invitee { earlier.is_open = false }
      }

      @invitations.push(Invitation { invitee, week: @week })
      return 201
    }
    :join(joining) => {
      edit invitation = @invitations.get(joining.code else return 403) else return 403
      if not invitation.is_open or invitation.invitee != by or invitation.week != @week {
        return 403
      }

      if not joining.has_good_password { return 400 }
      invitation.is_open = false
      @members.push(by)
      return 200
    }
    :change_password(:proper) => return 200
    :change_password(:to_a_short_one) => return 400
    :change_password(:from_a_former_one | :from_anothers) => return 403
    :leave => @forget(by)
    :remove(member, drafts) => {
      if by != :lib or member == :lib { return 403 }
      if not @members.has(member) { return 404 }
      if drafts is :withdraw {
        for id in @drafts_by(member) { @papers[id].draft = none }
      }

      @forget(member)
    }
  }

  204
}

// One of the ids that pass, if there are any. Now and then it's any id, or one that isn't in use.
fn Model.any_id(self, edit rng: random.Rng, suits: fn(Int) -> Bool) -> Int {
  suitable = @papers.keys().filter(suits)
  if suitable.is_empty() or rng.below(6) == 0 { return 1 + rng.below(@papers.size + 1) }
  suitable[rng.below(suitable.size)]
}

fn Model.any_submission(self, edit rng: random.Rng) -> Submission {
  var references = List<Text>()
  for _ in 0..rng.below(4) {
    spelling = if rng.below(2) == 0 { "Paper" } else { "PAPER" }
    references.push(
      if rng.below(4) == 0 { "{@any_id(edit rng, _ => true)}" } else { "{spelling} {rng.below(7)}" }
    )
  }

  Submission {
    references,
    coauthors: if rng.below(6) == 0 { [Member.all[rng.below(2)]] } else { [] },
  }
}

// Most of these are allowed, so that the catalog gets somewhere.
pub fn Model.any_request(self, edit rng: random.Rng) -> (Member, Action) {
  (anyone, reader) = (Member.all[rng.below(3)], Member.all[rng.below(2)])
  staff = if rng.below(8) == 0 { reader } else { Member.lib }
  word = Word.all[rng.below(3)]
  paper = @any_id(edit rng, _ => true)
  draft = @any_id(edit rng, id => @papers[id].draft?.poster == anyone)
  duplicate = @any_id(edit rng, id => @papers[id].into is not none)
  unmerged = @any_id(edit rng, id => @papers[id].draft is none and @papers[id].into is none)
  other = @any_id(edit rng, id => @papers[id].draft is none and @papers[id].into is none)
  match rng.below(19) {
    0..=3 => (anyone, :post(@any_submission(edit rng)))
    4..=5 => (anyone, :revise(draft, @any_submission(edit rng)))
    6 => (if rng.below(3) == 0 { Member.lib } else { anyone }, :withdraw(draft))
    7..=9 => (staff, :merge(unmerged, if rng.below(2) == 0 { duplicate } else { paper }))
    10 => (staff, :unmerge(duplicate))
    11..=13 => (reader, :mark(word, paper))
    14 => (reader, :unmark(word, @any_id(edit rng, id => @marked(reader, word).has(@same_as(id)))))
    15 => (staff, :merge_all([(unmerged, other), (other, paper)]))
    16 => (staff, :keep_apart(paper, other))
    17 => {
      (a, b) = @apart.last() else (paper, other)
      (staff, if rng.below(2) == 0 { Action.undo_apart(b, a) } else { :merge(a, b) })
    }
    else => (reader, :see(@any_id(edit rng, id => @tray(reader).has(id))))
  }
}

// At least half of these are about who is a member, and a join usually has the name's last code.
pub fn Model.any_request_as_members_change(self, edit rng: random.Rng) -> (Member, Action) {
  if rng.below(@members.size + 1) >= 2 { return @any_request(edit rng) }
  if rng.below(5) == 0 {
    change = if rng.below(2) == 0 {
      PasswordChange.proper
    } else {
      PasswordChange.all[1 + rng.below(3)]
    }

    return (Member.all[rng.below(3)], :change_password(change))
  }

  person = Member.all[rng.below(2)]
  staff = if rng.below(8) == 0 { Member.all[rng.below(2)] } else { Member.lib }
  latest = @invitations.find_last_where(it => it.invitee == person)
  code: Int? = if rng.below(3) == 0 { rng.below(@invitations.size + 1) } else { latest }
  joining = Joining { code, has_good_password: rng.below(5) > 0 }
  match (@members.has(person), rng.below(8)) {
    (true, 0) => (person, :leave)
    (true, 1..=3) => (staff, :remove(Member.all[rng.below(3)], Drafts.all[rng.below(2)]))
    (true, 4..=5) if not @drafts_by(person).is_empty() => (staff, :remove(person, :withdraw))
    (true, 4..=5) | (false, 0..=2) => (staff, :invite(person))
    else => (if rng.below(8) == 0 { Member.all[rng.below(3)] } else { person }, :join(joining))
  }
}

// Most of these are about who is named on the first few drafts.
pub fn Model.any_request_as_authors_change(self, edit rng: random.Rng) -> (Member, Action) {
  drafts = @papers.keys().filter(id => @papers[id].draft is not none)
  anyone = Member.all[rng.below(3)]
  coauthors = Member.all.filter(_ => rng.below(3) > 0)
  submission = Submission { ..@any_submission(edit rng), coauthors }
  if drafts.size < 2 { return (anyone, :post(submission)) }
  draft = drafts[rng.below(2)]
  alias = @any_id(edit rng, id => @same_as(id) == draft)
  match rng.below(14) {
    0..=3 => (@papers[draft].draft?.poster else anyone, :revise(draft, submission))
    4..=6 => (anyone, :unmark(:wrote, alias))
    7 => (anyone, :consent(alias))
    8 => {
      (denier, denied) = rng.choice(@denied) else (anyone, draft)
      (denier, :consent(denied))
    }
    9 => (anyone, :mark(:wrote, alias))
    10 => (:lib, :merge(@any_id(edit rng, id => @papers[id].draft is none), draft))
    else => @any_request(edit rng)
  }
}

test "the model's requests lead to chains of merges, full trays and feeds" {
  var chains = 0, trays = 0, feeds = 0
  for seed in 0..20 {
    var rng = random.new(u64(seed)), model = Model {}
    for _ in 0..40 {
      (by, action) = model.any_request(edit rng)
      _ = model.apply(by, action)
    }

    chains += model.papers.count(
      (id, paper) => paper.into is some(into) and into != model.same_as(id)
    )
    trays += model.unseen(:ann).size
    feeds += model.recommended(:ann).size
  }

  expect chains >= 10 and trays >= 20 and feeds >= 10
}

test "the model's requests lead to joins, refused codes and removals that withdraw drafts" {
  var joins = 0, refusals = 0, withdrawals = 0
  for seed in 0..20 {
    var rng = random.new(u64(seed)), model = Model {}
    for _ in 0..40 {
      (by, action) = model.any_request_as_members_change(edit rng)
      has_drafts = action is :remove(member, :withdraw) and not model.drafts_by(member).is_empty()
      match (action, model.apply(by, action)) {
        (:join(_), 200) => joins += 1
        (:join(_), 403) => refusals += 1
        (_, 204) if has_drafts => withdrawals += 1
        else => {}
      }
    }
  }

  expect joins >= 20 and refusals >= 20 and withdrawals >= 3
}

test "the model's requests lead to revisions that leave a coauthor out, and to lifted denials" {
  var left_out = 0, lifted = 0
  for seed in 0..20 {
    var rng = random.new(u64(seed)), model = Model {}
    for _ in 0..40 {
      (by, action) = model.any_request_as_authors_change(edit rng)
      denial_count = model.denied.size
      if model.apply(by, action) != 204 { continue }
      if model.denied.size < denial_count { lifted += 1 }
      if action is :revise(id, sent) and sent.coauthors.any(it => not model.is_author(it, id)) {
        left_out += 1
      }
    }
  }

  expect left_out >= 20 and lifted >= 20
}
