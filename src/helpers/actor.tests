// The people in a scene, and the calls that they make.
import calls { Edit, ExportCall, Seen }
import test_tabs { BrowserTab }
import server/scenarios {
  Call, Checkpoint, OutgoingCall, Reply, TestClient, anonymous, as_user, becomes_true, checkpoint,
  last_as_reply,
}
import ../../share/outcome { Outcome, TieBreak }
import ../../share/press { Press }
import ../../share/proposal { Proposal, Prose, Side }
import ../../share/schedule { Schedule }
import ../../share/turnout { Turnout }
import ../account
import ../ballots
import ../disputes
import ../leading
import ../people
import ../reset
import ../reviews { Reading }
import ../roles { Role }
import ../room { Room, Wording, Writer }
import ../stances { Stake }
import ../summaries

// `dispute_id` is the dispute that their calls are about. At first it names none that exists.
pub data Actor { name: Text, user_id: Text, client: TestClient, dispute_id: Text = "missing" }

// `Server.FILE.NAME(…)` makes the call that the page would. `send` sends it and returns the result,
// or fails as it would on the page. `post_call` returns the whole reply.
pub fn Actor.send<T: Owned>(self, call: ExportCall<T>) -> T { @client.send(call) }

pub fn Actor.post_call<T: Owned>(self, call: ExportCall<T>) -> Reply { @client.post_call(call) }

pub fn Actor.new_call<T: Owned>(self, call: ExportCall<T>) -> Call { @client.new_call(call) }

// Each person has a browser of their own.
pub fn Actor.open_tab(self, path: Str) -> BrowserTab { @client.open_tab(path, browser: @name) }

// ## Accounts

pub fn visitor() -> Actor { Actor { name: "Visitor", user_id: "", client: anonymous() } }

// Returns the admin whom the settings in `play` add, newly signed in.
pub fn the_admin() -> Actor {
  admin = Actor { ..visitor(), name: "Admin" }.signed_in()
  Actor { ..admin, user_id: admin.id_of("Admin") }
}

// Returns someone who has been invited, has chosen a password and is signed in. The admin invites
// them, unless `by` says who does.
pub fn joined(name: Str, role: Role = :writer, by: Actor? = none) -> Actor {
  (lead, since) = (by else the_admin(), checkpoint())

  // `invite` reads People before they've joined, which is more than two_worlds can hold.
  lead.send(inviting(name, role))
  lead.welcome(name, since)
}

fn email_of(name: Str) -> Text { "{name.lower_ascii()}@example.com" }

pub fn Actor.email(self) -> Text { email_of(@name) }

fn Actor.id_of(self, name: Str) -> Text {
  everyone = @send(Server.people.list())
  copy (everyone.first_where(it => it.email == email_of(name)) else panic("not listed")).id
}

pub fn inviting(name: Str, role: Role = :writer) -> ExportCall<()> {
  Server.people.invite(name, email_of(name), role)
}

// Returns the invitee, who has no password yet.
pub fn Actor.invite(self, name: Str, role: Role = :writer) -> Actor {
  @send(inviting(name, role))
  Actor { ..visitor(), name, user_id: @id_of(name) }
}

// Has this person's invitee choose a password by their link, and returns them signed in with it.
pub fn Actor.welcome(self, name: Str, since: Checkpoint) -> Actor {
  invitee = Actor { ..visitor(), name }
  invitee.choose_password(invitee.mailed_code(since))
  Actor { ..invitee.signed_in(), user_id: @id_of(name) }
}

pub fn Actor.ask_for_link(self) { visitor().send(Server.reset.send_link(@email())) }

pub fn Actor.choose_password(self, code: Str, password: Str = "a-password") {
  @send(Server.reset.set_password(code, password))
}

pub fn Actor.signing_in(self) -> ExportCall<()> { Server.account.sign_in(@email(), "a-password") }

// Returns the same person, with a new session.
pub fn Actor.signed_in(self) -> Actor {
  Actor { ..self, client: as_user(@name).with_login(visitor().post_call(@signing_in())) }
}

pub fn Actor.set_role(self, other: Actor, role: Role) {
  @send(Server.people.set_role(other.user_id, role))
}

pub fn Actor.disable(self, other: Actor) { @send(Server.people.set_disabled(other.user_id, true)) }

// They're still signed out afterward.
pub fn Actor.enable(self, other: Actor) { @send(Server.people.set_disabled(other.user_id, false)) }

// ## Disputes

// Returns the same person, with their calls now about the dispute that they've posted.
pub fn Actor.post(self, proposal: Proposal, schedule: Schedule = Schedule {}) -> Actor {
  Actor { ..self, dispute_id: @send(Server.disputes.post(proposal, schedule)) }
}

// Returns the same person, with their calls now about `other`'s dispute.
pub fn Actor.in_dispute_of(self, other: Actor) -> Actor {
  Actor { ..self, dispute_id: other.dispute_id }
}

// Returns someone who has just joined, and has no side in this person's dispute.
pub fn Actor.newcomer(self, name: Str, role: Role = :writer) -> Actor {
  joined(name, role).in_dispute_of(self)
}

// Returns a new writer who has taken this side.
pub fn Actor.recruit(self, name: Str, side: Side) -> Actor {
  writer = @newcomer(name)
  writer.take_side(side)
  writer
}

pub fn Actor.open(self) -> BrowserTab { @open_tab("/disputes/{@dispute_id}") }

pub fn Actor.room(self) -> Room { @send(Server.room.show(@dispute_id)) }

// Returns what this person is shown of a writer.
pub fn Actor.sees(self, writer: Actor) -> Writer {
  @room().writers.first_where(it => it.id == writer.user_id) else panic("they have no side")
}

// Returns every wording of a writer's that this person can get, with the oldest first.
pub fn Actor.wordings_of(self, writer: Actor) -> List<Wording> { @whole_history(@sees(writer)) }

pub fn Actor.whole_history(self, writer: Writer) -> List<Wording> {
  var found = List<Wording>(), page: u32 = 1
  loop {
    revisions = @send(Server.room.history(@dispute_id, writer.id, page))
    found.append(revisions.map(it => it.wording))
    if revisions.last()?.previous is none { break }
    page += 1
  }

  expect found.first() == writer.current
  found.reversed()
}

pub fn Actor.stake(self) -> Seen<Stake?> {
  me = @room().writers.first_where(it => it.is_me)
  Seen.of(me.map(it => Stake { side: it.side, argument: it.argument, summary: it.current?.text }))
}

pub fn Actor.taking_side(self, side: Side) -> ExportCall<()> {
  Server.stances.take_side(@dispute_id, Seen.of(@room().proposal), @stake(), side)
}

pub fn Actor.take_side(self, side: Side) { @send(@taking_side(side)) }

pub fn Actor.leaving(self) -> ExportCall<()> { Server.stances.leave(@dispute_id, @stake()) }

pub fn Actor.leave(self) { @send(@leaving()) }

pub fn Actor.arguing(self, text: Str) -> ExportCall<Prose> {
  me = @sees(self)
  Server.stances.argue(@dispute_id, me.side, Edit.of(me.argument, text))
}

pub fn Actor.locking(self) -> ExportCall<()> {
  // A writer isn't told, and sends the call anyway, so that its own refusal is tested.
  left_out = @send(Server.leading.undecided(@dispute_id)) catch _ { [] }
  Server.leading.open_review(@dispute_id, Seen.of(left_out))
}

pub fn Actor.open_review(self) { @send(@locking()) }

pub fn Actor.writing(self, text: Str) -> ExportCall<Prose> {
  me = @sees(self)
  Server.summaries.write(
    @dispute_id,
    me.side,
    Seen.of(me.standing is :earned),
    Edit.of(me.current?.text else "", text),
  )
}

pub fn Actor.write(self, text: Str) { _ = @send(@writing(text)) }

// Returns this writer's current wording, as they'd show it to anyone.
pub fn Actor.reading(self) -> Seen<Reading> {
  wording = @sees(self).current else panic("they have no summary")
  Seen.of(Reading { number: wording.number, text: wording.text })
}

pub fn Actor.accepting(self, writer: Actor) -> ExportCall<()> {
  Server.reviews.accept(@dispute_id, writer.user_id, writer.reading())
}

pub fn Actor.accept(self, writer: Actor) { @send(@accepting(writer)) }

pub fn Actor.send_back(self, writer: Actor, note: Str) {
  @send(Server.reviews.send_back(@dispute_id, writer.user_id, writer.reading(), note))
}

pub fn Actor.open_vote(self) { @send(Server.leading.open_vote(@dispute_id)) }

// The first press on a screen that has just been opened, and shows the vote that `shown` cast.
pub fn first_press(id: Str, shown: Press?, side: Side) -> ExportCall<()> {
  press = Press { screen: (shown?.screen else 0) + 1, number: 1 }
  Server.ballots.cast(id, Seen.of(shown), press, side)
}

pub fn Actor.voting(self, side: Side) -> ExportCall<()> {
  first_press(@dispute_id, @room().my_press, side)
}

pub fn Actor.vote(self, side: Side) { @send(@voting(side)) }

pub fn Actor.closing(self) -> ExportCall<()> {
  earned = @room().writers.filter(writer => writer.standing is :earned)
  turnout = Turnout {
    earned: earned.map(writer => writer.id),
    voted: earned.filter(writer => writer.has_voted).map(writer => writer.id),
  }

  Server.leading.close_vote(@dispute_id, Seen.of(turnout))
}

pub fn Actor.close_vote(self) { @send(@closing()) }

pub fn Actor.break_tie(self, side: Side) {
  @send(Server.leading.break_tie(@dispute_id, TieBreak { side, reason: "" }))
}

pub fn Actor.withdraw(self) { @send(Server.leading.withdraw(@dispute_id)) }

pub fn Actor.scheduling(self, schedule: Schedule) -> ExportCall<Schedule> {
  Server.leading.set_deadlines(@dispute_id, Edit.of(@room().schedule, schedule))
}

pub fn Actor.schedule(self, schedule: Schedule) { _ = @send(@scheduling(schedule)) }

pub fn Actor.outcome(self) -> Outcome { @room().outcome else panic("the vote hasn't closed") }

// ## Mail

// The mail that has reached this person.
pub fn Actor.mail(self, since: Checkpoint) -> List<OutgoingCall> {
  since.outgoing_calls("MAIL {@email()}")
}

// The prompts that each of those lists.
pub fn Actor.mailed_prompts(self, since: Checkpoint) -> List<Text> {
  @mail(since).map(it => it.body.lines().filter_map(line => line.strip_prefix("- ")).join(" · "))
}

pub fn Actor.subjects(self, since: Checkpoint) -> List<Text> {
  @mail(since).map(it => it.header("subject"))
}

// Returns the code that ends the link in the newest mail to them.
pub fn Actor.mailed_code(self, since: Checkpoint) -> Text {
  expect becomes_true(20s, () => not @mail(since).is_empty())
  link = copy last_as_reply(@mail(since)).body.lines()[0]
  Text(link.cut('#').1 else panic("that mail has no link"))
}

// ## Looking for secrets

pub fn clients_of(people: [Actor]) -> List<TestClient> { people.map(it => it.client) }

// two_worlds can't make these calls up, so a scene sends them to have their replies compared.
pub fn Actor.try_edits(self, id: Str) {
  _ = @post_call(Server.stances.argue(id, :b, Edit.of("", "Stakes.")))
  _ = @post_call(Server.summaries.write(id, :b, Seen.of(false), Edit.of("", "Words.")))
  _ = @post_call(Server.stances.leave(id, Seen.of(none)))
  _ = @post_call(Server.leading.set_deadlines(id, Edit.of(Schedule {}, Schedule {})))
  _ = @post_call(Server.people.rename("missing", Edit.of("Ewa", "Iga")))
}

// Nor can it try every mix of a history's arguments, so a scene asks for the one that could tell.
pub fn Actor.try_history(self, writer: Actor) {
  _ = @post_call(Server.room.history(writer.dispute_id, writer.user_id, 1))
}
