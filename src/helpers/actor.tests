// The people in a scene, and the calls that they make.
import calls { Edit, ExportCall, Seen }
import test_tabs { BrowserTab }
import server/scenarios {
  Call, Checkpoint, OutgoingCall, Reply, TestClient, anonymous, as_user, becomes_true, checkpoint,
  last_as_reply,
}
import ../../share/outcome { Outcome, TieBreak }
import ../../share/press { Press }
import ../../share/proposal { PlotOption, Proposal, Prose, Side }
import ../../share/schedule { Schedule }
import ../account
import ../ballots
import ../leading { Turnout }
import ../people
import ../reset
import ../reviews { Reading }
import ../roles { Role }
import ../room { Room, Wording, Writer }
import ../stances { Stake }
import ../summaries

// `Server.FILE.NAME(…)` makes the call that the page would. A client's `send` sends it and returns
// the result, or fails as it would on the page. `post_call` returns the whole reply.
pub fn joined(name: Str) -> TestClient { invited(name).0 }

// Returns the code that ends the link in the newest mail to them.
pub fn mailed_code(name: Str, since: Checkpoint) -> Text {
  to_them: Text = "MAIL {name.lower_ascii()}@example.com"
  expect becomes_true(20s, () => not since.outgoing_calls(to_them).is_empty())
  line = copy last_as_reply(since.outgoing_calls(to_them)).body.lines()[0]
  Text(line.cut('#').1 else panic("that mail has no link"))
}

// The settings in `play` add an admin, who is `signed_in("admin")`.
pub fn signed_in(name: Str) -> TestClient {
  signing_in = Server.account.sign_in("{name}@example.com", "a-password")
  as_user(name).with_login(anonymous().post_call(signing_in))
}

// Returns someone whom the admin has invited, unless `by` says who, and their account's id.
pub fn invited(name: Str, role: Role = :writer, by: TestClient? = none) -> (TestClient, Text) {
  (staff, since) = (by else signed_in("admin"), checkpoint())
  staff.send(Server.people.invite(name, "{name.lower_ascii()}@example.com", role))
  anonymous().send(Server.reset.set_password(mailed_code(name, since), "a-password"))
  (signed_in(name), id_of(staff, name.lower_ascii()))
}

pub fn id_of(staff: TestClient, name: Str) -> Text {
  everyone = staff.send(Server.people.list())
  copy (everyone.first_where(it => it.email == "{name}@example.com") else panic("not listed")).id
}

// Someone who is signed in, and the id of the dispute that their calls are about.
pub data Actor { name: Text, client: TestClient, dispute_id: Text }

pub fn Actor.send<T: Owned>(self, call: ExportCall<T>) -> T { @client.send(call) }

pub fn Actor.post_call<T: Owned>(self, call: ExportCall<T>) -> Reply { @client.post_call(call) }

pub fn Actor.new_call<T: Owned>(self, call: ExportCall<T>) -> Call { @client.new_call(call) }

// Each person has a browser of their own.
pub fn Actor.open_tab(self, path: Str) -> BrowserTab { @client.open_tab(path, browser: @name) }

// Returns a new writer who has no side.
pub fn Actor.newcomer(self, name: Str) -> Actor {
  Actor { name, client: joined(name), dispute_id: @dispute_id }
}

// Returns a new writer who has taken this side.
pub fn Actor.recruit(self, name: Str, side: Side) -> Actor {
  writer = @newcomer(name)
  writer.take_side(side)
  writer
}

// Has the admin disable this person, or enable them. Either way, they're left signed out.
pub fn Actor.set_disabled(self, is_disabled: Bool) {
  admin = signed_in("admin")
  admin.send(Server.people.set_disabled(id_of(admin, @name.lower_ascii()), is_disabled))
}

pub fn Actor.open(self) -> BrowserTab { @open_tab("/disputes/{@dispute_id}") }

pub fn Actor.room(self) -> Room { @send(Server.room.show(@dispute_id)) }

// Returns what this person is shown of a writer.
pub fn Actor.sees(self, writer: Actor) -> Writer {
  @room().writers.first_where(it => it.name == writer.name) else panic("they have no side")
}

// Returns every wording of a writer's that this person can get, with the oldest first.
pub fn Actor.wordings_of(self, writer: Actor) -> List<Wording> {
  whole_history(@client, @dispute_id, @sees(writer))
}

pub fn whole_history(client: TestClient, id: Str, writer: Writer) -> List<Wording> {
  var found = List<Wording>(), page: u32 = 1
  loop {
    revisions = client.send(Server.room.history(id, writer.id, page))
    found.append(revisions.map(it => it.wording))
    if revisions.last()?.previous is none { break }
    page += 1
  }

  expect found.first() == writer.current
  found.reversed()
}

pub fn Actor.stake(self) -> Seen<Stake?> {
  me = @room().writers.first_where(it => it.is_me)
  Seen.of(me.map(it => Stake { side: it.side, argument: it.argument, summary: it.current?.text }))
}

pub fn Actor.taking_side(self, side: Side) -> ExportCall<()> {
  Server.stances.take_side(@dispute_id, Seen.of(@room().proposal), @stake(), side)
}

pub fn Actor.take_side(self, side: Side) { @send(@taking_side(side)) }

pub fn Actor.leaving(self) -> ExportCall<()> { Server.stances.leave(@dispute_id, @stake()) }

pub fn Actor.leave(self) { @send(@leaving()) }

pub fn Actor.arguing(self, text: Str) -> ExportCall<Prose> {
  me = @sees(self)
  Server.stances.argue(@dispute_id, me.side, Edit.of(me.argument, text))
}

pub fn Actor.locking(self) -> ExportCall<()> {
  // A writer isn't told, and sends the call anyway, so that its own refusal is tested.
  left_out = @send(Server.leading.undecided(@dispute_id)) catch _ { [] }
  Server.leading.open_review(@dispute_id, Seen.of(left_out))
}

pub fn Actor.open_review(self) { @send(@locking()) }

pub fn Actor.writing(self, text: Str) -> ExportCall<Prose> {
  me = @sees(self)
  Server.summaries.write(
    @dispute_id,
    me.side,
    Seen.of(me.standing is :earned),
    Edit.of(me.current?.text else "", text),
  )
}

pub fn Actor.write(self, text: Str) { _ = @send(@writing(text)) }

// Returns this writer's current wording, as they'd show it to anyone.
pub fn Actor.reading(self) -> Seen<Reading> {
  wording = @sees(self).current else panic("they have no summary")
  Seen.of(Reading { number: wording.number, text: wording.text })
}

pub fn Actor.accepting(self, writer: Actor) -> ExportCall<()> {
  Server.reviews.accept(@dispute_id, @sees(writer).id, writer.reading())
}

pub fn Actor.accept(self, writer: Actor) { @send(@accepting(writer)) }

pub fn Actor.send_back(self, writer: Actor, note: Str) {
  @send(Server.reviews.send_back(@dispute_id, @sees(writer).id, writer.reading(), note))
}

pub fn Actor.open_vote(self) { @send(Server.leading.open_vote(@dispute_id)) }

// The first press on a screen that has just been opened, and shows the vote that `shown` cast.
pub fn first_press(id: Str, shown: Press?, side: Side) -> ExportCall<()> {
  press = Press { screen: (shown?.screen else 0) + 1, number: 1 }
  Server.ballots.cast(id, Seen.of(shown), press, side)
}

pub fn Actor.voting(self, side: Side) -> ExportCall<()> {
  first_press(@dispute_id, @room().my_press, side)
}

pub fn Actor.vote(self, side: Side) { @send(@voting(side)) }

pub fn Actor.closing(self) -> ExportCall<()> {
  earned = @room().writers.filter(writer => writer.standing is :earned)
  turnout = Turnout {
    earned: earned.map(writer => writer.id),
    voted: earned.filter(writer => writer.has_voted).map(writer => writer.id),
  }

  Server.leading.close_vote(@dispute_id, Seen.of(turnout))
}

pub fn Actor.close_vote(self) { @send(@closing()) }

pub fn Actor.break_tie(self, side: Side) {
  @send(Server.leading.break_tie(@dispute_id, TieBreak { side, reason: "" }))
}

pub fn Actor.withdraw(self) { @send(Server.leading.withdraw(@dispute_id)) }

pub fn Actor.scheduling(self, schedule: Schedule) -> ExportCall<Schedule> {
  Server.leading.set_deadlines(@dispute_id, Edit.of(@room().schedule, schedule))
}

pub fn Actor.schedule(self, schedule: Schedule) { _ = @send(@scheduling(schedule)) }

// The mail that has reached this person.
pub fn Actor.mail(self, since: Checkpoint) -> List<OutgoingCall> {
  since.outgoing_calls("MAIL {@name.lower_ascii()}@example.com")
}

// The prompts that each of those lists.
pub fn Actor.mailed_prompts(self, since: Checkpoint) -> List<Text> {
  @mail(since).map(it => it.body.lines().filter_map(line => line.strip_prefix("- ")).join(" · "))
}

pub fn Actor.subjects(self, since: Checkpoint) -> List<Text> {
  @mail(since).map(it => it.header("subject"))
}

pub fn Actor.outcome(self) -> Outcome { @room().outcome else panic("the vote hasn't closed") }

// two_worlds can't make these calls up, so a scene sends them to have their replies compared.
pub fn try_edits(client: TestClient, id: Str) {
  _ = client.post_call(Server.stances.argue(id, :b, Edit.of("", "Stakes.")))
  _ = client.post_call(Server.summaries.write(id, :b, Seen.of(false), Edit.of("", "Words.")))
  _ = client.post_call(Server.stances.leave(id, Seen.of(none)))
  _ = client.post_call(Server.leading.set_deadlines(id, Edit.of(Schedule {}, Schedule {})))
  _ = client.post_call(Server.people.rename("missing", Edit.of("Ewa", "Iga")))
}

// Nor can it try every mix of a history's arguments, so a scene asks for the one that could tell.
pub fn try_history(client: TestClient, writer: Actor) {
  _ = client.post_call(Server.room.history(writer.dispute_id, writer.sees(writer).id, 1))
}
