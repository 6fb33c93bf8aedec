// What any scene may need. Those that need its usual people and places are in neighborhood.tests.
//
// `Server.FILE.NAME(…)` makes the call that the page would. A client's `send` sends it and returns
// the result, or fails as it would on the page. `post_call` returns the whole reply.
import calls { ExportCall, Seen }
import codec
import test_tabs { BrowserTab, role }
import time { Date }
import server/scenarios {
  Checkpoint, Reply, TestClient, anonymous, as_user, becomes_true, checkpoint, last_as_reply,
}
import ./account
import ./board { LaneBoard }
import ./closing { Round }
import ./lane_changes { Place }
import ./lanes { LaneName }
import ./people
import ./photos { Picture }
import ./records { Version }
import ./reset
import ./residents { Newcomer }
import ./roles { Role }

pub fn march(day: Int) -> Date { Date.of(2027, 3, day) else panic("March has no such day") }

// It's a PNG of one pixel.
pub fn picture() -> Picture {
  png = "iVBORw0KGgoAAAANSUhEUgAAAAEAAAABCAYAAAAfFcSJAAAADUlEQVR42mNk+M9QDwADhgGAWjR9awAAAABJRU5ErkJggg=="
  Picture {
    client_file_name: "trench.png",
    client_content_type: "image/png",
    bytes: codec.from_base64(png) else never,
  }
}

// ## Accounts

pub fn joined(name: Str) -> TestClient {
  since = checkpoint()
  _ = post_join(name, none)
  as_user(name).with_login(post_join(name, mailed_code(name, since)))
}

pub fn post_join(name: Str, code: Text?) -> Reply {
  anonymous().post_call(Server.account.join(name, "{name}@example.com", "a-password", code))
}

// Returns the code in the newest mail to them, which starts with that or with a link that ends in
// it.
pub fn mailed_code(name: Str, since: Checkpoint) -> Text {
  to_them: Text = "MAIL {name.lower_ascii()}@example.com"
  expect becomes_true(20s, () => not since.outgoing_calls(to_them).is_empty())
  line = copy last_as_reply(since.outgoing_calls(to_them)).body.lines()[0]
  Text(line.cut('#').1 else line)
}

// The settings in `play` add an organizer, who is `signed_in("admin")`.
pub fn signed_in(name: Str) -> TestClient {
  signing_in = Server.account.sign_in("{name}@example.com", "a-password")
  as_user(name).with_login(anonymous().post_call(signing_in))
}

// Returns someone whom the first organizer has invited, and their account's id.
pub fn invited(name: Str, as_role: Role = :resident) -> (TestClient, Text) {
  (admin, since) = (signed_in("admin"), checkpoint())
  admin.send(Server.people.invite(name, "{name.lower_ascii()}@example.com", as_role))
  (accept_invitation(name, since), id_of(admin, name))
}

pub fn accept_invitation(name: Str, since: Checkpoint) -> TestClient {
  anonymous().send(Server.reset.set_password(mailed_code(name, since), "a-password"))
  signed_in(name)
}

pub fn id_of(staff: TestClient, name: Str) -> Text {
  everyone = staff.send(Server.people.list())
  copy (everyone.first_where(it => it.email.equals_no_case_ascii("{name}@example.com"))
    else panic("not listed")).id
}

pub fn sign_in_by_form(tab: BrowserTab, name: Str, password: Str) {
  tab.type("Email", "{name}@example.com")
  tab.type("Password", password)
  tab.click(role(:button, "Sign in"))
}

// ## Lanes

pub fn add_lane(name: LaneName) -> Text { signed_in("admin").send(Server.lanes.add(name)) }

// Has someone join and ask for a lane, and lets them in.
pub fn resident_of(lane_id: Str, name: Str) -> TestClient {
  (resident, organizer) = (joined(name), signed_in("admin"))
  resident.send(Server.residents.ask(lane_id, "House 1"))
  organizer.send(Server.residents.let_in(request_from(organizer, name)))
  resident
}

pub fn request_from(organizer: TestClient, name: Str) -> Seen<Newcomer> {
  pending = organizer.send(Server.residents.newcomers())
  Seen.of(pending.first_where(it => it.name == name) else panic("they haven't asked"))
}

// ## Calls that say what their sender has seen

// A promise as it is after that many moves and reports.
pub fn after_updates(id: Str, revision: Int) -> Seen<Version> { Seen.of(Version { id, revision }) }

// "No date needed", from someone who has seen that many reopenings of the thread.
pub fn saying(id: Str, reopenings: Int = 0) -> ExportCall<()> {
  Server.closing.no_date_needed(Seen.of(Round { id, reopenings }))
}

// Likewise, "Still a problem".
pub fn reopening(id: Str, reopenings: Int = 0) -> ExportCall<()> {
  Server.closing.reopen(Seen.of(Round { id, reopenings }))
}

pub fn changing(id: Str, old_lane_id: Str, new_lane_id: Str) -> ExportCall<()> {
  Server.lane_changes.change(Seen.of(Place { id, lane_id: old_lane_id }), new_lane_id)
}

// ## What the public sees

pub fn public_page(lane_id: Str) -> LaneBoard { anonymous().send(Server.board.lane(lane_id)) }

// How many threads the public sees as waiting, closed and removed in a lane.
pub fn counts(lane_id: Str) -> (Int, Int, Int) {
  shown = public_page(lane_id)
  (shown.backlog.count, shown.problems.closed, shown.problems.removed)
}

// Presses the button on a lane's page, and returns the lines that were copied. The last is a link.
pub fn copy_summary(tab: BrowserTab) -> List<Text> {
  tab.click("Copy a summary")
  (tab.copied() else "").split('\n').list().map(line => Text(line))
}
