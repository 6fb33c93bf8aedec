// The people and places that most scenes begin with.
import calls { CallErrorKind, Edit, ExportCall, Seen }
import test_tabs { BrowserTab }
import server/scenarios { TestClient }
import ./helpers { add_lane, id_of, invited, march, reopening, resident_of, saying }
import ./main { play }
import ./people
import ./promises
import ./records { Record, Version }
import ./residents
import ./threads { Post, Thread }

// Ana, Bia and Caio live in Beco do Sol, and Davi in Travessa da Paz. Lia is the project's liaison,
// and Olga an organizer. Ana has started the thread `trench`.
pub data Neighborhood {
  sol: Text,
  paz: Text,
  ana: TestClient,
  bia: TestClient,
  caio: TestClient,
  davi: TestClient,
  lia: TestClient,
  olga: TestClient,
  trench: Text,
}

// A scene starts on Monday, March 1, 2027, at six in the morning in Brazil.
pub fn visit(scene: fn(Neighborhood)) { play(() => scene(settle())) }

pub fn settle() -> Neighborhood {
  (sol, paz) = (add_lane("Beco do Sol"), add_lane("Travessa da Paz"))
  ana = resident_of(sol, "Ana")
  Neighborhood {
    trench: ana.send(
      Server.threads.start(:trench, "Trench by the bakery", "It's been open for weeks.")
    ),
    ana,
    bia: resident_of(sol, "Bia"),
    caio: resident_of(sol, "Caio"),
    davi: resident_of(paz, "Davi"),
    lia: invited("Lia", :liaison).0,
    olga: invited("Olga", :organizer).0,
    sol,
    paz,
  }
}

// ## People

// Olga takes away their staff role, and puts them in Beco do Sol.
pub fn Neighborhood.step_down(self, name: Str) {
  id = id_of(@olga, name)
  @olga.send(Server.people.set_role(id, :resident))
  _ = @olga.send(Server.residents.place(id, Edit.of("", @sol)))
}

// Olga moves someone who lives in Beco do Sol to Travessa da Paz.
pub fn Neighborhood.move_house(self, name: Str) {
  _ = @olga.send(Server.residents.place(id_of(@olga, name), Edit.of(@sol, @paz)))
}

// ## Ana's thread

// It's as she sees it.
pub fn Neighborhood.thread(self) -> Thread { @ana.send(Server.threads.one(@trench)) }

pub fn Neighborhood.first_post(self) -> Post { copy @thread().posts[0] }

pub fn Neighborhood.open_thread(self, client: TestClient, browser: Str) -> BrowserTab {
  client.open_tab("/threads/{@trench}", browser: browser)
}

// The call has to be refused in that way, and leave the thread as it was.
pub fn Neighborhood.expect_refusal(
  self,
  sender: TestClient,
  call: ExportCall<()>,
  kind: CallErrorKind,
) {
  before = @thread()
  expect sender.send(call) fails e and e.kind == kind
  expect @thread() == before
}

pub fn Neighborhood.saying(self, reopenings: Int = 0) -> ExportCall<()> {
  saying(@trench, reopenings: reopenings)
}

pub fn Neighborhood.reopening(self, reopenings: Int = 0) -> ExportCall<()> {
  reopening(@trench, reopenings: reopenings)
}

pub fn Neighborhood.remove_first_post(self, remover: TestClient) {
  first = copy remover.send(Server.threads.one(@trench)).posts[0]
  remover.send(Server.threads.remove_post(@trench, first.id))
}

// ## Its first promise

// Lia promises to close the trench by Friday, March 5.
pub fn Neighborhood.promise_friday(self) {
  _ = @lia.send(Server.promises.make(@trench, "We're on it.", "Close the trench", march(5)))
}

pub fn Neighborhood.record(self) -> Record { copy @thread().promises[0].record }

pub fn Neighborhood.seen(self) -> Seen<Version> { Seen.of(@record().version) }

pub fn Neighborhood.report(self) { @lia.send(Server.promises.report_done(@seen(), "Paved.")) }

// The resident agrees with the report's day.
pub fn Neighborhood.confirm(self, resident: TestClient) {
  report = @record().events.last_where(event => event.act is :reported(_)) else panic("no report")
  resident.send(Server.promises.confirm(@seen(), report.day))
}

// The resident says that it was done by that day of March.
pub fn Neighborhood.confirm_by(self, resident: TestClient, day: Int) {
  resident.send(Server.promises.confirm(@seen(), march(day)))
}
