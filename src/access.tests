import calls { Edit, Seen }
import server/access_test { Customer }
import server/request_search
import server/scenarios { Reply, TestClient, anonymous, wait }
import server/two_worlds
import ./helpers {
  add_lane, after_updates, changing, id_of, invited, joined, march, picture, reopening,
  request_from, resident_of, saying, signed_in,
}
import ./hiding
import ./lanes
import ./main { play }
import ./neighborhood
import ./people
import ./photos
import ./promises
import ./residents
import ./threads

// This fails if a user can see or change what's another's, or use what's only for staff. It finds
// each export by itself. What the forum is meant to share is listed here.
test "each route keeps users apart" with scenarios {
  set_time_limit(5m)
  access_test.run(play, set_up_users, [
    :shared("/_calls/account/join"),
    :shared("/_calls/reset/*"),
    :shared("/_calls/lanes/list /_calls/board/*"),
    :shared("/_calls/forum/list /_calls/threads/one /_calls/threads/reply /photos/:id"),
    :shared_input("/_calls/account/change_password", "new_password"),  // Any text will do.
    :shared_input("/_calls/residents/ask", "lane_id"),
  ])
}

// A search takes over half a minute, so this has one fixed seed, and not the gate's 128.
test "no request breaks a rule or panics" with scenarios {
  set_time_limit(10m)
  request_search.run(play, 1, set_up_users)
}

// The first test lets a `:shared` route send anything. These play a scene twice, changing only a
// secret, and fail if any route then sends an outsider something different.
test "only organizers can tell what a member's email address is" with scenarios {
  set_time_limit(5m)
  two_worlds.run(play, worlds => {
    (admin, (bo, _)) = (signed_in("admin"), invited("bo", :liaison))
    _ = worlds.secretly_either(
      owner: admin,
      outsiders: [bo, anonymous()],
      () => admin.post_call(Server.people.invite("Ann", "ann@example.com", :resident)),
      () => admin.post_call(Server.people.invite("Ann", "amy@example.com", :resident)),
    )
  })
}

test "only organizers can tell where a newcomer lives" with scenarios {
  set_time_limit(5m)
  two_worlds.run(play, worlds => {
    (sol, ana) = (add_lane("Beco do Sol"), joined("ana"))
    _ = worlds.secretly_either(
      owner: ana,
      outsiders: [resident_of(sol, "bia"), invited("lia", :liaison).0, anonymous()],
      () => ana.post_call(Server.residents.ask(sol, "House 12")),
      () => ana.post_call(Server.residents.ask(sol, "House 97")),
    )
  })
}

test "nobody outside the forum can tell which resident answered, or what they wrote"
    with scenarios {
  set_time_limit(5m)
  two_worlds.run(play, worlds => {
    here = neighborhood.settle()
    here.promise_friday()
    here.report()
    (seen, newcomer) = (here.seen(), joined("Rui"))
    _ = worlds.secretly_either(
      owner: here.lia,
      outsiders: [newcomer, anonymous()],
      () => {
        _ = here.ana.send(Server.threads.start(:leak, "A leak at my door", "At number 12"))
        here.ana.post_call(Server.promises.dispute(seen, "It's still open."))
      },
      () => {
        _ = here.bia.send(Server.threads.start(:leak, "I can't get out", "At number 97"))
        here.bia.post_call(Server.promises.dispute(seen, "The lid is missing."))
      },
    )
  })
}

test "nobody outside the forum can tell who started, closed or reopened a thread" with scenarios {
  set_time_limit(5m)
  two_worlds.run(play, worlds => {
    here = neighborhood.settle()
    _ = worlds.secretly_either(
      owner: here.lia,
      outsiders: [joined("Rui"), anonymous()],
      () => start_and_vote(here, "Rats at my door", here.ana, here.bia),
      () => start_and_vote(here, "It smells awful", here.bia, here.caio),
    )
  })
}

fn start_and_vote(
  here: neighborhood.Neighborhood,
  title: threads.Title,
  author: TestClient,
  neighbor: TestClient,
) -> Reply {
  id = author.send(Server.threads.start(:leak, title, threads.Message.of(title) else never))
  author.send(saying(id))
  neighbor.send(reopening(id))

  // Ana closes her trench alone in one world, and Bia and Caio close it in the other.
  author.send(here.saying())
  _ = neighbor.post_call(here.saying())
  author.post_call(saying(id, reopenings: 1))
}

test "nobody outside the forum can tell which lane a thread has been in, or who changed it"
    with scenarios {
  set_time_limit(5m)
  two_worlds.run(play, worlds => {
    here = neighborhood.settle()
    (otto, nova) = (invited("Otto", :organizer).0, add_lane("Rua Nova"))
    _ = worlds.secretly_either(
      owner: here.ana,
      outsiders: [joined("Rui"), anonymous()],
      () => {
        here.olga.send(changing(here.trench, here.sol, here.paz))
        here.olga.post_call(changing(here.trench, here.paz, here.sol))
      },
      () => {
        otto.send(changing(here.trench, here.sol, nova))
        otto.post_call(changing(here.trench, nova, here.sol))
      },
    )
  })
}

test "nobody outside the forum can tell what hidden words say, or who hid them" with scenarios {
  set_time_limit(5m)
  two_worlds.run(play, worlds => {
    here = neighborhood.settle()
    (otto, newcomer) = (invited("Otto", :organizer).0, joined("Rui"))
    _ = worlds.secretly_either(
      owner: here.ana,
      outsiders: [newcomer, anonymous()],
      () => write_and_hide(here, "Ask Dona Maria", here.olga),
      () => write_and_hide(here, "Seu João is out", otto),
    )
    wait(24h)  // It's then among the longest overdue too.
  })
}

fn write_and_hide(
  here: neighborhood.Neighborhood,
  words: promises.Commitment,
  organizer: TestClient,
) -> Reply {
  id = here.lia.send(Server.promises.make(here.trench, "Soon.", words, march(1)))
  here.lia.send(
    Server.promises.move_date(here.seen(), march(12), promises.Reason.of(words) else never)
  )
  here.lia.send(Server.promises.report_done(here.seen(), promises.Note.of(words) else never))
  for line in 0..2 { organizer.send(Server.hiding.hide(id, line)) }
  organizer.post_call(Server.hiding.hide(id, 2))
}

// The generated tests don't get all of these to succeed. Here the organizer's own call then shows
// that nothing but who was asking stopped the others.
test "only an organizer withdraws an invitation, disables someone or changes their lane"
    with scenarios {
  neighborhood.visit(here => {
    here.olga.send(Server.people.invite("Zeca", "zeca@example.com", :resident))
    (zeca_id, bia_id) = (id_of(here.olga, "zeca"), id_of(here.olga, "Bia"))
    outsiders = [copy here.ana, copy here.lia, joined("Rui")]

    placing = Server.residents.place(bia_id, Edit.of(here.sol, here.paz))
    for outsider in outsiders {
      expect outsider.send(placing) fails e and e.kind is :forbidden
    }

    _ = here.olga.send(placing)

    for call in [Server.people.withdraw(zeca_id), Server.people.set_disabled(bia_id, true)] {
      for outsider in outsiders { expect outsider.send(call) fails e and e.kind is :forbidden }
      here.olga.send(call)
    }
  })
}

const only_for_organizers = """
  /_calls/people/* /_calls/hiding/* /_calls/lane_changes/* /_calls/lanes/* /_calls/residents/*
  except /_calls/lanes/list /_calls/residents/my_request /_calls/residents/ask
  """

const only_for_liaisons =
  "/_calls/promises/* except /_calls/promises/confirm /_calls/promises/dispute"

// This is called for each of two users, on one server. If the test can't make an export work, it
// prints a line to add here, and a release waits for that.
fn set_up_users(name: Str) -> Customer {
  (user, signed_out, admin) = (joined(name), joined("old-{name}"), signed_in("admin"))
  expect signed_out.post("/_calls/sign_out", "").status() == 204
  ((liaison, _), (leaver, leaver_id)) =
    (invited("liaison-{name}", :liaison), invited("left-{name}", :liaison))
  move_in(name, user, admin)
  change_a_lane(name, user, admin)
  close_and_reopen(name, user)
  go_through_a_promise(name, user, liaison, admin)
  Customer {
    people: [user],
    staff: [copy admin, copy liaison],  // They may see every user's data.
    staff_only: [only_for_organizers, only_for_liaisons],
    refused: [
      (signed_out, "/_calls/residents/my_request"),
      (liaison, only_for_organizers),
      (copy admin, "/_calls/promises/*"),
    ],
    leavers: [(leaver, admin.new_call(Server.people.set_disabled(leaver_id, true)))],
  }
}

fn move_in(name: Str, user: TestClient, admin: TestClient) {
  lane_id = add_lane("Beco {name}")
  _ = admin.send(Server.lanes.rename(lane_id, Edit.of("Beco {name}", "Rua {name}")))
  _ = admin.send(Server.residents.place(id_of(admin, name), Edit.of("", lane_id)))
  user.send(Server.residents.ask(lane_id, "House of {name}"))
  admin.send(Server.residents.decline(request_from(admin, name)))
  user.send(Server.residents.ask(lane_id, "House of {name}"))
  admin.send(Server.residents.let_in(request_from(admin, name)))
}

fn change_a_lane(name: Str, user: TestClient, admin: TestClient) {
  id = user.send(Server.threads.start(:steps, "Steps of {name}", "Seen by {name}"))
  home = copy user.send(Server.threads.one(id)).lane.id
  admin.send(changing(id, home, add_lane("Travessa {name}")))
}

// This leaves one thread closed and one waiting, so that others can try to change each.
fn close_and_reopen(name: Str, user: TestClient) {
  for is_reopened in [false, true] {
    id = user.send(Server.threads.start(:other, "Question of {name}", "Asked by {name}"))
    user.send(saying(id))
    if is_reopened { user.send(reopening(id)) }
  }
}

// This ends with a report that the lane is checking, so that others can try to answer it.
fn go_through_a_promise(name: Str, user: TestClient, liaison: TestClient, admin: TestClient) {
  thread_id = user.send(Server.threads.start(:trench, "Trench of {name}", "Written by {name}"))
  post_id = copy user.send(Server.threads.one(thread_id)).posts[0].id
  user.send(Server.photos.add(thread_id, post_id, picture()))

  id = liaison.send(Server.promises.make(thread_id, "Reply to {name}", "Fill it", march(5)))
  liaison.send(Server.promises.move_date(after_updates(id, 0), march(12), "Rain"))
  for line in 0..2 { admin.send(Server.hiding.hide(id, line)) }
  admin.send(Server.hiding.show(id, 0))
  liaison.send(Server.promises.report_done(after_updates(id, 1), ""))
  user.send(Server.promises.confirm(after_updates(id, 2), march(1)))
  user.send(Server.promises.dispute(after_updates(id, 2), "Says {name}"))
  liaison.send(Server.promises.report_done(after_updates(id, 2), ""))
}
