// These tests run the real server on a simulated network, disk and clock.
import tasks
import server/access_test { Customer }
import server/request_search
import server/scenarios { Reply, TestClient, anonymous, as_user, wait }
import server/two_worlds
import ./browser { open_tab }
import ./office { Office, new_office }
import ./reading { cables_in, shades_of }
import ./scenes {
  access_address, add_closet, add_panel, add_person, created, log_in, post_button, post_move,
  with_server,
}

test "a lead works through the queue in filing order" with scenarios {
  with_server(() => {
    office = new_office()
    for n in 1..=3 { _ = created(office.ask(office.lee, "join", n, n)) }
    expect office.lee.get("/requests/2").contains("<button disabled")
    expect post_button(office.lee, "approve", 2).status() == 409
    expect post_button(office.lee, "reject", 2).status() == 303
    expect post_button(office.lee, "approve", 1).status() == 303
    expect post_button(office.lee, "approve", 1).status() == 303
    expect post_button(office.lee, "approve", 4).status() == 404
    expect post_button(office.lee, "reject", 1).status() == 409
    expect post_button(office.lee, "approve", 2).status() == 409

    expect office.lee.get("/requests/1").contains("Approved and applied")
    expect office.lee.get("{office.pp1}/ports/1").contains("IDF-2 / SW1 / port 1")
    expect office.lee.get("{office.pp1}/ports/2").contains("It has no cable.")
    queue = office.lee.get("/queue")
    expect queue.contains("/requests/3")
      and not queue.contains("/requests/1")
      and not queue.contains("/requests/2")

    _ = created(office.ask(office.lee, "pull", 1, 1))
    expect post_button(office.lee, "approve", 3).status() == 303
    expect post_button(office.lee, "approve", 4).status() == 303
    expect office.lee.get("{office.sw1}/ports/1").contains("It has no cable.")
  })
}

test "the pages warn of a request whose ports have changed, and approving it rejects it"
    with scenarios {
  with_server(() => {
    office = new_office()
    office.approve(office.ask(office.lee, "join", 1, 1))
    _ = created(office.ask(office.lee, "join", 1, 2))
    _ = created(office.ask(office.lee, "join", 2, 1))
    expect post_button(office.lee, "approve", 2).status() == 303

    expect office.lee.get("/queue").contains("its ports have changed")
    expect office.lee.get("/requests/3").contains("approving it will reject it")
    expect post_button(office.lee, "approve", 3).status() == 303
    expect office.lee.get("/history").contains("Rejected, because its ports changed")
    expect office.lee.get("{office.pp1}/ports/2").contains("It has no cable.")
  })
}

test "when a request is approved and rejected at once, only one decision counts" with scenarios {
  with_server(() => {
    office = new_office()
    _ = created(office.ask(office.lee, "join", 1, 1))
    verbs = ["approve", "reject"]
    statuses = simulate(
      only: [],
      () => tasks.map_index(2, i => post_button(office.lee, verbs[i], 1).status()),
    )
    expect statuses.sorted() == [303, 409]
    expect office.lee.get("{office.pp1}/ports/1").contains("Cabled to") == (statuses[0] == 303)
  })
}

test "whatever fails, an approval is saved whole or not at all" with scenarios {
  with_server(() => {
    office = new_office()
    _ = created(office.ask(office.lee, "join", 1, 1))
    reply = simulate(() => post_button(office.lee, "approve", 1))

    is_applied = office.lee.get("/requests/1").contains("Approved and applied")
    if reply.end is :status(303) { expect is_applied }
    for panel in [office.pp1, office.sw1] {
      page = office.lee.get("{panel}/ports/1")
      expect page.contains("Cabled to") == is_applied and page.contains("claimed by") != is_applied
    }
  })
}

// Files this many requests, and returns the address of the queue's second page.
fn file_many(office: Office, count: Int) -> Text {
  panels = ["A", "B"].map(it => add_panel(office.lee, office.idf, it, columns: 60))
  for n in 1..=count {
    _ = created(post_move(office.tam, "join", (panels[0], n), (panels[1], n)))
  }

  "/queue?from={next_cursor(office.lee.get("/queue").body)}"
}

fn next_cursor(page: Str) -> Str {
  (page.cut_text("?from=").1 else panic("there's no link")).cut('\'').0
}

test "a long queue and history go on to a second page" with scenarios {
  with_server(() => {
    office = new_office()
    _ = file_many(office, 101)

    for (path, last) in [("/queue", ">request 101<"), ("/history", ">request 1<")] {
      first_page = office.lee.get(path).body
      expect first_page.count(">request ") == 100 and not first_page.contains(last)
      second_page = office.lee.get("{path}?from={next_cursor(first_page)}").body
      expect second_page.count(">request ") == 1 and second_page.contains(last)
    }
  })
}

test "the queue's second page doesn't say that the queue is empty when its own rows have gone"
    with scenarios {
  with_server(() => {
    office = new_office()
    second_page = file_many(office, 101)
    expect post_button(office.lee, "reject", 101).status() == 303
    expect not office.lee.get(second_page).contains("No requests are waiting")
  })
}

test "as the queue drains from either end, each of its pages says that it's empty only when it is"
    with scenarios {
  with_server(() => {
    office = new_office()
    second_page = file_many(office, 102)
    is_from_front = each(true, false)
    for decided in 1..=102 {
      number = if is_from_front { decided } else { 103 - decided }
      _ = created(post_button(office.lee, "reject", number))
      for path in ["/queue", second_page[..]] {
        expect office.lee.get(path).contains("No requests are waiting") == (decided == 102)
      }
    }
  })
}

test "a technician files requests, and only a lead decides them" with scenarios {
  with_server(() => {
    office = new_office()
    page = office.tam.get(created(office.ask(office.tam, "join", 1, 1)))
    expect page.contains("tam, 2027-03-01") and not page.contains("/approve")
    expect post_button(office.tam, "approve", 1).status() == 403
    expect post_button(office.tam, "reject", 1).status() == 403
    expect post_button(add_person(office.lee, "max", is_lead: true), "approve", 1).status() == 303
    expect office.tam.get("/requests/1").contains("Decided by max")
  })
}

const new_desk = "ticket=INC0012345&reason=new+desk"

fn is_conflict(reply: Reply, words: Str) -> Bool { reply.status() == 409 and reply.contains(words) }

test "a join that's sent twice leads to its request both times" with scenarios {
  with_server(() => {
    office = new_office()
    for _ in 1..=2 {
      expect created(office.ask(office.tam, "join", 1, 5, new_desk)) == "/requests/1"
    }

    expect office.tam.get("/history").body.count(">request ") == 1

    claimed = "Not filed. IDF-2 / PP-1 / port 1 is claimed by request 1."
    expect is_conflict(office.ask(office.uma, "join", 1, 5, new_desk), claimed)
    expect is_conflict(
      office.ask(office.tam, "join", 1, 5, "ticket=INC0012346&reason=new+desk"),
      claimed,
    )
  })
}

test "an approval or a pull that's sent twice leads to its request both times" with scenarios {
  with_server(() => {
    office = new_office()
    _ = created(office.ask(office.tam, "join", 1, 5, new_desk))
    for _ in 1..=2 {
      expect created(post_button(office.lee, "approve", 1)) == "/requests/1"
    }

    expect cables_in(office.lee, "IDF-2") == ["PP-1 1 to SW1 5 by 1 INC0012345"]
    lou = add_person(office.lee, "lou", is_lead: true)
    expect post_button(office.lee, "reject", 1).status() == 409
    expect post_button(lou, "approve", 1).status() == 409

    expect is_conflict(
      office.ask(office.tam, "join", 1, 5, new_desk),
      "Those ports are already joined.",
    )
    for _ in 1..=2 {
      expect created(office.ask(office.tam, "pull", 1, 5, new_desk)) == "/requests/2"
    }
  })
}

test "an approval that rejected a request for its changed ports can be sent twice" with scenarios {
  with_server(() => {
    office = new_office()
    office.begin_swap()
    for _ in 1..=2 {
      expect created(post_button(office.lee, "approve", 4)) == "/requests/4"
    }

    expect office.lee.get("/requests/4").contains("Rejected, because its ports changed")
    expect post_button(office.lee, "reject", 4).status() == 409
    expect cables_in(office.lee, "IDF-2") == ["PP-1 1 to SW1 2 by 3 T-7"]
  })
}

test "a form is taken for a repeat only if the same person sends it with nothing changed"
    with scenarios {
  with_server(() => {
    office = new_office()
    (action, other_action) = each(("join", "pull"), ("pull", "join"))
    if action == "pull" { office.approve(office.ask(office.tam, "join", 1, 5)) }

    address = created(office.ask(office.tam, action, 1, 5, new_desk))
    (page, history) = (office.tam.get(address).body, office.tam.get("/history").body)
    wait(5m)
    for near_miss in [
      office.ask(office.uma, action, 1, 5, new_desk),
      office.ask(office.lee, action, 1, 5, new_desk),
      office.ask(office.tam, other_action, 1, 5, new_desk),
      office.ask(office.tam, action, 2, 5, new_desk),
      office.ask(office.tam, action, 1, 6, new_desk),
      post_move(office.tam, action, (office.pp1, 1), (office.pp1, 5), new_desk),
      post_move(office.tam, action, (office.sw1, 5), (office.pp1, 1), new_desk),
      office.ask(office.tam, action, 1, 5, "ticket=inc0012345&reason=new+desk"),
      office.ask(office.tam, action, 1, 5, "ticket=INC0012345&reason=new+desks"),
    ] {
      expect is_conflict(near_miss, "is claimed by request")
    }

    expect created(office.ask(office.tam, action, 1, 5, new_desk)) == address
    expect office.tam.get(address).body == page and office.tam.get("/history").body == history
  })
}

test "when both halves of a double click arrive together, both lead to the one request"
    with scenarios {
  with_server(() => {
    office = new_office()
    verb = each("approve", "reject", "withdraw")
    replies = simulate(only: [], () => {
      tasks.map_index(2, _ => office.ask(office.lee, "join", 1, 1))
        + tasks.map_index(2, _ => post_button(office.lee, verb, 1))
    })

    expect replies.all(it => created(it) == "/requests/1")
    expect office.lee.get("/requests/2").status() == 404
  })
}

test "only its filer withdraws a request, which frees its ports and leaves the rest of the queue"
    with scenarios {
  with_server(() => {
    office = new_office()
    _ = created(office.ask(office.tam, "join", 1, 5, new_desk))
    _ = created(office.ask(office.uma, "join", 2, 6))
    expect office.tam.get("/requests/1").contains("Withdraw")
    for other in [copy office.uma, copy office.lee] {
      expect not other.get("/requests/1").contains("Withdraw")
      refusal = post_button(other, "withdraw", 1)
      expect refusal.status() == 403 and refusal.contains("Only the person who filed")
    }

    changes = office.uma.stream("/changes")
    expect changes.read_for(2s).size == 1
    for events in [1, 0] {
      expect created(post_button(office.tam, "withdraw", 1)) == "/requests/1"
      expect changes.read_for(2s).size == events
    }

    expect office.tam.get("/requests/1").contains("Withdrawn by tam")
    expect shades_of(office.uma, office.pp1)[0][..2] == ["free", "claimed"]
    expect shades_of(office.uma, office.sw1)[0][4..6] == ["free", "claimed"]
    for verb in ["approve", "reject"] {
      expect is_conflict(post_button(office.lee, verb, 1), "was withdrawn")
    }

    expect post_button(office.uma, "withdraw", 1).status() == 403
    expect post_button(office.lee, "withdraw", 1).status() == 403

    _ = created(post_button(office.lee, "approve", 2))
    expect office.lee.get("/requests/2").contains("Approved and applied")
    expect cables_in(office.lee, "IDF-2") == ["PP-1 2 to SW1 6 by 2 T-7"]
  })
}

test "a withdrawn request can be filed again, and a decided one can't be withdrawn" with scenarios {
  with_server(() => {
    office = new_office()
    _ = created(office.ask(office.tam, "join", 1, 5, new_desk))
    _ = created(post_button(office.tam, "withdraw", 1))
    expect created(office.ask(office.tam, "join", 1, 5, new_desk)) == "/requests/2"
    expect office.tam.get("/requests/1").contains("<dd>Withdrawn</dd>")

    _ = created(post_button(office.lee, each("approve", "reject"), 2))
    expect is_conflict(post_button(office.tam, "withdraw", 2), "already been decided")
    expect post_button(office.uma, "withdraw", 2).status() == 403
    expect post_button(office.tam, "withdraw", 3).status() == 404
  })
}

test "a request whose ports have changed can be withdrawn" with scenarios {
  with_server(() => {
    office = new_office()
    office.begin_swap()
    expect created(post_button(office.tam, "withdraw", 4)) == "/requests/4"
    expect office.tam.get("/requests/4").contains("<dd>Withdrawn</dd>")
    expect cables_in(office.lee, "IDF-2") == ["PP-1 1 to SW1 2 by 3 T-7"]
  })
}

test "a lead who closed their own request can press that button again, and no other"
    with scenarios {
  with_server(() => {
    office = new_office()
    _ = created(office.ask(office.lee, "join", 1, 1))
    first = each("approve", "reject", "withdraw")
    page = office.lee.get(created(post_button(office.lee, first, 1))).body
    wait(5m)
    for verb in ["approve", "reject", "withdraw"] {
      expect post_button(office.lee, verb, 1).status() == if verb == first { 303 } else { 409 }
    }

    expect office.lee.get("/requests/1").body == page
  })
}

test "when a request is withdrawn and decided at once, just one takes effect" with scenarios {
  with_server(() => {
    office = new_office()
    _ = created(office.ask(office.tam, "join", 1, 5))
    (verb, outcome) = each(("approve", "Approved and applied"), ("reject", "Rejected"))
    (people, verbs) = ([copy office.tam, copy office.lee], ["withdraw", verb])
    statuses = simulate(
      only: [],
      () => tasks.map_index(2, i => post_button(people[i], verbs[i], 1).status()),
    )
    expect statuses.sorted() == [303, 409]

    status = if statuses[0] == 303 { "Withdrawn" } else { outcome }
    expect office.lee.get("/requests/1").contains("<dd>{status}</dd>")
    expect cables_in(office.lee, "IDF-2").size
      == if status == "Approved and applied" { 1 } else { 0 }
  })
}

test "another site's form can't approve or withdraw a request" with scenarios {
  with_server(() => {
    office = new_office()
    _ = created(office.ask(office.lee, "join", 1, 1))
    var browser = anonymous().with_cookies()
    expect browser.post("/login", "name=lee&password=lee+password").status() == 200
    expect browser.post_cross_site("/requests/1/approve", "").status() == 403
    expect browser.post_cross_site("/requests/1/withdraw", "").status() == 403
    expect browser.post("/requests/1/approve", "").contains("Approved and applied")
  })
}

// Returns the addresses of a new closet's two panels.
fn add_small_closet(lead: TestClient, name: Str) -> (Text, Text) {
  closet = add_closet(lead, name)
  (add_panel(lead, closet, "Desks", columns: 3), add_panel(lead, closet, "Switch", columns: 3))
}

test "a stranger, or someone who is shut out, can't tell what the desk holds" with scenarios {
  two_worlds.run(with_server, worlds => {
    office = new_office()
    _ = created(office.lee.post(access_address(office.lee, "tam"), "access=shut", :form))
    _ = worlds.secretly(owner: office.lee, outsiders: [office.tam, anonymous()], () => {
      _ = add_small_closet(office.lee, "South")
      office.approve(office.ask(office.lee, "join", 1, 1))
      office.ask(office.lee, "pull", 1, 1)
    })

    worlds.also_get(["/requests/1", "/requests/2", "{office.pp1}/ports/1"])
  })
}

// For each request that it tries, the access test makes afresh any panel that the set-up made. A
// new panel has no cable to pull, so each team's switch is there before the set-up starts.
fn with_switches(scene: fn()) {
  with_server(() => {
    lee = log_in("lee")
    closet = add_closet(lee, "Core")
    for name in access_test.names { _ = add_panel(lee, closet, name, rows: 2, columns: 4) }

    // Each team's set-up has to send the same requests, so the first also finds two in the queue.
    (desks, switch) = add_small_closet(lee, "Spare")
    for n in [1, 2] { _ = created(post_move(lee, "join", (desks, n), (switch, n))) }

    scene()
  })
}

// Returns where a link on the closet Core's page leads.
fn in_core(client: TestClient, link: Str) -> Text {
  var tab = open_tab(client, "/")
  tab.follow("Core")
  tab.follow(link)
  tab.client.path
}

// Everyone at the desk shares all of its data, so a "customer" here is a lead and a technician. The
// next two tests find each route by themselves.
fn set_up_team(name: Str) -> Customer {
  lead = add_person(log_in("lee"), "{name}-lead", is_lead: true)
  (desks, _) = add_small_closet(lead, name)
  switch = in_core(lead, name)
  passwords = "current={name}+password&password={name}+password"
  technician = as_user(name).with_login(add_person(lead, name).post("/password", passwords, :form))
  leaver = add_person(lead, "{name}-leaver")
  for access in ["shut", "open", "shut"] {
    _ = created(lead.post(access_address(lead, "{name}-leaver"), "access={access}", :form))
  }

  _ = created(lead.post("{desks}/size", "rows=1&columns=4", :form))

  // The queue is shared, so whatever another team left in it has to be decided first.
  for link in lead.get("/queue").body.split_text("href='/requests/").list()[1..] {
    _ = created(lead.post("/requests/{link.cut('\'').0}/reject", "", :form))
  }

  for (action, port, by, verb) in [
    ("join", 1, copy lead, "approve"),
    ("pull", 1, copy lead, "reject"),
    ("join", 2, copy technician, "withdraw"),
  ] {
    address = created(post_move(technician, action, (desks, port), (switch, port)))
    _ = created(by.post("{address}/{verb}", "", :form))
  }

  // The search can't replay a page's fingerprint, so it needs those calls as well as these.
  for (action, port, by, verb) in [
    ("pull", 1, copy technician, "withdraw"),
    ("join", 2, copy lead, "reject"),
    ("join", 2, copy lead, "approve"),
  ] {
    address = created(post_move(technician, action, (desks, port), (switch, port)))
    shown = open_tab(by, address).page.one("input").attribute("value")
    _ = created(by.post("{address}/{verb}", "shown={shown}", :form))
  }

  // Approving a closed request again saves nothing, so the search needs one that's pending.
  _ = created(post_move(technician, "join", (desks, 3), (switch, 3)))
  list = "moves=join,{name},4-5,{name},6-7&ticket=T-8&reason=a"
  _ = created(technician.post(in_core(lead, "File several moves"), list, :form))
  Customer {
    people: [lead, technician],
    refused: [
      (
        technician,
        "POST /* except /panels/:id/ports/:number /closets/:id/moves /requests/:number/withdraw /login /logout /password",
      ),
      (technician, "GET /people"),
      (leaver, "/* except /login /live.js"),
    ],
  }
}

test "each route refuses those who may not use it" with scenarios {
  set_time_limit(5m)
  access_test.run(with_switches, set_up_team, [:shared("/*")])
}

test "no sequence of requests breaks a rule" (seed: request_search.Seed) with scenarios {
  request_search.run(with_switches, seed, set_up_team)
}
