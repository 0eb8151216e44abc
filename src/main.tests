// These tests run the real server on a simulated network, disk and clock.
import tasks
import server/access_test { Customer }
import server/request_search
import server/scenarios { TestClient, anonymous, as_user }
import server/two_worlds
import ./browser { open_tab }
import ./office { new_office }
import ./reading { cables_in, is_conflict, shades_of }
import ./scenes {
  access_address, add_closet, add_panel, add_person, created, log_in, new_desk, post_button,
  post_move, with_server,
}

test "when a request is approved and rejected at once, only one decision counts" with scenarios {
  with_server(() => {
    office = new_office()
    _ = created(office.ask(office.lee, "join", 1, 1))
    verbs = ["approve", "reject"]
    statuses = simulate(
      only: [],
      () => tasks.map_index(2, i => post_button(office.lee, verbs[i], 1).status()),
    )
    expect statuses.sorted() == [303, 409]
    expect office.lee.get("{office.pp1}/ports/1").contains("Cabled to") == (statuses[0] == 303)
  })
}

test "whatever fails, an approval is saved whole or not at all" with scenarios {
  with_server(() => {
    office = new_office()
    _ = created(office.ask(office.lee, "join", 1, 1))
    reply = simulate(() => post_button(office.lee, "approve", 1))

    is_applied = office.lee.get("/requests/1").contains("Approved and applied")
    if reply.end is :status(303) { expect is_applied }
    for panel in [office.pp1, office.sw1] {
      page = office.lee.get("{panel}/ports/1")
      expect page.contains("Cabled to") == is_applied and page.contains("claimed by") != is_applied
    }
  })
}

test "a technician files requests, and only a lead decides them" with scenarios {
  with_server(() => {
    office = new_office()
    page = office.tam.get(created(office.ask(office.tam, "join", 1, 1)))
    expect page.contains("tam, 2027-03-01") and not page.contains("/approve")
    expect post_button(office.tam, "approve", 1).status() == 403
    expect post_button(office.tam, "reject", 1).status() == 403
    expect post_button(add_person(office.lee, "max", is_lead: true), "approve", 1).status() == 303
    expect office.tam.get("/requests/1").contains("Decided by max")
  })
}

test "only its filer withdraws a request, which frees its ports and leaves the rest of the queue"
    with scenarios {
  with_server(() => {
    office = new_office()
    _ = created(office.ask(office.tam, "join", 1, 5, new_desk))
    _ = created(office.ask(office.uma, "join", 2, 6))
    expect office.tam.get("/requests/1").contains("Withdraw")
    for other in [copy office.uma, copy office.lee] {
      expect not other.get("/requests/1").contains("Withdraw")
      refusal = post_button(other, "withdraw", 1)
      expect refusal.status() == 403 and refusal.contains("Only the person who filed")
    }

    changes = office.uma.stream("/changes")
    expect changes.read_for(2s).size == 1
    for events in [1, 0] {
      expect created(post_button(office.tam, "withdraw", 1)) == "/requests/1"
      expect changes.read_for(2s).size == events
    }

    expect office.tam.get("/requests/1").contains("Withdrawn by tam")
    expect shades_of(office.uma, office.pp1)[0][..2] == ["free", "claimed"]
    expect shades_of(office.uma, office.sw1)[0][4..6] == ["free", "claimed"]
    for verb in ["approve", "reject"] {
      expect is_conflict(post_button(office.lee, verb, 1), "was withdrawn")
    }

    expect post_button(office.uma, "withdraw", 1).status() == 403
    expect post_button(office.lee, "withdraw", 1).status() == 403

    _ = created(post_button(office.lee, "approve", 2))
    expect office.lee.get("/requests/2").contains("Approved and applied")
    expect cables_in(office.lee, "IDF-2") == ["PP-1 2 to SW1 6 by 2 T-7"]
  })
}

test "a withdrawn request can be filed again, and a decided one can't be withdrawn" with scenarios {
  with_server(() => {
    office = new_office()
    _ = created(office.ask(office.tam, "join", 1, 5, new_desk))
    _ = created(post_button(office.tam, "withdraw", 1))
    expect created(office.ask(office.tam, "join", 1, 5, new_desk)) == "/requests/2"
    expect office.tam.get("/requests/1").contains("<dd>Withdrawn</dd>")

    _ = created(post_button(office.lee, each("approve", "reject"), 2))
    expect is_conflict(post_button(office.tam, "withdraw", 2), "already been decided")
    expect post_button(office.uma, "withdraw", 2).status() == 403
    expect post_button(office.tam, "withdraw", 3).status() == 404
  })
}

test "a request whose ports have changed can be withdrawn" with scenarios {
  with_server(() => {
    office = new_office()
    office.begin_swap()
    expect created(post_button(office.tam, "withdraw", 4)) == "/requests/4"
    expect office.tam.get("/requests/4").contains("<dd>Withdrawn</dd>")
    expect cables_in(office.lee, "IDF-2") == ["PP-1 1 to SW1 2 by 3 T-7"]
  })
}

test "when a request is withdrawn and decided at once, just one takes effect" with scenarios {
  with_server(() => {
    office = new_office()
    _ = created(office.ask(office.tam, "join", 1, 5))
    (verb, outcome) = each(("approve", "Approved and applied"), ("reject", "Rejected"))
    (people, verbs) = ([copy office.tam, copy office.lee], ["withdraw", verb])
    statuses = simulate(
      only: [],
      () => tasks.map_index(2, i => post_button(people[i], verbs[i], 1).status()),
    )
    expect statuses.sorted() == [303, 409]

    status = if statuses[0] == 303 { "Withdrawn" } else { outcome }
    expect office.lee.get("/requests/1").contains("<dd>{status}</dd>")
    expect cables_in(office.lee, "IDF-2").size
      == if status == "Approved and applied" { 1 } else { 0 }
  })
}

test "another site's form can't approve or withdraw a request" with scenarios {
  with_server(() => {
    office = new_office()
    _ = created(office.ask(office.lee, "join", 1, 1))
    var browser = anonymous().with_cookies()
    expect browser.post("/login", "name=lee&password=lee+password").status() == 200
    expect browser.post_cross_site("/requests/1/approve", "").status() == 403
    expect browser.post_cross_site("/requests/1/withdraw", "").status() == 403
    expect browser.post("/requests/1/approve", "").contains("Approved and applied")
  })
}

// Returns the addresses of a new closet's two panels.
fn add_small_closet(lead: TestClient, name: Str) -> (Text, Text) {
  closet = add_closet(lead, name)
  (add_panel(lead, closet, "Desks", columns: 3), add_panel(lead, closet, "Switch", columns: 3))
}

test "a stranger, or someone who is shut out, can't tell what the desk holds" with scenarios {
  two_worlds.run(with_server, worlds => {
    office = new_office()
    _ = created(office.lee.post(access_address(office.lee, "tam"), "access=shut", :form))
    _ = worlds.secretly(owner: office.lee, outsiders: [office.tam, anonymous()], () => {
      _ = add_small_closet(office.lee, "South")
      office.approve(office.ask(office.lee, "join", 1, 1))
      office.ask(office.lee, "pull", 1, 1)
    })

    worlds.also_get(["/requests/1", "/requests/2", "{office.pp1}/ports/1"])
  })
}

// For each request that it tries, the access test makes afresh any panel that the set-up made. A
// new panel has no cable to pull, so each team's switch is there before the set-up starts.
fn with_switches(scene: fn()) {
  with_server(() => {
    lee = log_in("lee")
    closet = add_closet(lee, "Core")
    for name in access_test.names { _ = add_panel(lee, closet, name, rows: 2, columns: 4) }

    // Each team's set-up has to send the same requests, so the first also finds two in the queue.
    (desks, switch) = add_small_closet(lee, "Spare")
    for n in [1, 2] { _ = created(post_move(lee, "join", (desks, n), (switch, n))) }

    scene()
  })
}

// Returns where a link on the closet Core's page leads.
fn in_core(client: TestClient, link: Str) -> Text {
  var tab = open_tab(client, "/")
  tab.follow("Core")
  tab.follow(link)
  tab.client.path
}

// Everyone at the desk shares all of its data, so a "customer" here is a lead and a technician. The
// next two tests find each route by themselves.
fn set_up_team(name: Str) -> Customer {
  lead = add_person(log_in("lee"), "{name}-lead", is_lead: true)
  (desks, _) = add_small_closet(lead, name)
  switch = in_core(lead, name)
  passwords = "current={name}+password&password={name}+password"
  technician = as_user(name).with_login(add_person(lead, name).post("/password", passwords, :form))
  leaver = add_person(lead, "{name}-leaver")
  for access in ["shut", "open", "shut"] {
    _ = created(lead.post(access_address(lead, "{name}-leaver"), "access={access}", :form))
  }

  _ = created(lead.post("{desks}/size", "rows=1&columns=4", :form))

  // The queue is shared, so whatever another team left in it has to be decided first.
  for link in lead.get("/queue").body.split_text("href='/requests/").list()[1..] {
    _ = created(lead.post("/requests/{link.cut('\'').0}/reject", "", :form))
  }

  for (action, port, by, verb) in [
    ("join", 1, copy lead, "approve"),
    ("pull", 1, copy lead, "reject"),
    ("join", 2, copy technician, "withdraw"),
  ] {
    address = created(post_move(technician, action, (desks, port), (switch, port)))
    _ = created(by.post("{address}/{verb}", "", :form))
  }

  // The search can't replay a page's fingerprint, so it needs those calls as well as these.
  for (action, port, by, verb) in [
    ("pull", 1, copy technician, "withdraw"),
    ("join", 2, copy lead, "reject"),
    ("join", 2, copy lead, "approve"),
  ] {
    address = created(post_move(technician, action, (desks, port), (switch, port)))
    shown = open_tab(by, address).page.one("input").attribute("value")
    _ = created(by.post("{address}/{verb}", "shown={shown}", :form))
  }

  // Approving a closed request again saves nothing, so the search needs one that's pending.
  _ = created(post_move(technician, "join", (desks, 3), (switch, 3)))
  list = "moves=join,{name},4-5,{name},6-7&ticket=T-8&reason=a"
  _ = created(technician.post(in_core(lead, "File several moves"), list, :form))
  Customer {
    people: [lead, technician],
    refused: [
      (
        technician,
        "POST /* except /panels/:id/ports/:number /closets/:id/moves /requests/:number/withdraw /login /logout /password",
      ),
      (technician, "GET /people"),
      (leaver, "/* except /login /live.js"),
    ],
  }
}

test "each route refuses those who may not use it" with scenarios {
  set_time_limit(5m)
  access_test.run(with_switches, set_up_team, [:shared("/*")])
}

test "no sequence of requests breaks a rule" (seed: request_search.Seed) with scenarios {
  request_search.run(with_switches, seed, set_up_team)
}
