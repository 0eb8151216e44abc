// Tests of the whole server: how it starts, and what holds of every page or route. Each subject's
// own tests are beside its module.
import server/access_test { Customer }
import server/request_search
import server/scenarios { TestClient, anonymous, as_user, start }
import server/two_worlds
import ./browser { open_tab }
import ./by_hand { add_technician, go_to, lead_in_building, patch_in }
import ./office { new_office }
import ./scenes {
  access_address, add_closet, add_panel, add_person, created, log_in, post_move, with_server,
}

with scenarios

test "LEAD_NAME resets no password and promotes nobody, and anyone may check the desk's health" {
  with_server(() => {
    _ = add_person(log_in("lee"), "tam")
    start(["LEAD_PASSWORD=another password"])
    expect anonymous().post("/login", "name=lee&password=another+password", :form).status() == 401
    expect anonymous().post("/login", "name=lee&password=lee+password", :form).status() == 303

    start(["LEAD_NAME=tam"])
    expect log_in("tam").get("/people").status() == 403
    expect anonymous().get("/healthz").status() == 200
  })
}

// The heading of the page that a link should lead to, or none if its words don't say.
table heading_for(link: Str) -> Str? {
  "its panel"                   => none
  "Manage who can use the desk" => "People"
  else                          => link
}

test "every link that a person can reach leads to what it names, and no name is taken for markup" {
  with_server(() => {
    var lee = lead_in_building()
    odd = `<i>'"&amp;`
    ann = add_technician(edit lee, "ann")
    lee.follow("Closets")
    lee.press("Add closet", [("Name", odd)])
    lee.press("Add panel", [("Name", odd), ("Rows", "1"), ("Columns", "2")])
    patch_in(edit lee, "{odd} / {odd} / 2", "North / Switch", "5")
    go_to(edit lee, "South / Desks / 4")
    lee.press("Request join", [
      ("Panel", "{odd} / {odd}"),
      ("Port", "2"),
      ("Ticket", odd),
      ("Reason", odd),
    ])

    is_lead = each(true, false)
    var tab = if is_lead { lee } else { ann }
    var paths: List<Text> = ["/"], done = 0
    while done < paths.size {
      tab.visit(paths[done])
      done += 1
      expect tab.page.all("i").is_empty()
      for link in copy tab.page.all("a") {
        (path, words) = (link.attribute("href"), link.words())
        tab.visit(path)
        expect tab.reply.status() == 200
        if path.ends_with(".csv") { continue }

        paths.push_unique(path)
        if words.to_int() is some(number) {
          expect tab.heading().ends_with(" / port {number}")
        } else if heading_for(words) is some(heading) {
          expect tab.heading().equals_no_case_ascii(heading)
        }
      }
    }

    // 4 from the menu, 3 closets and their forms, 5 panels, 30 ports and 2 requests, and a lead's
    // list of people.
    expect paths.size == if is_lead { 48 } else { 47 }
  })
}

// Returns the addresses of a new closet's two panels.
fn add_small_closet(lead: TestClient, name: Str) -> (Text, Text) {
  closet = add_closet(lead, name)
  (add_panel(lead, closet, "Desks", columns: 3), add_panel(lead, closet, "Switch", columns: 3))
}

test "a stranger, or someone who is shut out, can't tell what the desk holds" {
  two_worlds.run(with_server, worlds => {
    office = new_office()
    _ = created(office.lee.post(access_address(office.lee, "tam"), "access=shut", :form))
    _ = worlds.secretly(owner: office.lee, outsiders: [office.tam, anonymous()], () => {
      _ = add_small_closet(office.lee, "South")
      office.approve(office.ask(office.lee, "join", 1, 1))
      office.ask(office.lee, "pull", 1, 1)
    })

    worlds.also_get(["/requests/1", "/requests/2", "{office.pp1}/ports/1"])
  })
}

// For each request that it tries, the access test makes afresh any panel that the set-up made. A
// new panel has no cable to pull, so each team's switch is there before the set-up starts.
fn with_switches(scene: fn()) {
  with_server(() => {
    lee = log_in("lee")
    closet = add_closet(lee, "Core")
    for name in access_test.names { _ = add_panel(lee, closet, name, rows: 2, columns: 4) }

    // Each team's set-up has to send the same requests, so the first also finds two in the queue.
    (desks, switch) = add_small_closet(lee, "Spare")
    for n in [1, 2] { _ = created(post_move(lee, "join", (desks, n), (switch, n))) }

    scene()
  })
}

// Returns where a link on the closet Core's page leads.
fn in_core(client: TestClient, link: Str) -> Text {
  var tab = open_tab(client, "/")
  tab.follow("Core")
  tab.follow(link)
  tab.client.path
}

// Everyone at the desk shares all of its data, so a "customer" here is a lead and a technician. The
// next two tests find each route by themselves.
fn set_up_team(name: Str) -> Customer {
  lead = add_person(log_in("lee"), "{name}-lead", is_lead: true)
  (desks, _) = add_small_closet(lead, name)
  switch = in_core(lead, name)
  passwords = "current={name}+password&password={name}+password"
  technician = as_user(name).with_login(add_person(lead, name).post("/password", passwords, :form))
  leaver = add_person(lead, "{name}-leaver")
  for access in ["shut", "open", "shut"] {
    _ = created(lead.post(access_address(lead, "{name}-leaver"), "access={access}", :form))
  }

  _ = created(lead.post("{desks}/size", "rows=1&columns=4", :form))

  // The queue is shared, so whatever another team left in it has to be decided first.
  for link in lead.get("/queue").body.split_text("href='/requests/").list()[1..] {
    _ = created(lead.post("/requests/{link.cut('\'').0}/reject", "", :form))
  }

  for (action, port, by, verb) in [
    ("join", 1, copy lead, "approve"),
    ("pull", 1, copy lead, "reject"),
    ("join", 2, copy technician, "withdraw"),
  ] {
    address = created(post_move(technician, action, (desks, port), (switch, port)))
    _ = created(by.post("{address}/{verb}", "", :form))
  }

  // The search can't replay a page's fingerprint, so it needs those calls as well as these.
  for (action, port, by, verb) in [
    ("pull", 1, copy technician, "withdraw"),
    ("join", 2, copy lead, "reject"),
    ("join", 2, copy lead, "approve"),
  ] {
    address = created(post_move(technician, action, (desks, port), (switch, port)))
    shown = open_tab(by, address).page.one("input").attribute("value")
    _ = created(by.post("{address}/{verb}", "shown={shown}", :form))
  }

  // Approving a closed request again saves nothing, so the search needs one that's pending.
  _ = created(post_move(technician, "join", (desks, 3), (switch, 3)))
  list = "moves=join,{name},4-5,{name},6-7&ticket=T-8&reason=a"
  _ = created(technician.post(in_core(lead, "File several moves"), list, :form))
  Customer {
    people: [lead, technician],
    refused: [
      (
        technician,
        "POST /* except /panels/:id/ports/:number /closets/:id/moves /requests/:number/withdraw /login /logout /password",
      ),
      (technician, "GET /people"),
      (leaver, "/* except /login /live.js"),
    ],
  }
}

test "each route refuses those who may not use it" {
  set_time_limit(5m)
  access_test.run(with_switches, set_up_team, [:shared("/*")])
}

test "no sequence of requests breaks a rule" (seed: request_search.Seed) {
  request_search.run(with_switches, seed, set_up_team)
}
