// A port's page, and the requests that are filed from it.
import tasks
import server/scenarios
import ./browser { open_tab }
import ./by_hand { add_technician, go_to, lead_in_building, patch_in, request_join }
import ./office { new_office }
import ./reading { filled_in_forms, ports_in_use, value_in }
import ./scenes { add_closet, add_panel, created, log_in, post_move, with_server }

with scenarios

test "a port's page names its far end, and has no forms while it's claimed" {
  with_server(() => {
    var tab = lead_in_building()
    patch_in(edit tab, "North / Desks / 4", "South / Switch", "7")
    go_to(edit tab, "North / Desks / 4")
    expect tab.says("Row 2, column 1 of its panel. Cabled to South / Switch / port 7.")
    expect tab.page.texts("button") == ["Sign out", "Request join", "Request pull"]

    tab.press("Request pull", [("Ticket", "T-8"), ("Reason", "a leaver")])
    go_to(edit tab, "South / Switch / 7")
    expect tab.says("It's claimed by request 2") and tab.page.texts("button") == ["Sign out"]
    tab.follow("its panel")
    expect tab.heading() == "Switch" and tab.says("In South")
  })
}

test "a request is filed from a port's page, with its reason and ticket" {
  with_server(() => {
    office = new_office()
    expect office.lee.get("{office.pp1}/ports/26").contains("Row 2, column 2")
    expect created(office.ask(office.lee, "join", 26, 1)) == "/requests/1"

    page = office.lee.get("/requests/1").body
    expect page.contains("Join IDF-2 / PP-1 / port 26 to IDF-2 / SW1 / port 1")
    expect page.contains("T-7") and page.contains("&lt;new&gt; hire")
    expect page.contains("lee, 2027-03-01 09:00 UTC")
    expect office.lee.get("{office.sw1}/ports/1").contains("/requests/1")
  })
}

test "the pull form pulls the cable in its port, from either end" {
  with_server(() => {
    var tab = lead_in_building()
    patch_in(edit tab, "North / Desks / 2", "South / Switch", "7")
    patch_in(edit tab, "North / Desks / 3", "South / Switch", "2")
    go_to(edit tab, each("North / Desks / 2", "South / Switch / 7"))
    tab.press("Request pull", [("Ticket", "T-8"), ("Reason", "a leaver")])
    expect tab.says("Pull the cable between") and tab.page.texts("dd")[1..3] == ["T-8", "a leaver"]

    tab.press("Approve")
    expect ports_in_use(edit tab, "North / Desks") == ["Port 3: cabled to South / Switch / port 2"]
    expect ports_in_use(edit tab, "South / Switch") == ["Port 2: cabled to North / Desks / port 3"]
  })
}

test "a refused request says why, and keeps what was typed" {
  with_server(() => {
    office = new_office()
    _ = created(office.ask(office.lee, "join", 1, 1))

    clash = office.ask(office.lee, "join", 2, 1)
    expect clash.status() == 409 and clash.contains("SW1 / port 1 is claimed by request 1")
    expect clash.contains(`value="T-7"`)
    expect office.ask(office.lee, "join", 2, 49).status() == 400
    expect office.ask(office.lee, "join", 2, Int.min_value()).status() == 400
    expect post_move(office.lee, "join", (office.pp1, 2), ("x".repeat(40_000), 2)).status() == 400
    expect office.ask(office.lee, "join", 49, 2).status() == 404
    expect office.ask(office.lee, "pull", 2, 2).status() == 409
    expect office.lee.get("/requests/2").status() == 404
  })
}

test "a refused form can be corrected and sent again, with the rest as it was typed" {
  with_server(() => {
    var tab = lead_in_building()
    request_join(edit tab, "North / Desks / 1", "South / Desks", "7")
    expect tab.says("Not filed. That panel has no port 7.")
    tab.press("Request join")
    expect tab.says("Not filed. That panel has no port 7.")

    tab.press("Request join", [("Port", "6")])
    expect tab.says("Join North / Desks / port 1 to South / Desks / port 6")
    expect tab.page.texts("dd")[1..3] == ["T-7", "a <new> hire"]
  })
}

test "a blank ticket or reason comes back in its form, which can then be filed" {
  with_server(() => {
    var tab = lead_in_building()
    go_to(edit tab, "North / Desks / 1")
    tab.press("Request join", [
      ("Panel", "North / Switch"),
      ("Port", "5"),
      ("Ticket", "  "),
      ("Reason", "new desk"),
    ])
    expect tab.reply.status() == 400
    expect tab.says("Not filed. The ticket has to have 1 to 80 characters, and can't be blank.")
    var queue = copy tab
    queue.follow("Queue")
    expect queue.says("No requests are waiting.")

    tab.press("Request join", [("Ticket", "4711")])
    expect tab.heading() == "Request 1" and tab.page.texts("dd")[1..3] == ["4711", "new desk"]
    expect tab.says("Join North / Desks / port 1 to North / Switch / port 5")
    tab.press("Approve")

    go_to(edit tab, "North / Desks / 1")
    tab.press("Request pull", [("Ticket", "4712"), ("Reason", " ")])
    expect tab.reply.status() == 400
    expect tab.says("Not filed. The reason has to have 1 to 2,000 characters, and can't be blank.")
    [form] = filled_in_forms(tab) else panic("just one form is filled in")
    expect value_in(form, "action") == "pull" and value_in(form, "ticket") == "4712"
  })
}

test "a pull that comes too late isn't handed back as a join" {
  with_server(() => {
    var lee = lead_in_building()
    var ann = add_technician(edit lee, "ann")
    patch_in(edit lee, "North / Desks / 1", "North / Switch", "5")
    go_to(edit ann, "North / Desks / 1")
    patch_in(edit lee, "North / Desks / 2", "North / Switch", "5")

    ann.press("Request pull", [("Ticket", "T-8"), ("Reason", "a leaver")])
    expect ann.says("Not filed. No cable joins those ports now.")
    expect filled_in_forms(ann).is_empty()
  })
}

test "whatever happens while a port's page is open, only the refused move comes back filled in" {
  with_server(() => {
    var lee = lead_in_building()
    patch_in(edit lee, "North / Desks / 1", "North / Switch", "5")
    go_to(edit lee, "North / Desks / 1")
    var waiting = copy lee

    // Another request claims or changes this port, its far end, the port to join, or none of them.
    (desk, switch) = each((1, 6), (1, 7), (2, 5), (2, 6), (2, 7))
    request_join(edit lee, "North / Desks / {desk}", "North / Switch", "{switch}")
    if each(false, true) { lee.press("Approve") }

    (action, to_port) = each(("join", "6"), ("pull", "5"))
    var typed: List<(Str, Str)> = [("Ticket", "T-8"), ("Reason", "a move")]
    if action == "join" {
      typed.extend([("Panel", "North / Switch"), ("Port", to_port)])
    }

    waiting.press("Request {action}", typed)

    can_ask_again = waiting.page.texts("button").has("Request {action}")
      and (action == "join" or waiting.says("Cabled to North / Switch / port 5."))
    expected: List<Text> = if can_ask_again { ["{action}|{to_port}|T-8|a move"] } else { [] }
    names = ["action", "to_port", "ticket", "reason"]
    expect filled_in_forms(waiting).map(form => names.map(it => value_in(form, it)).join("|"))
      == expected
  })
}

test "when several requests for one port arrive together, only one is filed" {
  with_server(() => {
    office = new_office()
    statuses = simulate(
      only: [],
      () => tasks.map_index(3, i => office.ask(office.lee, "join", i + 1, 1).status()),
    )
    expect statuses.sorted() == [303, 409, 409]
  })
}

test "the form to join offers the port's own closet first, and everything else by name" {
  with_server(() => {
    lee = log_in("lee")
    closets = ["MDF", "IDF-2", "basement"].map(it => add_closet(lee, it))
    for (closet, name) in [(1, "SW1"), (1, "pp-1"), (0, "Core"), (2, "B1")] {
      _ = add_panel(lee, closets[closet], name)
    }

    var tab = open_tab(lee, "/")
    go_to(edit tab, "MDF / Core / 1")
    expect tab.page.all("optgroup").map(it => it.attribute("label")) == ["MDF", "basement", "IDF-2"]
    expect tab.page.texts("option") == ["Choose a panel", "Core", "B1", "pp-1", "SW1"]
  })
}
