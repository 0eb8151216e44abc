// These scenes use the desk as a person does, by the links and forms on its pages.
import server/scenarios { wait }
import ./browser { Element, Tab }
import ./by_hand { add_technician, go_to, lead_in_building, patch_in, request_join, sign_in }
import ./reading { left_with_no_cable, ports_in_use, table_on }
import ./scenes { with_server }

with scenarios

test "Approve applies a request, and Reject moves no cable and frees its ports" {
  with_server(() => {
    var tab = lead_in_building()
    request_join(edit tab, "North / Desks / 5", "South / Switch", "7")
    tab.press("Reject")
    expect tab.heading() == "Request 1" and tab.page.texts("dd")[0] == "Rejected"
    expect ports_in_use(edit tab, "North / Desks").is_empty()
    expect ports_in_use(edit tab, "South / Switch").is_empty()

    patch_in(edit tab, "North / Desks / 5", "South / Switch", "7")
    expect tab.heading() == "Request 2"
    expect ports_in_use(edit tab, "North / Desks") == ["Port 5: cabled to South / Switch / port 7"]
    expect ports_in_use(edit tab, "South / Switch") == ["Port 7: cabled to North / Desks / port 5"]
  })
}

test "the pull form pulls the cable in its port, from either end" {
  with_server(() => {
    var tab = lead_in_building()
    patch_in(edit tab, "North / Desks / 2", "South / Switch", "7")
    patch_in(edit tab, "North / Desks / 3", "South / Switch", "2")
    go_to(edit tab, each("North / Desks / 2", "South / Switch / 7"))
    tab.press("Request pull", [("Ticket", "T-8"), ("Reason", "a leaver")])
    expect tab.says("Pull the cable between") and tab.page.texts("dd")[1..3] == ["T-8", "a leaver"]

    tab.press("Approve")
    expect ports_in_use(edit tab, "North / Desks") == ["Port 3: cabled to South / Switch / port 2"]
    expect ports_in_use(edit tab, "South / Switch") == ["Port 2: cabled to North / Desks / port 3"]
  })
}

test "each port on a grid links to its own page, which agrees on its row and column" {
  with_server(() => {
    var tab = lead_in_building()
    go_to(edit tab, "South / Switch")
    rows = tab.page.all("tr")
    expect rows.map(row => row.texts("th td").join("|")) == ["|1|2|3|4", "1|1|2|3|4", "2|5|6|7|8"]
    for row in 1..=2 {
      for column in 1..=4 {
        link = rows[row].all("a")[column - 1]
        tab.visit(link.attribute("href"))
        expect tab.heading() == "South / Switch / port {link.words()}"
        expect tab.says("Row {row}, column {column} of its panel. It has no cable.")
      }
    }
  })
}

test "a refused form can be corrected and sent again, with the rest as it was typed" {
  with_server(() => {
    var tab = lead_in_building()
    request_join(edit tab, "North / Desks / 1", "South / Desks", "7")
    expect tab.says("Not filed. That panel has no port 7.")
    tab.press("Request join")
    expect tab.says("Not filed. That panel has no port 7.")

    tab.press("Request join", [("Port", "6")])
    expect tab.says("Join North / Desks / port 1 to South / Desks / port 6")
    expect tab.page.texts("dd")[1..3] == ["T-7", "a <new> hire"]
  })
}

// Returns the page's forms that have a ticket or a reason filled in.
fn filled_in_forms(tab: Tab) -> List<Element> {
  tab.page.all("form").filter(form => value_in(form, "ticket") + value_in(form, "reason") != "")
}

fn value_in(form: Element, name: Str) -> Text {
  form.all("input").first_where(it => it.attribute("name") == name)?.attribute("value") else ""
}

test "a blank ticket or reason comes back in its form, which can then be filed" {
  with_server(() => {
    var tab = lead_in_building()
    go_to(edit tab, "North / Desks / 1")
    tab.press("Request join", [
      ("Panel", "North / Switch"),
      ("Port", "5"),
      ("Ticket", "  "),
      ("Reason", "new desk"),
    ])
    expect tab.reply.status() == 400
    expect tab.says("Not filed. The ticket has to have 1 to 80 characters, and can't be blank.")
    var queue = copy tab
    queue.follow("Queue")
    expect queue.says("No requests are waiting.")

    tab.press("Request join", [("Ticket", "4711")])
    expect tab.heading() == "Request 1" and tab.page.texts("dd")[1..3] == ["4711", "new desk"]
    expect tab.says("Join North / Desks / port 1 to North / Switch / port 5")
    tab.press("Approve")

    go_to(edit tab, "North / Desks / 1")
    tab.press("Request pull", [("Ticket", "4712"), ("Reason", " ")])
    expect tab.reply.status() == 400
    expect tab.says("Not filed. The reason has to have 1 to 2,000 characters, and can't be blank.")
    [form] = filled_in_forms(tab) else panic("just one form is filled in")
    expect value_in(form, "action") == "pull" and value_in(form, "ticket") == "4712"
  })
}

// Returns texts for a field that has this limit, each with whether it's allowed.
fn texts_for(limit: Int) -> List<(Text, Bool)> {
  refused: List<Text> = ["", " ", "\u{a0}\u{200b}", "é".repeat(limit + 1)]
  refused.map(it => (copy it, false)) + [(`<"a'> &`, true), ("é".repeat(limit), true)]
}

// These are posted directly, since a browser's own checks would stop some of them.
test "whatever is wrong with a ticket or a reason, each form says so and keeps what was typed" {
  with_server(() => {
    var tab = lead_in_building()
    patch_in(edit tab, "North / Desks / 1", "North / Switch", "5")
    go_to(edit tab, "North / Switch")
    switch = "to_panel={tab.client.path.trim_prefix("/panels/")}"
    (button, place, move) = each(
      ("Request join", "North / Desks / 1", "action=join&{switch}&to_port=6"),
      ("Request pull", "North / Desks / 1", "action=pull&{switch}&to_port=5"),
      ("Request moves", "North / File several moves", "moves=join,Desks,1,Switch,6"),
    )

    go_to(edit tab, place)
    path = copy tab.client.path
    for (ticket, is_good_ticket) in texts_for(80) {
      for (reason, is_good_reason) in texts_for(2_000) {
        if is_good_ticket and is_good_reason { continue }

        tab.post(path, "{move}&ticket={ticket.percent_encode()}&reason={reason.percent_encode()}")
        expect tab.reply.status() == 400 and tab.says("Not filed.")
        expect tab.says("The ticket has to have 1 to 80 characters") != is_good_ticket
        expect tab.says("The reason has to have 1 to 2,000 characters") != is_good_reason
        expect filled_in_forms(tab).all(it => it.texts("button") == [button])
        expect tab.page.all("form").any(form => {
          value_in(form, "ticket") == ticket and value_in(form, "reason") == reason
        })
      }
    }

    tab.press(button, [("Ticket", "T-8"), ("Reason", "a move")])
    expect tab.heading() == "Request 2"
    expect tab.page.one("b").words().ends_with(if button == "Request pull" { "5" } else { "6" })
  })
}

test "a pull that comes too late isn't handed back as a join" {
  with_server(() => {
    var lee = lead_in_building()
    var ann = add_technician(edit lee, "ann")
    patch_in(edit lee, "North / Desks / 1", "North / Switch", "5")
    go_to(edit ann, "North / Desks / 1")
    patch_in(edit lee, "North / Desks / 2", "North / Switch", "5")

    ann.press("Request pull", [("Ticket", "T-8"), ("Reason", "a leaver")])
    expect ann.says("Not filed. No cable joins those ports now.")
    expect filled_in_forms(ann).is_empty()
  })
}

test "whatever happens while a port's page is open, only the refused move comes back filled in" {
  with_server(() => {
    var lee = lead_in_building()
    patch_in(edit lee, "North / Desks / 1", "North / Switch", "5")
    go_to(edit lee, "North / Desks / 1")
    var waiting = copy lee

    // Another request claims or changes this port, its far end, the port to join, or none of them.
    (desk, switch) = each((1, 6), (1, 7), (2, 5), (2, 6), (2, 7))
    request_join(edit lee, "North / Desks / {desk}", "North / Switch", "{switch}")
    if each(false, true) { lee.press("Approve") }

    (action, to_port) = each(("join", "6"), ("pull", "5"))
    var typed: List<(Str, Str)> = [("Ticket", "T-8"), ("Reason", "a move")]
    if action == "join" {
      typed.extend([("Panel", "North / Switch"), ("Port", to_port)])
    }

    waiting.press("Request {action}", typed)

    can_ask_again = waiting.page.texts("button").has("Request {action}")
      and (action == "join" or waiting.says("Cabled to North / Switch / port 5."))
    expected: List<Text> = if can_ask_again { ["{action}|{to_port}|T-8|a move"] } else { [] }
    names = ["action", "to_port", "ticket", "reason"]
    expect filled_in_forms(waiting).map(form => names.map(it => value_in(form, it)).join("|"))
      == expected
  })
}

test "the forms allow the longest texts and the largest panel" {
  with_server(() => {
    var tab = sign_in("lee", "lee password")
    (name, reason) = ("n".repeat(80), "r".repeat(2_000))
    tab.press("Add closet", [("Name", name)])
    for (panel, rows, columns) in [(name[..], "100", "1"), ("Wide", "1", "100")] {
      tab.press("Add panel", [("Name", panel), ("Rows", rows), ("Columns", columns)])
      tab.follow(name)
      expect tab.says("{panel}, {rows} row")
    }

    go_to(edit tab, "{name} / {name} / 100")
    wide = "{name} / Wide"
    tab.press("Request join", [
      ("Panel", wide),
      ("Port", "100"),
      ("Ticket", name),
      ("Reason", reason),
    ])
    expect tab.page.texts("dd")[..3] == ["Pending", name, reason]
  })
}

test "a request's page lists the cables that approving it pulls, and it pulls just those" {
  with_server(() => {
    var lee = lead_in_building()
    var ann = add_technician(edit lee, "ann")
    patch_in(edit lee, "North / Desks / 1", "North / Switch", "5")
    patch_in(edit lee, "North / Desks / 2", "South / Switch", "6")
    patch_in(edit lee, "North / Desks / 3", "South / Switch", "7")
    request_join(edit ann, "North / Desks / 1", "South / Switch", "6")
    wait(5m)

    lee.follow("Queue")
    lee.follow("request 4")
    expect lee.page.texts("b") == ["Join North / Desks / port 1 to South / Switch / port 6"]
    details = [
      "Ticket",
      "T-7",
      "Reason",
      "a <new> hire",
      "Filed by",
      "ann, 2027-03-01 09:00 UTC",
      "When filed",
      "North / Desks / port 1 was cabled to North / Switch / port 5.",
      "South / Switch / port 6 was cabled to North / Desks / port 2.",
    ].join("|")
    expect lee.page.texts("dt dd").join("|") == "Status|Pending|{details}"
    expect lee.says("Approving it pulls any cable that's listed above.")

    lee.press("Approve")
    expect lee.page.texts("dt dd").join("|") == "Status|Approved and applied|{details}"
    expect lee.says("Decided by lee, 2027-03-01 09:05 UTC.") and lee.says("The queue is empty.")
    expect lee.page.texts("button") == ["Sign out"]
    expect ports_in_use(edit lee, "North / Switch").is_empty()
    expect ports_in_use(edit lee, "North / Desks")
      == ["Port 1: cabled to South / Switch / port 6", "Port 3: cabled to South / Switch / port 7"]
  })
}

test "a request's page lists the ports that it leaves with no cable, even once it's closed" {
  with_server(() => {
    var tab = lead_in_building()
    for n in ["1", "2"] {
      patch_in(edit tab, "North / Desks / {n}", "North / Switch", n)
      expect left_with_no_cable(tab).is_empty() and not tab.says("Left with no cable")
    }

    request_join(edit tab, "North / Desks / 1", "North / Switch", "2")
    expect left_with_no_cable(tab) == ["North / Desks / port 2", "North / Switch / port 1"]
    tab.press(each("Approve", "Reject", "Withdraw"))
    expect left_with_no_cable(tab) == ["North / Desks / port 2", "North / Switch / port 1"]
  })
}

test "a pull leaves both of its ports with no cable" {
  with_server(() => {
    var tab = lead_in_building()
    patch_in(edit tab, "North / Desks / 1", "South / Switch", "5")
    go_to(edit tab, "South / Switch / 5")
    tab.press("Request pull", [("Ticket", "T-8"), ("Reason", "a leaver")])
    expect left_with_no_cable(tab) == ["North / Desks / port 1", "South / Switch / port 5"]
  })
}

test "only its filer has a Withdraw button, and a withdrawn request stays in the history" {
  with_server(() => {
    var lee = lead_in_building()
    var ann = add_technician(edit lee, "ann")
    request_join(edit lee, "North / Desks / 1", "North / Switch", "5")
    expect lee.page.texts("button") == ["Sign out", "Approve", "Reject", "Withdraw"]
    ann.visit("/requests/1")
    expect ann.page.texts("button") == ["Sign out"]

    request_join(edit ann, "North / Desks / 2", "North / Switch", "6")
    expect ann.page.texts("button") == ["Sign out", "Withdraw"]
    lee.visit("/requests/2")
    expect lee.page.texts("button") == ["Sign out", "Approve", "Reject"]

    wait(5m)
    ann.press("Withdraw")
    expect ann.heading() == "Request 2" and ann.page.texts("dd")[0] == "Withdrawn"
    expect ann.says("Withdrawn by ann, 2027-03-01 09:05 UTC.") and not ann.says("Decided by")
    expect ann.page.texts("button") == ["Sign out"]
    lee.press("Reject")
    expect lee.says("That request was withdrawn.")

    ann.follow("Queue")
    expect ann.page.all("tr")[1..].map(row => copy row.texts("td")[0]) == ["request 1"]
    ann.follow("History")
    expect ann.page.all("tr")[1..].map(row => copy row.texts("td")[4]) == ["Withdrawn", "Pending"]
  })
}

test "the queue, the history and each request's page say where a request stands" {
  with_server(() => {
    var tab = lead_in_building()
    patch_in(edit tab, "North / Desks / 1", "North / Switch", "5")
    request_join(edit tab, "North / Desks / 1", "North / Switch", "6")
    request_join(edit tab, "North / Desks / 2", "North / Switch", "7")
    request_join(edit tab, "North / Desks / 3", "North / Switch", "5")
    expect tab.page.texts("dd")[4..] == [
      "North / Desks / port 3 had no cable.",
      "North / Switch / port 5 was cabled to North / Desks / port 1.",
    ]
    expect tab.page.all("button").filter(it => it.has("disabled")).map(it => it.words())
      == ["Approve"]
    expect tab.says("once the requests before it are decided, starting with request 2.")

    tab.follow("request 2")
    tab.press("Approve")
    expect tab.says("Next in the queue is request 3.")
    tab.follow("Queue")
    expect table_on(tab) == [
      "Request|Move|Ticket|Filed by|Status",
      "request 3|Join North / Desks / port 2 to North / Switch / port 7|T-7|lee, 2027-03-01 09:00 UTC|Pending",
      "request 4|Join North / Desks / port 3 to North / Switch / port 5|T-7|lee, 2027-03-01 09:00 UTC|Pending, but its ports have changed",
    ]

    // Its ports have changed, so it needn't wait for request 3. Its page still has them as they
    // were.
    tab.follow("request 4")
    expect tab.page.texts("dd")[4..] == [
      "North / Desks / port 3 had no cable.",
      "North / Switch / port 5 was cabled to North / Desks / port 1. It has changed since.",
    ]
    tab.press("Approve")
    tab.follow("History")
    expect tab.page.all("tr")[1..].map(row => "{row.texts("td")[0]}: {row.texts("td")[4]}") == [
      "request 4: Rejected, because its ports changed after it was filed",
      "request 3: Pending",
      "request 2: Approved and applied",
      "request 1: Approved and applied",
    ]
  })
}

test "a port's page names its far end, and has no forms while it's claimed" {
  with_server(() => {
    var tab = lead_in_building()
    patch_in(edit tab, "North / Desks / 4", "South / Switch", "7")
    go_to(edit tab, "North / Desks / 4")
    expect tab.says("Row 2, column 1 of its panel. Cabled to South / Switch / port 7.")
    expect tab.page.texts("button") == ["Sign out", "Request join", "Request pull"]

    tab.press("Request pull", [("Ticket", "T-8"), ("Reason", "a leaver")])
    go_to(edit tab, "South / Switch / 7")
    expect tab.says("It's claimed by request 2") and tab.page.texts("button") == ["Sign out"]
    tab.follow("its panel")
    expect tab.heading() == "Switch" and tab.says("In South")
  })
}

test "the legend names each shade that the grid uses, and no two are styled alike" {
  with_server(() => {
    var tab = lead_in_building()
    patch_in(edit tab, "North / Desks / 2", "South / Switch", "1")
    request_join(edit tab, "North / Desks / 3", "South / Switch", "2")
    go_to(edit tab, "North / Desks")
    shades = tab.page.one("table").all("a")[..3].map(it => it.attribute("class"))
    expect tab.page.texts("span") == ["Free", "Cabled", "Claimed by a pending request"]
    expect tab.page.all("span").map(it => it.attribute("class")) == shades

    style = tab.page.one("style").text
    looks =
      shades.filter_map(shade => style.cut_text(".{shade} \{").1.map(it => copy it.cut('}').0))
    expect Set.of(looks).size == 3
  })
}

// The heading of the page that a link should lead to, or none if its words don't say.
table heading_for(link: Str) -> Str? {
  "its panel"                   => none
  "Manage who can use the desk" => "People"
  else                          => link
}

test "every link that a person can reach leads to what it names, and no name is taken for markup" {
  with_server(() => {
    var lee = lead_in_building()
    odd = `<i>'"&amp;`
    ann = add_technician(edit lee, "ann")
    lee.follow("Closets")
    lee.press("Add closet", [("Name", odd)])
    lee.press("Add panel", [("Name", odd), ("Rows", "1"), ("Columns", "2")])
    patch_in(edit lee, "{odd} / {odd} / 2", "North / Switch", "5")
    go_to(edit lee, "South / Desks / 4")
    lee.press("Request join", [
      ("Panel", "{odd} / {odd}"),
      ("Port", "2"),
      ("Ticket", odd),
      ("Reason", odd),
    ])

    is_lead = each(true, false)
    var tab = if is_lead { lee } else { ann }
    var paths: List<Text> = ["/"], done = 0
    while done < paths.size {
      tab.visit(paths[done])
      done += 1
      expect tab.page.all("i").is_empty()
      for link in copy tab.page.all("a") {
        (path, words) = (link.attribute("href"), link.words())
        tab.visit(path)
        expect tab.reply.status() == 200
        if path.ends_with(".csv") { continue }

        paths.push_unique(path)
        if words.to_int() is some(number) {
          expect tab.heading().ends_with(" / port {number}")
        } else if heading_for(words) is some(heading) {
          expect tab.heading().equals_no_case_ascii(heading)
        }
      }
    }

    // 4 from the menu, 3 closets and their forms, 5 panels, 30 ports and 2 requests, and a lead's
    // list of people.
    expect paths.size == if is_lead { 48 } else { 47 }
  })
}
