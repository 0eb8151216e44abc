// Scenes about requests with several moves.
import tasks
import server/scenarios { TestClient, kill, start }
import ./browser { Tab, open_tab }
import ./by_hand { go_to, request_join }
import ./office { Office, new_office }
import ./reading { cables_in, left_with_no_cable, ports_on, requests_at, shades_of, table_on }
import ./scenes { add_panel, created, post_button, with_server }

with scenarios

// The cables that a scene begins with get a ticket of their own, so that a sheet tells them apart.
const as_found = "ticket=T-1&reason=as+found"

// Returns each claimed port in the building, as in "PP-1 1".
fn claimed_in(office: Office) -> List<Text> {
  var found = List<Text>()
  for panel in [office.pp1[..], office.sw1, office.sw2, office.core] {
    tab = open_tab(office.uma, panel)
    for index, (shade, _) in ports_on(tab.reply).flat_map(row => row) {
      if shade == "claimed" { found.push("{tab.heading()} {index + 1}") }
    }
  }

  found
}

// Follows the links to IDF-2's form, and presses its button.
fn fill_in(by: TestClient, moves: Str, ticket: Str = "T-9", reason: Str = "a move") -> Tab {
  var tab = open_tab(by, "/")
  go_to(edit tab, "IDF-2 / File several moves")
  tab.press("Request moves", [("Moves", moves), ("Ticket", ticket), ("Reason", reason)])
  tab
}

test "two desks swap ports by one request, however often it's sent" {
  with_server(() => {
    office = new_office()
    office.approve(office.send(office.uma, "join, PP-1, 1-2, SW1, 1-2", as_found))
    for _ in 1..=2 {
      reply = office.send(office.tam, "join, PP-1, 1, SW1, 2 / join, PP-1, 2, SW1, 1")
      expect created(reply) == "/requests/2"
    }

    expect requests_at(office.lee, "/queue") == ["request 2: 2 moves"]
    expect claimed_in(office) == ["PP-1 1", "PP-1 2", "SW1 1", "SW1 2"]
    expect not office.lee.get("/requests/2").contains("Left with no cable")

    _ = created(post_button(office.lee, "approve", 2))
    expect cables_in(office.lee, "IDF-2")
      == ["PP-1 1 to SW1 2 by 2 T-9", "PP-1 2 to SW1 1 by 2 T-9"]
    expect requests_at(office.lee, "/history") == ["request 2: 2 moves", "request 1: 2 moves"]
  })
}

test "one approval replaces a switch, and an open grid is told" {
  with_server(() => {
    office = new_office()
    office.approve(office.send(office.uma, "join, PP-1, 1-48, SW1, 1-48", as_found))
    tab = fill_in(office.tam, "JOIN, pp-1, 1-48, sw2, 1-48")
    expect left_with_no_cable(tab) == List.filled_by(48, i => "IDF-2 / SW1 / port {i + 1}")
    expect ports_on(office.uma.get(office.sw2))[0][6].1
      == "Port 7: no cable. Claimed by request 2: Join IDF-2 / PP-1 / port 7 to IDF-2 / SW2 / port 7"

    changes = office.uma.stream("/changes")
    expect changes.read_for(2s).size == 1
    _ = created(post_button(office.lee, "approve", 2))
    expect changes.read_for(2s).size == 1
    expect shades_of(office.uma, office.sw1).sum(row => row.count(it => it == "free")) == 48
    expect cables_in(office.lee, "IDF-2")
      == List.filled_by(48, i => "PP-1 {i + 1} to SW2 {i + 1} by 2 T-9")
  })
}

test "shifting cables along cuts off just the ports at the two ends" {
  with_server(() => {
    office = new_office()
    office.approve(office.send(office.uma, "join, PP-1, 1-3, SW1, 1-3", as_found))
    tab = fill_in(office.tam, "join, PP-1, 1-2, SW1, 2-3")
    expect left_with_no_cable(tab) == ["IDF-2 / PP-1 / port 3", "IDF-2 / SW1 / port 1"]

    _ = created(post_button(office.lee, "approve", 2))
    expect cables_in(office.lee, "IDF-2")
      == ["PP-1 1 to SW1 2 by 2 T-9", "PP-1 2 to SW1 3 by 2 T-9"]
  })
}

test "a request's page marks just the port that has changed, and approving it makes no move" {
  with_server(() => {
    office = new_office()
    office.approve(office.send(office.uma, "join, PP-1, 1, SW1, 1", as_found))
    var uma = open_tab(office.uma, "/")
    request_join(edit uma, "IDF-2 / PP-1 / 9", "IDF-2 / SW1", "1")
    expect left_with_no_cable(uma) == ["IDF-2 / PP-1 / port 1"]

    _ = created(office.send(office.tam, "join, PP-1, 2, SW2, 2 / join, PP-1, 1, SW2, 1"))
    var lee = open_tab(office.lee, "/requests/3")
    as_filed = table_on(lee)
    expect lee.page.texts("b") == ["2 moves"]
      and as_filed[1..] == [
        "Join IDF-2 / PP-1 / port 2 to IDF-2 / SW2 / port 2|IDF-2 / PP-1 / port 2 had no cable.|IDF-2 / SW2 / port 2 had no cable.",
        "Join IDF-2 / PP-1 / port 1 to IDF-2 / SW2 / port 1|IDF-2 / PP-1 / port 1 was cabled to IDF-2 / SW1 / port 1.|IDF-2 / SW2 / port 1 had no cable.",
      ]
    expect post_button(office.lee, "approve", 3).status() == 409

    _ = created(post_button(office.lee, "approve", 2))
    lee.visit("/requests/3")
    expect lee.page.all("td").filter(it => not it.all("mark").is_empty()).map(it => it.words())
      == ["IDF-2 / PP-1 / port 1 was cabled to IDF-2 / SW1 / port 1. It has changed since."]

    lee.press("Approve")
    expect lee.says("Rejected, because its ports changed") and table_on(lee) == as_filed
    expect cables_in(office.lee, "IDF-2") == ["PP-1 9 to SW1 1 by 2 T-7"]
      and claimed_in(office).is_empty()
  })
}

test "a refused list comes back as typed, with every faulty line" {
  with_server(() => {
    office = new_office()
    _ = created(office.send(office.uma, "join, PP-1, 5, SW1, 5"))
    lines = [
      "join, PP-1, 1, SW1, 1",
      "",
      "join, PP-9, 2, SW1, 2",
      "join, PP-1, 3-4, SW1, 3",
      "join, PP-1, 5, SW1, 6",
      "join, PP-1, 7, SW1, 1",
      "pull, PP-1, 8, SW1, 8",
      "join, PP-1, 47-49, SW2, 1-3",
    ]
    var tab = fill_in(office.tam, lines.join("\r\n"))
    expect tab.reply.status() == 400 and tab.page.one("textarea").typed() == lines.join("\r\n")
    expect tab.page.texts("li") == [
      "Line 3: No panel in that closet is named “PP-9”.",
      "Line 4: Both sides need equally many ports.",
      "Line 5: IDF-2 / PP-1 / port 5 is claimed by request 1.",
      "Line 6: IDF-2 / SW1 / port 1 is named twice.",
      "Line 7: No cable joins IDF-2 / PP-1 / port 8 and IDF-2 / SW1 / port 8.",
      "Line 8: PP-1 has no port 49.",
    ]

    tab.press("Request moves", [("Moves", [lines[0], lines[4], lines[6]].join("\r\n"))])
    expect tab.reply.status() == 409
      and tab.page.texts("li") == [
        "Line 2: IDF-2 / PP-1 / port 5 is claimed by request 1.",
        "Line 3: No cable joins IDF-2 / PP-1 / port 8 and IDF-2 / SW1 / port 8.",
      ]
    expect requests_at(office.lee, "/history").size == 1

    tab.press("Request moves", [("Moves", lines[0])])
    expect tab.heading() == "Request 2" and tab.page.texts("dd")[1..3] == ["T-9", "a move"]
  })
}

test "markup, and a blank first line, come back as they were typed" {
  with_server(() => {
    office = new_office()
    odd = `</textarea><i>'"&amp;`
    typed = "\r\njoin, {odd}, 1, SW1, 1"
    var tab = fill_in(office.tam, typed, odd, odd)
    tab.press("Request moves")
    expect tab.page.texts("li") == ["Line 2: No panel in that closet is named “{odd}”."]
    expect tab.page.one("textarea").typed() == typed and tab.page.all("i").is_empty()
    expect tab.page.all("input").map(it => it.attribute("value")) == [odd, odd]
  })
}

test "a bad ticket or reason gets 400, and doesn't lose the list" {
  with_server(() => {
    office = new_office()
    (why, words) = each(
      ("ticket=&reason=a", "The ticket has"),
      ("ticket=%E2%80%8B&reason=a", "The ticket has"),
      ("ticket={"t".repeat(81)}&reason=a", "The ticket has"),
      ("ticket=a&reason=+", "The reason has"),
      ("ticket=a&reason={"r".repeat(2_001)}", "The reason has"),
    )
    for line in ["join, SW1, 3, SW2, 3", "pull, SW1, 3, SW2, 3"] {
      reply = office.send(office.tam, line, why)
      expect reply.status() == 400 and reply.contains(words) and reply.contains(line)
    }

    expect requests_at(office.lee, "/history").is_empty()
    expect office.tam.get("/closets/nowhere/moves").status() == 404
    expect office.tam.post("/closets/nowhere/moves", "moves=&{why}", :form).status() == 404
  })
}

test "a list claims ports in another closet, and is withdrawn whole" {
  with_server(() => {
    office = new_office()
    office.approve(office.send(office.uma, "join, PP-1, 1, SW1, 1", as_found))
    with_comma = add_panel(office.lee, office.mdf, "Core, A")
    moves = `pull, PP-1, 1, SW1, 1 / join, SW1, 48, "Core, A", 1, MDF`
    expect created(office.send(office.tam, moves)) == "/requests/2"
    var uma = open_tab(office.uma, "/")
    request_join(edit uma, "IDF-2 / SW2 / 1", "MDF / Core, A", "1")
    expect uma.reply.status() == 409 and uma.says("is claimed by request 2")

    _ = created(post_button(office.tam, "withdraw", 2))
    expect claimed_in(office).is_empty() and shades_of(office.uma, with_comma)[0][0] == "free"
    expect cables_in(office.lee, "IDF-2") == ["PP-1 1 to SW1 1 by 1 T-1"]

    pasted = "pull\tPP-1\t1\tSW1\t1 / join\tSW1\t48\tCore, A\t1\tMDF"
    expect created(office.send(office.tam, pasted)) == "/requests/3"
    _ = created(post_button(office.lee, "approve", 3))
    expect cables_in(office.lee, "IDF-2") == ["SW1 48 to Core, A 1 by 3 T-9"]
    expect cables_in(office.lee, "MDF") == ["Core, A 1 to SW1 48 by 3 T-9"]
  })
}

test "a request holds up to 500 moves, and they outlast a restart" {
  with_server(() => {
    office = new_office()
    for name in ["A", "B"] {
      _ = add_panel(office.lee, office.idf, name, rows: 100, columns: 100)
    }

    lines = List.filled_by(500, i => "join, A, {i + 1}, B, {i + 1}")
    expect created(office.send(office.tam, lines.join(" / "))) == "/requests/1"
    _ = created(post_button(office.lee, "approve", 1))
    kill()
    start([])
    expect cables_in(office.lee, "IDF-2")
      == List.filled_by(500, i => "A {i + 1} to B {i + 1} by 1 T-9")

    for (list, words) in [
      ("join, A, 501-1001, B, 501-1001", "at most 500 moves"),
      ("join, A, 601-9999999999, B, 601-9999999999", "at most 500 moves"),
      ("join, A, 602-601, B, 602-601", "from low to high"),
      ("join, A, 601-602, A, 602-603", "port 602 is named twice"),
      (" /   / ", "at least one move"),
    ] {
      reply = office.send(office.tam, list)
      expect reply.status() == 400 and reply.contains(words)
    }
  })
}

test "a list is a repeat only if it has the same moves, in the same order and direction" {
  with_server(() => {
    office = new_office()
    moves = "join, PP-1, 1-2, SW1, 1-2"
    for same in [moves, "JOIN,pp-1,1,sw1,1,idf-2 /  / join, PP-1, 2, SW1, 2"] {
      expect created(office.send(office.tam, same)) == "/requests/1"
    }

    for near_miss in [
      office.send(office.uma, moves),
      office.send(office.tam, moves, "ticket=t-9&reason=a+move"),
      office.send(office.tam, moves, "ticket=T-9&reason=a+moves"),
      office.send(office.tam, "join, PP-1, 1, SW1, 1"),
      office.send(office.tam, "join, PP-1, 1-3, SW1, 1-3"),
      office.send(office.tam, "join, PP-1, 2, SW1, 2 / join, PP-1, 1, SW1, 1"),
      office.send(office.tam, "join, PP-1, 1, SW1, 1 / join, SW1, 2, PP-1, 2"),
    ] {
      expect near_miss.status() == 409 and near_miss.contains("is claimed by request 1")
    }

    expect office.send(office.tam, "{moves} / nonsense").status() == 400
    expect requests_at(office.lee, "/history").size == 1
  })
}

test "a list of one move is the same request as one from a port's page" {
  with_server(() => {
    office = new_office()
    var tam = open_tab(office.tam, "/")
    go_to(edit tam, "IDF-2 / PP-1 / 1")
    listed = fill_in(office.tam, "join, PP-1, 1, SW2, 1")
    tam.press("Request join", [
      ("Panel", "IDF-2 / SW2"),
      ("Port", "1"),
      ("Ticket", "T-9"),
      ("Reason", "a move"),
    ])
    expect listed.heading() == "Request 1" and tam.reply.body == listed.reply.body
    expect requests_at(office.lee, "/queue")
      == ["request 1: Join IDF-2 / PP-1 / port 1 to IDF-2 / SW2 / port 1"]
  })
}

test "when lists that share their last port arrive together, one is filed and the rest claim nothing" {
  with_server(() => {
    office = new_office()
    statuses = simulate(only: [], () => tasks.map_index(3, i => {
      office.send(office.tam, "join, PP-1, {i + 1}, SW1, {i + 1} / join, PP-1, {i + 4}, SW2, 1")
        .status()
    }))

    expect statuses.sorted() == [303, 409, 409]
    n = (statuses.find(303) else panic("one was filed")) + 1
    expect claimed_in(office) == ["PP-1 {n}", "PP-1 {n + 3}", "SW1 {n}", "SW2 1"]
  })
}

// Has tam ask to move four desks from SW1 to SW2, by request 2. Returns the closet's cables as they
// are, and as they would be afterward.
fn begin_migration(office: Office) -> (List<Text>, List<Text>) {
  office.approve(office.send(office.uma, "join, PP-1, 1-4, SW1, 1-4", as_found))
  _ = created(office.send(office.tam, "join, PP-1, 1-4, SW2, 1-4"))
  (cables_in(office.lee, "IDF-2"), List.filled_by(4, i => "PP-1 {i + 1} to SW2 {i + 1} by 2 T-9"))
}

test "whatever fails, all of a request's moves are made or none is" {
  with_server(() => {
    office = new_office()
    (before, after) = begin_migration(office)
    reply = simulate(() => post_button(office.lee, "approve", 2))

    is_applied = office.lee.get("/requests/2").contains("Approved and applied")
    if reply.end is :status(303) { expect is_applied }
    expect cables_in(office.lee, "IDF-2") == if is_applied { after } else { before }
    expect claimed_in(office).size == if is_applied { 0 } else { 8 }
  })
}

test "a sheet or a grid that's read during an approval doesn't show it half made" {
  with_server(() => {
    office = new_office()
    (_, after) = begin_migration(office)
    path: Text = each(office.pp1, "{office.idf}/cabling.csv")
    was = office.uma.get(path).body
    replies = simulate(only: [], () => tasks.map_index(4, i => {
      if i == 1 { post_button(office.lee, "approve", 2) } else { office.uma.get(path) }
    }))

    now = office.uma.get(path).body
    expect cables_in(office.lee, "IDF-2") == after and now != was
    expect [0, 2, 3].all(i => replies[i].body == was or replies[i].body == now)
  })
}
