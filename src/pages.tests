// These scenes use the desk as a person does, by the links and forms on its pages.
import server/scenarios { anonymous }
import ./browser { Tab, open_tab }
import ./main { with_server }

with scenarios

fn sign_in(name: Str, password: Str) -> Tab {
  var tab = open_tab(anonymous(), "/")
  tab.press("Sign in", [("Name", name), ("Password", password)])
  tab
}

// Returns a lead's tab. Each of the closets North and South has the panels Desks, with 2 rows of 3
// ports, and Switch, with 2 rows of 4.
fn lead_in_building() -> Tab {
  var tab = sign_in("lee", "lee password")
  for closet in ["North", "South"] {
    tab.follow("Closets")
    tab.press("Add closet", [("Name", closet)])
    for (panel, columns) in [("Desks", "3"), ("Switch", "4")] {
      tab.press("Add panel", [("Name", panel), ("Rows", "2"), ("Columns", columns)])
      expect tab.heading() == panel
      tab.follow(closet)
    }
  }

  tab
}

// Goes to a closet, a panel or a port, such as "North / Desks / 5".
fn go_to(edit tab: Tab, place: Str) {
  tab.follow("Closets")
  for link in place.split_text(" / ") { tab.follow(link) }
}

fn request_join(edit tab: Tab, from: Str, to_panel: Str, to_port: Str) {
  go_to(edit tab, from)
  typed = [("Panel", to_panel), ("Port", to_port), ("Ticket", "T-7"), ("Reason", "a <new> hire")]
  tab.press("Request join", typed)
}

fn patch_in(edit tab: Tab, from: Str, to_panel: Str, to_port: Str) {
  request_join(edit tab, from, to_panel, to_port)
  tab.press("Approve")
  expect tab.says("Approved and applied")
}

// Returns the title of each port on a panel that isn't shaded as free.
fn ports_in_use(edit tab: Tab, panel: Str) -> List<Text> {
  go_to(edit tab, panel)
  ports = tab.page.one("table").all("a")
  ports.filter(it => it.attribute("class") != "free").map(it => it.attribute("title"))
}

test "Approve applies a request, and Reject moves no cable and frees its ports" {
  with_server(() => {
    var tab = lead_in_building()
    request_join(edit tab, "North / Desks / 5", "South / Switch", "7")
    tab.press("Reject")
    expect tab.heading() == "Request 1" and tab.page.texts("dd")[0] == "Rejected"
    expect ports_in_use(edit tab, "North / Desks").is_empty()
    expect ports_in_use(edit tab, "South / Switch").is_empty()

    patch_in(edit tab, "North / Desks / 5", "South / Switch", "7")
    expect tab.heading() == "Request 2"
    expect ports_in_use(edit tab, "North / Desks") == ["Port 5: cabled to South / Switch / port 7"]
    expect ports_in_use(edit tab, "South / Switch") == ["Port 7: cabled to North / Desks / port 5"]
  })
}

test "the pull form pulls the cable in its port, from either end" {
  with_server(() => {
    var tab = lead_in_building()
    patch_in(edit tab, "North / Desks / 2", "South / Switch", "7")
    patch_in(edit tab, "North / Desks / 3", "South / Switch", "2")
    go_to(edit tab, each("North / Desks / 2", "South / Switch / 7"))
    tab.press("Request pull", [("Ticket", "T-8"), ("Reason", "a leaver")])
    expect tab.says("Pull the cable between") and tab.page.texts("dd")[1..3] == ["T-8", "a leaver"]

    tab.press("Approve")
    expect ports_in_use(edit tab, "North / Desks") == ["Port 3: cabled to South / Switch / port 2"]
    expect ports_in_use(edit tab, "South / Switch") == ["Port 2: cabled to North / Desks / port 3"]
  })
}

test "each port on a grid links to its own page, which agrees on its row and column" {
  with_server(() => {
    var tab = lead_in_building()
    go_to(edit tab, "South / Switch")
    rows = tab.page.all("tr")
    expect rows.map(row => row.texts("th td").join("|")) == ["|1|2|3|4", "1|1|2|3|4", "2|5|6|7|8"]
    for row in 1..=2 {
      for column in 1..=4 {
        link = rows[row].all("a")[column - 1]
        tab.visit(link.attribute("href"))
        expect tab.heading() == "South / Switch / port {link.words()}"
        expect tab.says("Row {row}, column {column} of its panel. It has no cable.")
      }
    }
  })
}

test "a refused form can be corrected and sent again, with the rest as it was typed" {
  with_server(() => {
    var tab = lead_in_building()
    request_join(edit tab, "North / Desks / 1", "South / Desks", "7")
    expect tab.says("Not filed. That panel has no port 7.")
    tab.press("Request join")
    expect tab.says("Not filed. That panel has no port 7.")

    tab.press("Request join", [("Port", "6")])
    expect tab.says("Join North / Desks / port 1 to South / Desks / port 6")
    expect tab.page.texts("dd")[1..3] == ["T-7", "a <new> hire"]
  })
}

test "the forms allow the longest texts and the largest panel" {
  with_server(() => {
    var tab = sign_in("lee", "lee password")
    (name, reason) = ("n".repeat(80), "r".repeat(2_000))
    tab.press("Add closet", [("Name", name)])
    for (panel, rows, columns) in [(name[..], "100", "1"), ("Wide", "1", "100")] {
      tab.press("Add panel", [("Name", panel), ("Rows", rows), ("Columns", columns)])
      tab.follow(name)
      expect tab.says("{panel}, {rows} row")
    }

    go_to(edit tab, "{name} / {name} / 100")
    wide = "{name} / Wide"
    tab.press("Request join", [
      ("Panel", wide),
      ("Port", "100"),
      ("Ticket", name),
      ("Reason", reason),
    ])
    expect tab.page.texts("dd")[..3] == ["Pending", name, reason]
  })
}

test "a lead adds people, shuts one out and lets them back in" {
  with_server(() => {
    var lee = sign_in("lee", "lee password")
    lee.follow("Manage who can use the desk")
    lee.press("Add person", [("Name", "ann"), ("First password", "ann password")])
    lee.press("Add person", [("Name", "max"), ("First password", "max password"), ("Lead", "yes")])

    lee.press("Shut out", row: "ann")
    expect lee.page.all("tr")[1..].map(row => row.texts("td").join("|"))
      == ["lee|Lead|Shut out", "ann|Technician|Let back in", "max|Lead|Shut out"]
    expect sign_in("ann", "ann password").says("A lead has shut this account out.")

    lee.press("Let back in", row: "ann")
    expect sign_in("ann", "ann password").page.texts("button") == ["Sign out"]
    expect sign_in("max", "max password").page.texts("button") == ["Sign out", "Add closet"]
  })
}

test "a person changes their password, and signs out" {
  with_server(() => {
    var tab = sign_in("lee", "lee password")
    tab.follow("Password")
    tab.press("Change password", [
      ("Current password", "lee password"),
      ("New password", "8 chars!"),
    ])
    expect tab.heading() == "Closets"
    tab.press("Sign out")
    tab.visit("/")
    expect tab.reply.status() == 401

    expect sign_in("lee", "lee password").says("That name or password is wrong.")
    expect sign_in("lee", "8 chars!").heading() == "Closets"
  })
}
