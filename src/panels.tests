// Adding a panel, drawing its grid, and correcting its size.
import tasks
import server/scenarios { Reply, TestClient, anonymous, kill, start }
import ./browser { open_tab }
import ./by_hand { go_to, lead_in_building, patch_in, request_join, sign_in }
import ./office { new_office }
import ./reading { left_with_no_cable, ports_on, refusal_in, shades_of, sheet_of }
import ./scenes { add_closet, add_panel, created, log_in, post_button, post_move, with_server }

with scenarios

test "a panel needs a closet, a size, and a name of its own in that closet" {
  with_server(() => {
    lee = log_in("lee")
    north = add_closet(lee, "North")
    south = add_closet(lee, "South")
    for (closet, form, status) in [
      (copy north, "name=A&rows=1&columns=1", 303),
      (copy south, "name=A&rows=1&columns=1", 303),
      (copy north, "name=a&rows=2&columns=2", 409),
      (copy north, "name=B&rows=0&columns=1", 400),
      (copy north, "name=B&rows=1&columns=101", 400),
      ("/closets/nowhere", "name=B&rows=1&columns=1", 404),
    ] {
      expect lee.post("{closet}/panels", form, :form).status() == status
    }
  })
}

test "a panel is drawn in rows and columns" {
  with_server(() => {
    lee = log_in("lee")
    closet = add_closet(lee, "North")
    panel = add_panel(lee, closet, "Desks", rows: 2, columns: 3)
    expect lee.get(closet).contains(panel)

    rows = ports_on(lee.get(panel))
    expect rows.size == 2 and rows.all(row => row.size == 3)
    expect rows[0][2].1 == "Port 3: no cable" and rows[1][0].1 == "Port 4: no cable"
  })
}

test "each port on a grid links to its own page, which agrees on its row and column" {
  with_server(() => {
    var tab = lead_in_building()
    go_to(edit tab, "South / Switch")
    rows = tab.page.all("tr")
    expect rows.map(row => row.texts("th td").join("|")) == ["|1|2|3|4", "1|1|2|3|4", "2|5|6|7|8"]
    for row in 1..=2 {
      for column in 1..=4 {
        link = rows[row].all("a")[column - 1]
        tab.visit(link.attribute("href"))
        expect tab.heading() == "South / Switch / port {link.words()}"
        expect tab.says("Row {row}, column {column} of its panel. It has no cable.")
      }
    }
  })
}

test "each port is shaded, and its title names the far end" {
  with_server(() => {
    lee = log_in("lee")
    closet = add_closet(lee, "O'Hare")
    desks = add_panel(lee, closet, "Desks", columns: 3)
    switch = add_panel(lee, closet, "Switch", columns: 3)
    for n in [1, 2] {
      _ = created(post_move(lee, "join", (desks, n), (switch, n + 3)))
      _ = created(post_button(lee, "approve", n))
    }

    _ = created(post_move(lee, "join", (desks, 2), (switch, 6)))
    expect shades_of(lee, desks)[0] == ["cabled", "claimed", "free"]
    expect shades_of(lee, switch)[1] == ["cabled", "cabled", "claimed"]

    titles = ports_on(lee.get(desks))[0].map(port => copy port.1)
    expect titles[0] == "Port 1: cabled to O'Hare / Switch / port 4"
    expect titles[1].starts_with("Port 2: cabled to O'Hare / Switch / port 5. Claimed by request 3")
    expect titles[1].ends_with("to O'Hare / Switch / port 6")
  })
}

test "the legend names each shade that the grid uses, and no two are styled alike" {
  with_server(() => {
    var tab = lead_in_building()
    patch_in(edit tab, "North / Desks / 2", "South / Switch", "1")
    request_join(edit tab, "North / Desks / 3", "South / Switch", "2")
    go_to(edit tab, "North / Desks")
    shades = tab.page.one("table").all("a")[..3].map(it => it.attribute("class"))
    expect tab.page.texts("span") == ["Free", "Cabled", "Claimed by a pending request"]
    expect tab.page.all("span").map(it => it.attribute("class")) == shades

    style = tab.page.one("style").text
    looks =
      shades.filter_map(shade => style.cut_text(".{shade} \{").1.map(it => copy it.cut('}').0))
    expect Set.of(looks).size == 3
  })
}

fn send_size(lead: TestClient, panel: Str, rows: Int, columns: Int) -> Reply {
  lead.post("{panel}/size", "rows={rows}&columns={columns}", :form)
}

// Returns the rows and columns that a lead's form is filled in with.
fn size_of(lead: TestClient, panel: Str) -> Text {
  open_tab(lead, panel).page.all("input").map(it => it.attribute("value")).join(" by ")
}

fn all_free(rows: Int, columns: Int) -> List<List<Text>> {
  List.filled(rows, List<Text>.filled(columns, "free"))
}

test "a panel that grows has new ports, which can be named at once in either form" {
  with_server(() => {
    office = new_office()
    expect office.send(office.tam, "join, PP-1, 96, SW1, 1").status() == 400
    expect size_of(office.lee, office.pp1) == "2 by 24"
    for _ in 1..=2 {
      expect created(send_size(office.lee, office.pp1, 4, 24)) == office.pp1
    }

    expect shades_of(office.uma, office.pp1) == all_free(4, 24)
      and size_of(office.lee, office.pp1) == "4 by 24"
    expect open_tab(office.tam, office.idf).page.texts("li")
      == ["PP-1, 4 rows of 24", "SW1, 2 rows of 24", "SW2, 2 rows of 24"]
    expect created(office.send(office.tam, "join, PP-1, 96, SW1, 1")) == "/requests/1"

    var tam = open_tab(office.tam, "/")
    request_join(edit tam, "IDF-2 / PP-1 / 95", "IDF-2 / PP-1", "49")
    expect tam.says("Join IDF-2 / PP-1 / port 95 to IDF-2 / PP-1 / port 49")
  })
}

test "the form sends any allowed size, and keeps the side that isn't typed in" {
  with_server(() => {
    office = new_office()
    var lee = open_tab(office.lee, office.pp1)
    expect lee.page.texts("h2") == ["Correct its size"]
    for (label, typed, size) in [
      ("Rows", "100", "100 by 24"),
      ("Columns", "1", "100 by 1"),
      ("Rows", "1", "1 by 1"),
      ("Columns", "100", "1 by 100"),
    ] {
      lee.press("Correct its size", [(label, typed)])
      expect lee.heading() == "PP-1" and size_of(office.lee, office.pp1) == size
    }
  })
}

test "a cabled port keeps its number, and the grid, its page and the sheets follow its new place" {
  with_server(() => {
    office = new_office()
    office.approve(office.send(office.tam, "join, PP-1, 13, Core, 30, MDF"))
    _ = created(send_size(office.lee, office.pp1, 4, 12))

    expect ports_on(office.uma.get(office.pp1))[1][0]
      == ("cabled", "Port 13: cabled to MDF / Core / port 30")
    expect office.uma.get("{office.pp1}/ports/13").contains("Row 2, column 1 of")
    expect sheet_of(office.lee, office.idf) == ["'IDF-2|'PP-1|13|2|1|MDF|Core|30|2|6|1|'T-9"]
    expect sheet_of(office.lee, office.mdf) == ["MDF|Core|30|2|6|'IDF-2|'PP-1|13|2|1|1|'T-9"]
    expect office.lee.get("/history").body.count(">request ") == 1
    expect office.lee.get("/queue").contains("No requests are waiting")
  })
}

test "a port that moves to another row or column outdates no request" {
  with_server(() => {
    office = new_office()
    _ = created(office.send(office.tam, "join, PP-1, 30, SW1, 30"))
    _ = created(send_size(office.lee, office.pp1, 4, 12))
    (shade, title) = ports_on(office.uma.get(office.pp1))[2][5]
    expect shade == "claimed" and title.starts_with("Port 30: no cable. Claimed by request 1")

    var lee = open_tab(office.lee, "/requests/1")
    expect lee.page.all("mark").is_empty() and not lee.says("changed")
    lee.press("Approve")
    expect lee.says("Approved and applied")
  })
}

test "a panel that shrinks loses its last ports, on an open grid and after a restart" {
  with_server(() => {
    office = new_office()
    changes = office.uma.stream("/changes")
    expect changes.read_for(2s).size == 1
    for events in [1, 0] {
      _ = created(send_size(office.lee, office.sw1, 1, 24))
      expect changes.read_for(2s).size == events
    }

    expect shades_of(office.uma, office.sw1) == all_free(1, 24)
    expect office.uma.get("{office.sw1}/ports/25").status() == 404

    kill()
    start([])
    expect size_of(office.lee, office.sw1) == "1 by 24"
  })
}

test "an open grid is told of a new shape with as many ports, and of a correction that's undone" {
  with_server(() => {
    office = new_office()
    changes = office.uma.stream("/changes")
    expect changes.read_for(2s).size == 1
    for (rows, columns) in [(24, 2), (2, 24)] {
      _ = created(send_size(office.lee, office.sw1, rows, columns))
      expect changes.read_for(2s).size == 1
    }
  })
}

test "only a lead corrects a size, to one within the limits, and a refusal says why" {
  with_server(() => {
    office = new_office()
    expect not office.tam.get(office.pp1).contains("Correct its size")
    for (client, panel, form, status, why) in [
      (copy office.tam, office.pp1[..], "rows=4&columns=24", 403, "Only a lead can"),
      (anonymous(), office.pp1, "rows=4&columns=24", 401, "Sign in"),
      (copy office.lee, office.pp1, "rows=0&columns=24", 400, "rows: it must be 1 to 100"),
      (copy office.lee, office.pp1, "rows=4&columns=101", 400, "columns: it must be 1 to 100"),
      (copy office.lee, office.pp1, "rows=x&columns=24", 400, "rows: it has to be an integer"),
      (copy office.lee, office.pp1, "rows=4", 400, "columns: it is needed"),
      (copy office.lee, "/panels/nowhere", "rows=4&columns=24", 404, "wasn't found"),
    ] {
      reply = client.post("{panel}/size", form, :form)
      expect reply.status() == status and reply.contains(why)
    }

    expect size_of(office.lee, office.pp1) == "2 by 24"
  })
}

test "a correction that would remove a port in use is refused, until that port is freed" {
  with_server(() => {
    office = new_office()
    _ = created(office.send(office.tam, "join, SW1, 25, Core, 1, MDF"))
    expect refusal(office.lee, office.sw1)
      == "That size would remove port 25, which is claimed by request 1."

    _ = created(post_button(office.lee, "approve", 1))
    expect refusal(office.lee, office.sw1) == "That size would remove port 25, which has a cable."
    expect sheet_of(office.lee, office.mdf) == ["MDF|Core|1|1|1|'IDF-2|'SW1|25|2|1|1|'T-9"]

    office.approve(office.send(office.tam, "pull, SW1, 25, Core, 1, MDF"))
    _ = created(send_size(office.lee, office.sw1, 1, 24))
    expect office.send(office.tam, "join, SW1, 25, Core, 1, MDF").status() == 400
    _ = created(send_size(office.lee, office.sw1, 2, 24))
    expect shades_of(office.uma, office.sw1) == all_free(2, 24)
  })
}

// Has a lead try to take away a panel's second row, and returns why that's refused.
fn refusal(lead: TestClient, panel: Str) -> Text {
  var tab = open_tab(lead, panel)
  before = tab.reply.body
  tab.press("Correct its size", [("Rows", "1")])
  expect tab.reply.status() == 409 and lead.get(panel).body == before
  tab.page.texts("p")[0]
}

test "a closed request still names a port that has been removed, but doesn't link to it" {
  with_server(() => {
    office = new_office()
    office.approve(office.send(office.tam, "join, PP-1, 1, SW1, 48"))
    office.approve(office.send(office.tam, "join, PP-1, 1, SW1, 1"))
    _ = created(office.send(office.tam, "join, PP-1, 2-3, SW1, 46-47"))
    _ = created(post_button(office.lee, "reject", 3))
    paths = ["/history", "/requests/1", "/requests/2", "/requests/3"]
    before = paths.map(it => open_tab(office.uma, it).page.words())

    _ = created(send_size(office.lee, office.sw1, 1, 24))
    for index, path in paths {
      tab = open_tab(office.uma, path)
      expect tab.page.words() == before[index]
      expect tab.page.all("a").all(it => office.uma.get(it.attribute("href")).status() == 200)
    }

    var uma = open_tab(office.uma, "/requests/2")
    expect left_with_no_cable(uma) == ["IDF-2 / SW1 / port 48"]
    uma.follow("IDF-2 / SW1 / port 1")
    expect sheet_of(office.lee, office.idf) == ["'IDF-2|'PP-1|1|1|1|'IDF-2|'SW1|1|1|1|2|'T-9"]
  })
}

test "when a port is asked for as it's being removed, just one of the two happens" {
  with_server(() => {
    office = new_office()
    statuses = simulate(only: [], () => tasks.map_index(2, i => {
      reply = if i == 0 {
        office.send(office.tam, "join, PP-1, 1, SW1, 48")
      } else {
        send_size(office.lee, office.sw1, 1, 24)
      }

      reply.status()
    }))

    if statuses[0] == 303 {
      expect statuses[1] == 409 and shades_of(office.uma, office.sw1)[1][23] == "claimed"
    } else {
      expect statuses == [400, 303] and shades_of(office.uma, office.sw1) == all_free(1, 24)
      expect office.lee.get("/requests/1").status() == 404
    }
  })
}

test "a port can't be removed in the moment that its claim turns into a cable" {
  with_server(() => {
    office = new_office()
    _ = created(office.send(office.tam, "join, PP-1, 1, SW1, 48"))
    statuses = simulate(only: [], () => tasks.map_index(2, i => {
      reply = if i == 0 {
        post_button(office.lee, "approve", 1)
      } else {
        send_size(office.lee, office.sw1, 1, 24)
      }

      reply.status()
    }))

    expect statuses == [303, 409] and shades_of(office.uma, office.sw1)[1][23] == "cabled"
  })
}

test "when two sizes arrive together, the panel gets one of them whole" {
  with_server(() => {
    office = new_office()
    replies = simulate(
      only: [],
      () => tasks.map_index(2, i => send_size(office.lee, office.sw1, 3 + i, 10 + i)),
    )
    expect replies.all(it => created(it) == office.sw1)
    expect size_of(office.lee, office.sw1) is "3 by 10" | "4 by 11"
  })
}

test "whatever fails, a correction is saved whole or not at all" {
  with_server(() => {
    office = new_office()
    reply = simulate(() => send_size(office.lee, office.sw1, 4, 12))
    size = size_of(office.lee, office.sw1)
    expect size == "4 by 12" or (size == "2 by 24" and reply.end is not :status(303))
  })
}

test "a technician, or another site's form, is told who may correct a size" {
  with_server(() => {
    office = new_office()
    (path, size) = ("{office.pp1}/size", "rows=4&columns=24")
    var lee = sign_in("lee", "lee password")
    for reply in [office.tam.post(path, size, :form), lee.client.post_cross_site(path, size)] {
      expect reply.status() == 403
      expect refusal_in(reply)
        == ["Only a lead can correct a panel's size, and only from the desk's own page."]
    }

    expect size_of(office.lee, office.pp1) == "2 by 24"
    other = office.tam.post("/closets", "name=North", :form)
    expect other.status() == 403 and refusal_in(other) == ["this isn't allowed"]
  })
}
