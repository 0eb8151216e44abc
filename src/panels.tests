// Scenes about correcting a panel's size.
import tasks
import server/scenarios { Reply, TestClient, anonymous, kill, start }
import ./browser { open_tab }
import ./by_hand { request_join }
import ./reading { left_with_no_cable, ports_on, sheet_of }
import ./scenes { add_person, created, log_in, post_button, with_server }

with scenarios

// lee is a lead, and tam and uma are technicians. The rest are addresses. The closet IDF-2 has the
// panels PP-1 and SW1, and MDF has Core. Each has 2 rows and 24 columns.
data Floor {
  lee: TestClient,
  tam: TestClient,
  uma: TestClient,
  idf: Text,
  mdf: Text,
  pp1: Text,
  sw1: Text,
  core: Text,
}

fn new_floor() -> Floor {
  lee = log_in("lee")
  idf = created(lee.post("/closets", "name=IDF-2", :form))
  mdf = created(lee.post("/closets", "name=MDF", :form))
  pp1 = created(lee.post("{idf}/panels", "name=PP-1&rows=2&columns=24", :form))
  sw1 = created(lee.post("{idf}/panels", "name=SW1&rows=2&columns=24", :form))
  core = created(lee.post("{mdf}/panels", "name=Core&rows=2&columns=24", :form))
  Floor { tam: add_person(lee, "tam"), uma: add_person(lee, "uma"), lee, idf, mdf, pp1, sw1, core }
}

// Sends a list of moves as tam.
fn Floor.ask(self, moves: Str) -> Reply {
  @tam.post("{@idf}/moves", "moves={moves.percent_encode()}&ticket=4711&reason=a+move", :form)
}

fn Floor.patch_in(self, moves: Str) {
  _ = created(@lee.post("{created(@ask(moves))}/approve", "", :form))
}

fn Floor.send_size(self, panel: Str, rows: Int, columns: Int) -> Reply {
  @lee.post("{panel}/size", "rows={rows}&columns={columns}", :form)
}

// Returns the rows and columns that lee's form is filled in with.
fn Floor.size_of(self, panel: Str) -> Text {
  open_tab(@lee, panel).page.all("input").map(it => it.attribute("value")).join(" by ")
}

// Returns the shade of each port on a panel, row by row.
fn Floor.shades(self, panel: Str) -> List<List<Text>> {
  ports_on(@uma.get(panel)).map(row => row.map(it => copy it.0))
}

fn all_free(rows: Int, columns: Int) -> List<List<Text>> {
  List.filled(rows, List<Text>.filled(columns, "free"))
}

test "a panel that grows has new ports, which can be named at once in either form" {
  with_server(() => {
    floor = new_floor()
    expect floor.ask("join, PP-1, 96, SW1, 1").status() == 400
    expect floor.size_of(floor.pp1) == "2 by 24"
    for _ in 1..=2 {
      expect created(floor.send_size(floor.pp1, 4, 24)) == floor.pp1
    }

    expect floor.shades(floor.pp1) == all_free(4, 24) and floor.size_of(floor.pp1) == "4 by 24"
    expect open_tab(floor.tam, floor.idf).page.texts("li")
      == ["PP-1, 4 rows of 24", "SW1, 2 rows of 24"]
    expect created(floor.ask("join, PP-1, 96, SW1, 1")) == "/requests/1"

    var tam = open_tab(floor.tam, "/")
    request_join(edit tam, "IDF-2 / PP-1 / 95", "IDF-2 / PP-1", "49")
    expect tam.says("Join IDF-2 / PP-1 / port 95 to IDF-2 / PP-1 / port 49")
  })
}

test "the form sends any allowed size, and keeps the side that isn't typed in" {
  with_server(() => {
    floor = new_floor()
    var lee = open_tab(floor.lee, floor.pp1)
    expect lee.page.texts("h2") == ["Correct its size"]
    for (label, typed, size) in [
      ("Rows", "100", "100 by 24"),
      ("Columns", "1", "100 by 1"),
      ("Rows", "1", "1 by 1"),
      ("Columns", "100", "1 by 100"),
    ] {
      lee.press("Correct its size", [(label, typed)])
      expect lee.heading() == "PP-1" and floor.size_of(floor.pp1) == size
    }
  })
}

test "a cabled port keeps its number, and the grid, its page and the sheets follow its new place" {
  with_server(() => {
    floor = new_floor()
    floor.patch_in("join, PP-1, 13, Core, 30, MDF")
    _ = created(floor.send_size(floor.pp1, 4, 12))

    expect ports_on(floor.uma.get(floor.pp1))[1][0]
      == ("cabled", "Port 13: cabled to MDF / Core / port 30")
    expect floor.uma.get("{floor.pp1}/ports/13").contains("Row 2, column 1 of")
    expect sheet_of(floor.lee, floor.idf) == ["'IDF-2|'PP-1|13|2|1|MDF|Core|30|2|6|1|4711"]
    expect sheet_of(floor.lee, floor.mdf) == ["MDF|Core|30|2|6|'IDF-2|'PP-1|13|2|1|1|4711"]
    expect floor.lee.get("/history").body.count(">request ") == 1
    expect floor.lee.get("/queue").contains("No requests are waiting")
  })
}

test "a port that moves to another row or column outdates no request" {
  with_server(() => {
    floor = new_floor()
    _ = created(floor.ask("join, PP-1, 30, SW1, 30"))
    _ = created(floor.send_size(floor.pp1, 4, 12))
    (shade, title) = ports_on(floor.uma.get(floor.pp1))[2][5]
    expect shade == "claimed" and title.starts_with("Port 30: no cable. Claimed by request 1")

    var lee = open_tab(floor.lee, "/requests/1")
    expect lee.page.all("mark").is_empty() and not lee.says("changed")
    lee.press("Approve")
    expect lee.says("Approved and applied")
  })
}

test "a panel that shrinks loses its last ports, on an open grid and after a restart" {
  with_server(() => {
    floor = new_floor()
    changes = floor.uma.stream("/changes")
    expect changes.read_for(2s).size == 1
    for events in [1, 0] {
      _ = created(floor.send_size(floor.sw1, 1, 24))
      expect changes.read_for(2s).size == events
    }

    expect floor.shades(floor.sw1) == all_free(1, 24)
    expect floor.uma.get("{floor.sw1}/ports/25").status() == 404

    kill()
    start([])
    expect floor.size_of(floor.sw1) == "1 by 24"
  })
}

test "an open grid is told of a new shape with as many ports, and of a correction that's undone" {
  with_server(() => {
    floor = new_floor()
    changes = floor.uma.stream("/changes")
    expect changes.read_for(2s).size == 1
    for (rows, columns) in [(24, 2), (2, 24)] {
      _ = created(floor.send_size(floor.sw1, rows, columns))
      expect changes.read_for(2s).size == 1
    }
  })
}

test "only a lead corrects a size, to one within the limits, and a refusal says why" {
  with_server(() => {
    floor = new_floor()
    expect not floor.tam.get(floor.pp1).contains("Correct its size")
    for (client, panel, form, status, why) in [
      (copy floor.tam, floor.pp1[..], "rows=4&columns=24", 403, "Only a lead can"),
      (anonymous(), floor.pp1, "rows=4&columns=24", 401, "Sign in"),
      (copy floor.lee, floor.pp1, "rows=0&columns=24", 400, "rows: it must be 1 to 100"),
      (copy floor.lee, floor.pp1, "rows=4&columns=101", 400, "columns: it must be 1 to 100"),
      (copy floor.lee, floor.pp1, "rows=x&columns=24", 400, "rows: it has to be an integer"),
      (copy floor.lee, floor.pp1, "rows=4", 400, "columns: it is needed"),
      (copy floor.lee, "/panels/nowhere", "rows=4&columns=24", 404, "wasn't found"),
    ] {
      reply = client.post("{panel}/size", form, :form)
      expect reply.status() == status and reply.contains(why)
    }

    expect floor.size_of(floor.pp1) == "2 by 24"
  })
}

test "a correction that would remove a port in use is refused, until that port is freed" {
  with_server(() => {
    floor = new_floor()
    _ = created(floor.ask("join, SW1, 25, Core, 1, MDF"))
    expect floor.refusal(floor.sw1)
      == "That size would remove port 25, which is claimed by request 1."

    _ = created(post_button(floor.lee, "approve", 1))
    expect floor.refusal(floor.sw1) == "That size would remove port 25, which has a cable."
    expect sheet_of(floor.lee, floor.mdf) == ["MDF|Core|1|1|1|'IDF-2|'SW1|25|2|1|1|4711"]

    floor.patch_in("pull, SW1, 25, Core, 1, MDF")
    _ = created(floor.send_size(floor.sw1, 1, 24))
    expect floor.ask("join, SW1, 25, Core, 1, MDF").status() == 400
    _ = created(floor.send_size(floor.sw1, 2, 24))
    expect floor.shades(floor.sw1) == all_free(2, 24)
  })
}

// Has lee try to take away a panel's second row, and returns why that's refused.
fn Floor.refusal(self, panel: Str) -> Text {
  var lee = open_tab(@lee, panel)
  before = lee.reply.body
  lee.press("Correct its size", [("Rows", "1")])
  expect lee.reply.status() == 409 and @lee.get(panel).body == before
  lee.page.texts("p")[0]
}

test "a closed request still names a port that has been removed, but doesn't link to it" {
  with_server(() => {
    floor = new_floor()
    floor.patch_in("join, PP-1, 1, SW1, 48")
    floor.patch_in("join, PP-1, 1, SW1, 1")
    _ = created(floor.ask("join, PP-1, 2-3, SW1, 46-47"))
    _ = created(post_button(floor.lee, "reject", 3))
    paths = ["/history", "/requests/1", "/requests/2", "/requests/3"]
    before = paths.map(it => open_tab(floor.uma, it).page.words())

    _ = created(floor.send_size(floor.sw1, 1, 24))
    for index, path in paths {
      tab = open_tab(floor.uma, path)
      expect tab.page.words() == before[index]
      expect tab.page.all("a").all(it => floor.uma.get(it.attribute("href")).status() == 200)
    }

    var uma = open_tab(floor.uma, "/requests/2")
    expect left_with_no_cable(uma) == ["IDF-2 / SW1 / port 48"]
    uma.follow("IDF-2 / SW1 / port 1")
    expect sheet_of(floor.lee, floor.idf) == ["'IDF-2|'PP-1|1|1|1|'IDF-2|'SW1|1|1|1|2|4711"]
  })
}

test "when a port is asked for as it's being removed, just one of the two happens" {
  with_server(() => {
    floor = new_floor()
    statuses = simulate(only: [], () => tasks.map_index(2, i => {
      reply = if i == 0 {
        floor.ask("join, PP-1, 1, SW1, 48")
      } else {
        floor.send_size(floor.sw1, 1, 24)
      }

      reply.status()
    }))

    if statuses[0] == 303 {
      expect statuses[1] == 409 and floor.shades(floor.sw1)[1][23] == "claimed"
    } else {
      expect statuses == [400, 303] and floor.shades(floor.sw1) == all_free(1, 24)
      expect floor.lee.get("/requests/1").status() == 404
    }
  })
}

test "a port can't be removed in the moment that its claim turns into a cable" {
  with_server(() => {
    floor = new_floor()
    _ = created(floor.ask("join, PP-1, 1, SW1, 48"))
    statuses = simulate(only: [], () => tasks.map_index(2, i => {
      reply = if i == 0 {
        post_button(floor.lee, "approve", 1)
      } else {
        floor.send_size(floor.sw1, 1, 24)
      }

      reply.status()
    }))

    expect statuses == [303, 409] and floor.shades(floor.sw1)[1][23] == "cabled"
  })
}

test "when two sizes arrive together, the panel gets one of them whole" {
  with_server(() => {
    floor = new_floor()
    replies =
      simulate(only: [], () => tasks.map_index(2, i => floor.send_size(floor.sw1, 3 + i, 10 + i)))
    expect replies.all(it => created(it) == floor.sw1)
    expect floor.size_of(floor.sw1) is "3 by 10" | "4 by 11"
  })
}

test "whatever fails, a correction is saved whole or not at all" {
  with_server(() => {
    floor = new_floor()
    reply = simulate(() => floor.send_size(floor.sw1, 4, 12))
    size = floor.size_of(floor.sw1)
    expect size == "4 by 12" or (size == "2 by 24" and reply.end is not :status(303))
  })
}
