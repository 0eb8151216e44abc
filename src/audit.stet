// A closet's cabling as a sheet, to check against the cables themselves.
import csv
import error
import server/http { Request, Response, SignedIn }
import server/sheets
import server/verbs { Verbs }
import ./patch { Port }
import ./state { State, database }

pub fn add_routes(edit router: http.Router<Text>) {
  router.read("GET /closets/:id/cabling.csv", download)
}

// What people typed is :codes, so that a spreadsheet can't turn a panel named 3-4, or the ticket
// 007 or DEC-2041, into a number or a date.
const columns: List<(Text, csv.ColumnFormat)> = [
  ("Closet", :codes),
  ("Panel", :codes),
  ("Port", :general),
  ("Row", :general),
  ("Column", :general),
  ("Far closet", :codes),
  ("Far panel", :codes),
  ("Far port", :general),
  ("Far row", :general),
  ("Far column", :general),
  ("Request", :general),
  ("Ticket", :codes),
]

fn download(_: SignedIn<Text>, request: Request, id: Str) -> Response {
  database.read(request, state => {
    closet = error.found(state.closets.get(id))
    sheets.download("{closet.name} cabling.csv", cabling(state, id))
  })
}

// Each cable that has an end in the closet gets one row, in order of panel name and port number.
fn cabling(state: State, closet_id: Str) -> csv.Writer {
  var sheet = csv.Writer.for_people(',', columns.map(((_, format)) => format))
  sheet.write_row(columns.map(((heading, _)) => copy heading))

  var far_ends_listed = Set<Port>()
  for (panel_id, panel) in state.panels_in(closet_id) {
    first = Port { panel: panel_id, number: 1 }
    last = Port { panel: panel_id, number: panel.grid.port_count() }
    for (port, socket) in state.sockets.all().from(first).through(last).to_list() {
      far_end = socket.far_end else continue
      if far_ends_listed.has(port) { continue }
      far_ends_listed.add(far_end)

      number = socket.changed_by else panic("every cable comes from a request")
      request = state.requests.get(number) else panic("a request is never removed")
      sheet.write_row(cells(state, port) + cells(state, far_end) + ["{number}", request.ticket])
    }
  }

  sheet
}

fn cells(state: State, port: Port) -> List<Text> {
  panel = state.panel_of(port)
  position = panel.grid.position_of(port.number)
  [state.closet_of(panel).name, panel.name, "{port.number}", "{position.row}", "{position.column}"]
}
