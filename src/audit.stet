// A closet's cabling as a sheet, to check against the cables themselves.
import csv
import error
import server/http { Request, Response, SignedIn }
import server/sheets
import server/verbs { Verbs }
import ./patch { Port }
import ./state { State, database }

pub fn add_routes(edit router: http.Router<Text>) {
  router.read("GET /closets/:id/cabling.csv", download)
}

const headings: List<Text> = [
  "Closet", "Panel", "Port", "Row", "Column",
  "Far closet", "Far panel", "Far port", "Far row", "Far column",
  "Request", "Ticket",
]

fn download(_: SignedIn<Text>, request: Request, id: Str) -> Response {
  database.read(request, state => {
    closet = error.found(state.closets.get(id))
    sheets.download("{closet.name} cabling.csv", cabling(state, id))
  })
}

// Each cable that has an end in the closet gets one row, in order of panel name and port number.
fn cabling(state: State, closet_id: Str) -> csv.Writer {
  // As :words, a panel named 3-4 or a ticket 007 isn't turned into a date or a number.
  var sheet = csv.Writer.for_people(',', List.filled(headings.size, csv.ColumnFormat.words))
  sheet.write_row(headings)

  var far_ends_listed = Set<Port>()
  for (panel_id, panel) in state.panels_in(closet_id) {
    first = Port { panel: panel_id, number: 1 }
    last = Port { panel: panel_id, number: panel.grid.port_count() }
    for (port, socket) in state.sockets.all().from(first).through(last).to_list() {
      far_end = socket.far_end else continue
      if far_ends_listed.has(port) { continue }
      far_ends_listed.add(far_end)

      number = socket.changed_by else panic("every cable comes from a request")
      filed = state.requests.get(number) else panic("a request is never removed")
      sheet.write_row(cells(state, port) + cells(state, far_end) + ["{number}", filed.ticket])
    }
  }

  sheet
}

fn cells(state: State, port: Port) -> List<Text> {
  panel = state.panel_of(port)
  position = panel.grid.position_of(port.number)
  [state.closet_of(panel).name, panel.name, "{port.number}", "{position.row}", "{position.column}"]
}
