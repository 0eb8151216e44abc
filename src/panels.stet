// Patch panels, each drawn as a grid of its ports.
import error
import markup
import server/http { Request, Response, SignedIn, Staff }
import server/verbs { Verbs }
import ./grid { Grid, Position, Side }
import ./layout
import ./state { Name, Panel, database }

pub fn add_routes(edit router: http.Router<Text>) {
  router.read("GET /panels/:id", show)
  router.write("POST /closets/:id/panels", add)
}

fn show(_: SignedIn<Text>, request: Request, id: Str) -> Response {
  database.read(request, state => {
    panel = error.found(state.panels.get(id))
    layout.respond(panel.name, """
      <p>In <a href="/closets/{panel.closet}">{state.closet_of(panel).name}</a></p>
      {draw(panel.grid)}
      """)
  })
}

fn draw(grid: Grid) -> Html {
  var headings = List<Html>(), rows = List<Html>()
  for column in 1..=grid.columns { headings.push("<th scope='col'>{column}</th>") }

  for row in 1..=grid.rows {
    var cells = List<Html>()
    for column in 1..=grid.columns {
      cells.push("<td>{grid.number_at(Position { row, column })}</td>")
    }

    rows.push("<tr><th scope='row'>{row}</th>{cells}</tr>")
  }

  "<div class='panel'><table><tr><th></th>{headings}</tr>{rows}</table></div>"
}

data NewPanel is http.Form { name: Name, rows: Side, columns: Side }

fn add(lead: Staff<Text>, request: Request, id: Str, form: NewPanel) -> Response {
  database.write(request, lead, (state, tx) => {
    if not state.closets.has(id) { fail error.not_found() }

    grid = Grid { rows: form.rows, columns: form.columns }
    (panel_id, panel) = (tx.new_id(), Panel { closet: id, name: form.name, grid })
    if state.panels.has_conflict(panel_id, panel) {
      fail error.conflict("A panel in this closet has that name.")
    }

    state.panels.insert(panel_id, panel)
    http.redirect("/panels/{panel_id}")
  })
}
