// Patch panels, each drawn as a grid of its ports.
import error
import markup
import server/http { Request, Response, SignedIn, Staff }
import server/verbs { Verbs }
import ./grid { Grid, Position, Side, max_side }
import ./layout
import ./live
import ./looks
import ./patch { Port }
import ./resizing { CannotResize }
import ./state { NewName, Panel, State, database, lead_role }
import ./wording { move_summary, port_name }

pub fn add_routes(edit router: http.Router<Text>) {
  router.read("GET /panels/:id", show)
  router.write("POST /closets/:id/panels", add)
  router.write("POST /panels/:id/size", correct_size)
}

fn show(caller: SignedIn<Text>, request: Request, id: Str) -> Response {
  database.read(request, state => {
    panel = error.found(state.panels.get(id))
    form: Html = if caller.role >= lead_role { size_form(id, panel.grid) } else { "" }

    // The form is outside the live region, so that a redraw can't wipe what's being typed.
    layout.respond(panel.name, """
      <p>In <a href="/closets/{panel.closet}">{state.closet_of(panel).name}</a></p>
      {legend}
      {live.region(draw(state, id, panel.grid))}
      {form}
      """)
  })
}

const legend: Html = """
  <p class="legend">
    <span class="free">Free</span> <span class="cabled">Cabled</span>
    <span class="claimed">Claimed by a pending request</span>
    Hover over a port to see its far end, or choose it to file a request.
  </p>
  """

fn draw(state: State, panel_id: Str, grid: Grid) -> Html {
  var headings = List<Html>(), rows = List<Html>()
  for column in 1..=grid.columns { headings.push("<th scope='col'>{column}</th>") }

  for row in 1..=grid.rows {
    var cells = List<Html>()
    for column in 1..=grid.columns {
      port = Port { panel: panel_id, number: grid.number_at(Position { row, column }) }
      cells.push(draw_port(state, port))
    }

    rows.push("<tr><th scope='row'>{row}</th>{cells}</tr>")
  }

  "<table class='panel'><tr><th></th>{headings}</tr>{rows}</table>"
}

type Shade = free | cabled | claimed

// A port that's both cabled and claimed is shaded as claimed, and its title tells of both.
fn draw_port(state: State, port: Port) -> Html {
  var shade = Shade.free, title = "Port {port.number}: no cable"
  if state.socket(port).far_end is some(far_end) {
    shade = :cabled
    title = "Port {port.number}: cabled to {port_name(state, far_end)}"
  }

  if state.claim_on(port) is some(number) {
    move = state.requests.get(number)?.move_of(port) else panic("a claim is a request's")
    shade = :claimed
    title.add(". Claimed by request {number}: {move_summary(state, move)}")
  }

  address: Href = "/panels/{port.panel}/ports/{port.number}"
  "<td><a class='{shade.name}' href='{address}' title='{title}'>{port.number}</a></td>"
}

pub fn size_fields(grid: Grid) -> Html {
  """
    <label>Rows <input name="rows" type="number" min="1" max="{max_side}" value="{grid.rows}" required></label>
    <label>Columns <input name="columns" type="number" min="1" max="{max_side}" value="{grid.columns}" required></label>
    """
}

data NewPanel is http.Form { name: NewName, rows: Side, columns: Side }

fn add(lead: Staff<Text>, request: Request, id: Str, form: NewPanel) -> Response {
  database.write(request, lead, (state, tx) => {
    if not state.closets.has(id) { fail error.not_found() }

    if looks.is_taken(form.name, state.panels_in(id).map(((_, panel)) => copy panel.name)) {
      fail error.conflict("A panel in this closet has that name.")
    }

    (panel_id, grid) = (tx.new_id(), Grid { rows: form.rows, columns: form.columns })
    state.panels.insert(panel_id, Panel { closet: id, name: form.name, grid })
    http.redirect("/panels/{panel_id}")
  })
}

fn size_form(panel_id: Str, grid: Grid) -> Html {
  """
    <h2>Correct its size</h2>
    <form method="post" action="/panels/{panel_id}/size">
      {size_fields(grid)}
      <button>Correct its size</button>
    </form>
    """
}

data NewSize is http.Form { rows: Side, columns: Side }

fn correct_size(lead: Staff<Text>, request: Request, id: Str, form: NewSize) -> Response {
  database.write(request, lead, (state, _) => {
    grid = Grid { rows: form.rows, columns: form.columns }
    resizing.resize(edit state, id, grid) catch refusal { fail explain(refusal) }
    http.redirect("/panels/{id}")
  })
}

// The library turns away a technician, or another site's form, before `correct_size` runs, and
// doesn't say why. So main.stet asks here for the words.
pub fn why_forbidden(request: Request) -> Str? {
  if not request.path.ends_with("/size") { return none }
  "Only a lead can correct a panel's size, and only from the desk's own page."
}

fn explain(refusal: CannotResize) -> error.Error {
  match refusal {
    :no_such_panel => error.not_found()
    :cabled(port) => error.conflict("That size would remove port {port.number}, which has a cable.")
    :claimed(port, by) =>
      error.conflict("That size would remove port {port.number}, which is claimed by request {by}.")
  }
}
