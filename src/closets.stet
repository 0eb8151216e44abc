// The building's wiring closets.
import error
import markup
import server/http { Request, Response, SignedIn, Staff }
import server/verbs { Verbs }
import ./grid { Grid }
import ./layout
import ./looks
import ./panels { size_fields }
import ./state { Closet, NewName, database, lead_role }

pub fn add_routes(edit router: http.Router<Text>) {
  router.read("GET /", list)
  router.read("GET /closets/:id", show)
  router.write("POST /closets", add)
}

const lead_tools: Html = """
  <h2>Add a closet</h2>
  <form method="post" action="/closets">
    <label>Name <input name="name" maxlength="80" required></label>
    <button>Add closet</button>
  </form>
  <p><a href="/people">Manage who can use the desk</a></p>
  """

fn list(caller: SignedIn<Text>, request: Request) -> Response {
  database.read(request, state => {
    var items = List<Html>()
    for row in state.closets.all_by(it => it.name) {
      items.push("<li><a href='/closets/{row.key()}'>{row.value().name}</a></li>")
    }

    closets: Html = if items.is_empty() { "<p>No closets yet.</p>" } else { "<ul>{items}</ul>" }
    tools: Html = if caller.role >= lead_role { lead_tools } else { "" }
    layout.respond("Closets", "{closets}{tools}")
  })
}

fn show(caller: SignedIn<Text>, request: Request, id: Str) -> Response {
  database.read(request, state => {
    closet = error.found(state.closets.get(id))
    var items = List<Html>()
    for (panel_id, panel) in state.panels_in(id) {
      size = "{panel.grid.rows.with_noun("row", "rows")} of {panel.grid.columns}"
      items.push("<li><a href='/panels/{panel_id}'>{panel.name}</a>, {size}</li>")
    }

    panels: Html = if items.is_empty() { "<p>No panels yet.</p>" } else { "<ul>{items}</ul>" }
    form: Html = if caller.role >= lead_role { new_panel_form(id) } else { "" }
    moves: Html = "<p><a href='/closets/{id}/moves'>File several moves</a></p>"
    sheet: Html = "<p><a href='/closets/{id}/cabling.csv'>Download its cabling (CSV)</a></p>"
    layout.respond(closet.name, "{panels}{moves}{sheet}{form}")
  })
}

fn new_panel_form(closet_id: Str) -> Html {
  """
    <h2>Add a panel or a switch</h2>
    <form method="post" action="/closets/{closet_id}/panels">
      <label>Name <input name="name" maxlength="80" required></label>
      {size_fields(Grid { rows: 2, columns: 24 })}
      <button>Add panel</button>
    </form>
    """
}

data NewCloset is http.Form { name: NewName }

fn add(lead: Staff<Text>, request: Request, form: NewCloset) -> Response {
  database.write(request, lead, (state, tx) => {
    names = state.closets.all().values().map(it => copy it.name)
    if looks.is_taken(form.name, names) { fail error.conflict("A closet has that name.") }

    id = tx.new_id()
    state.closets.insert(id, Closet { name: form.name })
    http.redirect("/closets/{id}")
  })
}
