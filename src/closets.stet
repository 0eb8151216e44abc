// The building's wiring closets.
import error
import markup
import server/http { Request, Response, SignedIn, Staff }
import server/verbs { Verbs }
import ./layout
import ./state { Closet, Name, database, lead_role }

pub fn add_routes(edit router: http.Router<Text>) {
  router.read("GET /", list)
  router.write("POST /closets", add)
}

const new_closet_form: Html = """
  <h2>Add a closet</h2>
  <form method="post" action="/closets">
    <label>Name <input name="name" maxlength="80" required></label>
    <button>Add closet</button>
  </form>
  """

fn list(caller: SignedIn<Text>, request: Request) -> Response {
  database.read(request, state => {
    var items = List<Html>()
    for row in state.closets.all_by(it => it.name) { items.push("<li>{row.value().name}</li>") }

    closets: Html = if items.is_empty() { "<p>No closets yet.</p>" } else { "<ul>{items}</ul>" }
    form: Html = if caller.role >= lead_role { new_closet_form } else { "" }
    layout.respond("Closets", "{closets}{form}")
  })
}

data NewCloset is http.Form { name: Name }

fn add(lead: Staff<Text>, request: Request, form: NewCloset) -> Response {
  database.write(request, lead, (state, tx) => {
    (id, closet) = (tx.new_id(), Closet { name: form.name })
    if state.closets.has_conflict(id, closet) { fail error.conflict("A closet has that name.") }
    state.closets.insert(id, closet)
    http.redirect("/")
  })
}
