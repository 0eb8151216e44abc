// The page on which a technician files several moves as one request.
import error
import markup
import server/http { Request, Response, SignedIn }
import server/verbs { Verbs }
import ./accounts
import ./desk
import ./filing_form { Texts }
import ./layout
import ./move_list { MoveList }
import ./patch { Moves, max_moves }
import ./state { State, database }

// The most moves with the longest names take about 1.5 MB, once a browser has encoded them. A form
// of that size could also have a million faulty lines, and listing them takes extra memory.
const limits = http.Options { max_body: 2 << 20, memory: 512 << 20 }

pub fn add_routes(edit router: http.Router<Text>) {
  router.read("GET /closets/:id/moves", show)
  router.with(limits, group => group.write("POST /closets/:id/moves", file))
}

// These are plain texts, so that a bad ticket or reason doesn't lose the list that was typed.
data ListFiling is http.Form { moves: Text, ticket: Text, reason: Text }

fn show(_: SignedIn<Text>, request: Request, id: Str) -> Response {
  empty = ListFiling { moves: "", ticket: "", reason: "" }
  database.read(request, state => form_page(state, id, empty, 200, ""))
}

fn file(caller: SignedIn<Text>, request: Request, id: Str, form: ListFiling) -> Response {
  // Names never change, so a long list is read before the write, where it holds up nobody else.
  list = database.read(request, state => {
    if not state.closets.has(id) { fail error.not_found() }
    move_list.read(state, id, form.moves)
  })

  texts = filing_form.check_texts(form.ticket, form.reason)
  if list.unreadable.is_empty()
      and Moves.of(list.moves) is some(moves)
      and texts.reason is some(reason)
      and texts.ticket is some(ticket) {
    return database.write(request, caller, (state, tx) => {
      number = desk.file(edit state, moves, reason, ticket, accounts.stamp(tx)) catch _ {
        return refusal(state, id, form, list, texts)
      }

      http.redirect("/requests/{number}")
    })
  }

  database.read(request, state => refusal(state, id, form, list, texts))
}

fn refusal(
  state: State,
  closet_id: Str,
  form: ListFiling,
  list: MoveList,
  texts: Texts,
) -> Response {
  faults = list.faults(state)
  var items = List<Html>()
  if list.moves.is_empty() and faults.is_empty() { items.push("<li>List at least one move.</li>") }
  for fault in texts.faults() { items.push("<li>{fault}</li>") }

  status: u16 = if items.is_empty() and faults.all(it => it.is_conflict) { 409 } else { 400 }
  for fault in faults { items.push("<li>Line {fault.line}: {fault.why}</li>") }
  form_page(state, closet_id, form, status, "{layout.warning("Not filed.")}<ul>{items}</ul>")
}

// A browser drops a line break right after <textarea>, so one is added to keep the typed lines'
// numbers.
fn form_page(state: State, id: Str, form: ListFiling, status: u16, notice: Html) -> Response {
  closet = error.found(state.closets.get(id))
  content: Html = """
    {notice}
    <p>In <a href="/closets/{id}">{closet.name}</a></p>
    {instructions}
    <form method="post" action="/closets/{id}/moves">
      <label class="wide">Moves <textarea name="moves" rows="12" wrap="off" spellcheck="false" required>
    {form.moves}</textarea></label>
      {filing_form.text_fields(form.ticket, form.reason)}
      <button>Request moves</button>
    </form>
    """
  layout.respond("File several moves", content, status)
}

const instructions: Html = """
  <p>Write each move on a line of its own: the action, panel, port, far panel and far port, with
  commas between them, or tabs as pasted from a spreadsheet. If the far panel is in another closet,
  add that closet's name. A range stands for one move for each port.</p>
  <pre>join, PP-1, 1, SW1, 2
  pull, PP-1, 7, SW1, 7
  join, PP-1, 25-48, SW2, 1-24
  join, SW1, 48, "Core, A", 1, MDF</pre>
  <p>They're filed as one request, of up to {max_moves} moves. When it's approved, every cable in
  its ports is pulled, and then all of its joins are made.</p>
  """
