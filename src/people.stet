// Leads say who may use the desk. An account is never removed or renamed, so a name on a request
// always means the same person. Who may withdraw a request depends on that.
import error
import markup
import server/http { Request, Response, Staff }
import server/members { Member }
import server/verbs { Verbs }
import ./layout
import ./looks
import ./state { database, lead_role }

pub fn add_routes(edit router: http.Router<Text>) {
  router.read("GET /people", list)
  router.write("POST /people/:id/access", set_access)
  router.with(members.slow, group => group.write("POST /people", add))
}

fn list(lead: Staff<Text>) -> Response {
  rows = database.members().list().items.map(member => row(member, member.id == lead.id))
  layout.respond(
    "People",
    """
      <table class="listing"><tr><th>Name</th><th>Role</th><th>Access</th></tr>{rows}</table>
      <h2>Add a person</h2>
      <form method="post" action="/people">
        <label>Name <input name="name" autocomplete="off" required></label>
        <label>First password <input name="password" type="password" minlength="8" autocomplete="new-password" required></label>
        <label>Lead <input name="is_lead" type="checkbox" value="true"></label>
        <button>Add person</button>
      </form>
      """,
  )
}

fn row(member: Member, is_self: Bool) -> Html {
  role = if member.role >= lead_role { "Lead" } else { "Technician" }
  (access, label) = if member.disabled { ("open", "Let back in") } else { ("shut", "Shut out") }
  """
    <tr>
      <td>{member.name}</td>
      <td>{role}</td>
      <td>
        <form method="post" action="/people/{member.id}/access">
          <input type="hidden" name="access" value="{access}">
          <button disabled={is_self}>{label}</button>
        </form>
      </td>
    </tr>
    """
}

data NewPerson is http.Form { name: Text, password: Text, is_lead: Bool }

fn add(lead: Staff<Text>, request: Request, form: NewPerson) -> Response {
  password = members.hash_password(form.password, database)
  database.write(request, lead, (_, tx) => {
    names = tx.members.list().items.map(it => copy it.name)
    if looks.is_taken(form.name, names) { fail error.conflict("Someone has that name.") }

    member = members.add_account(edit tx, form.name, password, database)
    if form.is_lead {
      members.set_role(edit tx, member.id, lead_role, members.as_staff(lead), database)
    }

    http.redirect("/people")
  })
}

type Access = open | shut
data NewAccess is http.Form { access: Access }

// A lead may shut out another lead, who may have left, but not themselves. So one always remains.
fn set_access(lead: Staff<Text>, request: Request, id: Str, form: NewAccess) -> Response {
  database.write(request, lead, (_, tx) => {
    if id == tx.user_id {
      fail error.conflict("Only another lead can change your access.")
    }

    match form.access {
      :open => members.enable(edit tx, id, members.allowed_by_app(), database)
      :shut => members.disable(edit tx, id, members.allowed_by_app(), database)
    }

    http.redirect("/people")
  })
}
