// Helpers for scenes, which run the real server on a simulated network, disk and clock. These post
// to its addresses directly. To use a page's own links and buttons, see by_hand.tests.
import server/scenarios { Reply, TestClient, anonymous, as_user }
import ./main

pub fn with_server(scene: fn()) {
  scenarios.run(main.main, settings: ["LEAD_NAME=lee", "LEAD_PASSWORD=lee password"], scene)
}

pub fn log_in(name: Str) -> TestClient {
  as_user(name)
    .with_login(anonymous().post("/login", "name={name}&password={name}+password", :form))
}

// Returns the address of what a form created.
pub fn created(reply: Reply) -> Text {
  expect reply.status() == 303
  reply.header("location")
}

// Has a lead add someone, and signs them in.
pub fn add_person(lead: TestClient, name: Str, is_lead: Bool = false) -> TestClient {
  _ = created(lead.post("/people", "name={name}&password={name}+password&is_lead={is_lead}", :form))
  log_in(name)
}

// Returns the address that sets a person's access.
pub fn access_address(lead: TestClient, name: Str) -> Text {
  row = lead.get("/people").body.cut_text("<td>{name}</td>").1 else panic("they aren't listed")
  (row.cut_text(`action="`).1 else panic("there's no form")).cut('"').0
}

// Calls the address of one of the buttons on a request's page, with no fields.
pub fn post_button(client: TestClient, verb: Str, number: Int) -> Reply {
  client.post("/requests/{number}/{verb}", "", :form)
}

// Returns the closet's address.
pub fn add_closet(lead: TestClient, name: Str) -> Text {
  created(lead.post("/closets", "name={name.percent_encode()}", :form))
}

// Returns the panel's address.
pub fn add_panel(
  lead: TestClient,
  closet: Str,
  name: Str,
  rows: Int = 2,
  columns: Int = 24,
) -> Text {
  form = "name={name.percent_encode()}&rows={rows}&columns={columns}"
  created(lead.post("{closet}/panels", form, :form))
}

// The address of a panel, and the number of one of its ports.
type PortOn = (Text, Int)

pub const new_desk = "ticket=INC0012345&reason=new+desk"
pub const new_hire = "ticket=T-7&reason=%3Cnew%3E+hire"

// Posts the form on a port's page.
pub fn post_move(
  by: TestClient,
  action: Str,
  from: PortOn,
  to: PortOn,
  why: Str = new_hire,
) -> Reply {
  far_end = "to_panel={to.0.trim_prefix("/panels/")}&to_port={to.1}"
  by.post("{from.0}/ports/{from.1}", "action={action}&{far_end}&{why}", :form)
}
