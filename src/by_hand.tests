// Helpers that use the desk as a person does, by the links and forms on its pages.
import server/scenarios { anonymous }
import ./browser { Tab, open_tab }

pub fn sign_in(name: Str, password: Str) -> Tab {
  var tab = open_tab(anonymous(), "/")
  tab.press("Sign in", [("Name", name), ("Password", password)])
  tab
}

pub fn add_technician(edit lead: Tab, name: Str) -> Tab {
  lead.visit("/people")
  lead.press("Add person", [("Name", name), ("First password", "a first password")])
  sign_in(name, "a first password")
}

// Returns a lead's tab. Each of the closets North and South has the panels Desks, with 2 rows of 3
// ports, and Switch, with 2 rows of 4. Unlike the Office, it's small enough to visit every page of,
// and its closets share their panels' names, so a page that mixes them up is noticed.
pub fn lead_in_building() -> Tab {
  var tab = sign_in("lee", "lee password")
  for closet in ["North", "South"] {
    tab.follow("Closets")
    tab.press("Add closet", [("Name", closet)])
    for (panel, columns) in [("Desks", "3"), ("Switch", "4")] {
      tab.press("Add panel", [("Name", panel), ("Rows", "2"), ("Columns", columns)])
      expect tab.heading() == panel
      tab.follow(closet)
    }
  }

  tab
}

// Goes to a closet, a panel or a port, such as "North / Desks / 5".
pub fn go_to(edit tab: Tab, place: Str) {
  tab.follow("Closets")
  for link in place.split_text(" / ") { tab.follow(link) }
}

pub fn request_join(edit tab: Tab, from: Str, to_panel: Str, to_port: Str) {
  go_to(edit tab, from)
  typed = [("Panel", to_panel), ("Port", to_port), ("Ticket", "T-7"), ("Reason", "a <new> hire")]
  tab.press("Request join", typed)
}

pub fn patch_in(edit tab: Tab, from: Str, to_panel: Str, to_port: Str) {
  request_join(edit tab, from, to_panel, to_port)
  tab.press("Approve")
  expect tab.says("Approved and applied")
}
