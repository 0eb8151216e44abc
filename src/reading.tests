// Helpers that read back what a page or a sheet shows.
import csv
import html
import server/scenarios { Reply, TestClient, start }
import ./browser { Element, Tab, open_tab, parse }
import ./by_hand { go_to }

// Returns the class and the title of each port on a panel's page, row by row.
pub fn ports_on(page: Reply) -> List<List<(Text, Text)>> {
  var rows = List<List<(Text, Text)>>()
  for token in html.tokens(page.body) {
    :start(tag) = token else continue
    if tag.get("scope") == "row" { rows.push([]) }
    if tag.get("title") is some(title) {
      rows[rows.size - 1].push((tag.get("class") else "", title))
    }
  }

  rows
}

// Returns the title of each port on a panel that isn't shaded as free.
pub fn ports_in_use(edit tab: Tab, panel: Str) -> List<Text> {
  go_to(edit tab, panel)
  ports = tab.page.one("table").all("a")
  ports.filter(it => it.attribute("class") != "free").map(it => it.attribute("title"))
}

// Returns each row of the page's table, with its cells joined by |.
pub fn table_on(tab: Tab) -> List<Text> {
  tab.page.all("tr").map(row => row.texts("th td").join("|"))
}

// Returns the ports under a request's heading "Left with no cable", which it has only if there are
// any.
pub fn left_with_no_cable(tab: Tab) -> List<Text> {
  ports = tab.page.texts("li")
  expect tab.page.texts("h2").has("Left with no cable") == not ports.is_empty()
  ports
}

// Returns the cells of a downloaded sheet, row by row, beginning with its headings.
pub fn sheet_in(download: Reply) -> List<List<Text>> {
  expect download.header("content-disposition").starts_with("attachment")
  rows = csv.rows(download.body.trim_prefix("\u{feff}"), ',')
  expect rows[0].join("|")
    == "Closet|Panel|Port|Row|Column|Far closet|Far panel|Far port|Far row|Far column|Request|Ticket"
  rows
}

// Returns the rows under the headings of a closet's sheet, each with its cells joined by |.
pub fn sheet_of(client: TestClient, closet: Str) -> List<Text> {
  sheet_in(client.get("{closet}/cabling.csv"))[1..].map(cells => cells.join("|"))
}

// Returns each cable on a closet's sheet, as in "PP-1 1 to SW1 5 by 2 T-9". It follows the links
// that lead there.
pub fn cables_in(client: TestClient, closet_name: Str) -> List<Text> {
  var tab = open_tab(client, "/")
  go_to(edit tab, "{closet_name} / Download its cabling (CSV)")
  sheet_in(tab.reply)[1..].map(row => {
    cells = row.map(it => copy it.trim_prefix("'"))
    "{cells[1]} {cells[2]} to {cells[6]} {cells[7]} by {cells[10]} {cells[11]}"
  })
}

// Returns the shade of each port on a panel, row by row.
pub fn shades_of(client: TestClient, panel: Str) -> List<List<Text>> {
  ports_on(client.get(panel)).map(row => row.map(it => copy it.0))
}

// Returns the number and the summary of each request in the queue or the history.
pub fn requests_at(client: TestClient, path: Str) -> List<Text> {
  rows = open_tab(client, path).page.all("tr").filter(it => it.all("th").is_empty())
  rows.map(row => row.texts("td")[..2].join(": "))
}

// Returns the page's forms that have a ticket or a reason filled in.
pub fn filled_in_forms(tab: Tab) -> List<Element> {
  tab.page.all("form").filter(form => value_in(form, "ticket") + value_in(form, "reason") != "")
}

pub fn value_in(form: Element, name: Str) -> Text {
  form.all("input").first_where(it => it.attribute("name") == name)?.attribute("value") else ""
}

pub fn is_conflict(reply: Reply, words: Str) -> Bool {
  reply.status() == 409 and reply.contains(words)
}

// Returns a refused form's warning, and then each fault that's listed under it.
pub fn refusal_in(reply: Reply) -> List<Text> {
  parts = parse(reply.body).all("p li")
  parts.filter(it => it.tag.name == "li" or it.has("role")).map(it => it.words())
}
