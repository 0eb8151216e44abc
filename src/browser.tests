// A small browser for scenes. It sends only what a page's own links and forms say to, and finds
// them by their words, so a page that's wrong fails the test that uses it.
import html
import server/scenarios { BrowserClient, Reply, TestClient }

// `own_text` leaves out the text of the elements inside it.
pub data Element { tag: html.Tag, text: Text = "", own_text: Text = "", inside: List<Element> = [] }

// Every element has to be closed, as those on the desk's pages are.
pub fn parse(source: Str) -> Element {
  var open: List<Element> = [Element { tag: html.Tag { name: "" } }]
  for token in html.tokens(source) {
    match token {
      :start(tag) => {
        open.push(Element { tag })
        if html.is_void(tag.name) { close_last(edit open, tag.name) }
      }
      :end(name) => close_last(edit open, name)
      :text(text) => {
        open[open.size - 1].own_text.add(text)
        open[open.size - 1].text.add(text)
      }
      :comment(_) => {}
    }
  }

  expect open.size == 1
  open.remove(0)
}

fn close_last(edit open: List<Element>, name: Str) {
  closed = open.remove(open.size - 1)
  expect closed.tag.name == name
  edit parent = open[open.size - 1]
  parent.text.add(closed.text)
  parent.inside.push(closed)
}

// Returns the elements inside this one that have one of these names, as in "th td", in order.
pub fn Element.all(self, names: Str) -> List<Element> {
  var found = List<Element>()
  for child in @inside {
    if names.words().has(child.tag.name) { found.push(child) }
    found.append(child.all(names))
  }

  found
}

pub fn Element.one(self, name: Str) -> Element { only(@all(name), name) }

pub fn Element.words(self) -> Text { @text.words().list().join(" ") }

pub fn Element.texts(self, names: Str) -> List<Text> { @all(names).map(it => it.words()) }

pub fn Element.attribute(self, name: Str) -> Text { @tag.get(name) else "" }

pub fn Element.has(self, attribute: Str) -> Bool { @tag.get(attribute) is not none }

// What a text box holds. A browser drops a line break at its very start.
pub fn Element.typed(self) -> Text { @text.trim_prefix("\n") }

fn only(found: [Element], what: Str) -> Element {
  [element] = found else panic("the page has {found.size} of '{what}'")
  element
}

// `page` is the last reply's document, which is empty after a download.
pub data Tab { client: BrowserClient, reply: Reply, page: Element }

pub fn open_tab(person: TestClient, path: Str) -> Tab {
  var client = person.with_cookies()
  reply = client.get(path)
  Tab { client, page: parse(reply.body), reply }
}

fn Tab.show(edit self, take reply: Reply) {
  is_download = reply.header_text.contains("content-disposition")
  @page = parse(if is_download { "" } else { reply.body })
  @reply = reply
}

pub fn Tab.visit(edit self, path: Str) { @show(@client.get(path)) }

pub fn Tab.post(edit self, path: Str, fields: Str) { @show(@client.post(path, fields)) }

pub fn Tab.heading(self) -> Text { @page.one("h1").words() }

pub fn Tab.says(self, words: Str) -> Bool { @page.one("main").words().contains(words) }

pub fn Tab.follow(edit self, link: Str) {
  @visit(only(@page.all("a").filter(it => it.words() == link), link).attribute("href"))
}

// Fills in a form's fields by their labels, and presses its button. A choice is written as
// "group / option", and any text ticks a box. `row` picks a table's row by its first cell.
pub fn Tab.press(edit self, label: Str, typed: [(Str, Str)] = [], row: Str? = none) {
  area = match row {
    some(first) => only(@page.all("tr").filter(it => it.texts("td").first() == first), first)
    none => copy @page
  }

  form = only(area.all("form").filter(it => it.texts("button").has(label)), label)
  button = only(form.all("button").filter(it => it.words() == label), label)
  expect form.attribute("method") == "post" and not button.has("disabled")

  var fields = List<Text>()
  for input in form.all("input") {
    if input.attribute("type") == "hidden" { fields.push(field(input, input.attribute("value"))) }
  }

  labels = form.all("label")
  expect typed.all(((name, _)) => labels.any(it => it.own_text.trim() == name))
  for labeled in labels {
    control = labeled.one("input select textarea")
    entry = typed.first_where(((name, _)) => name == labeled.own_text.trim())?.1
    if value_of(control, entry) is some(value) {
      expect allows(control, value)
      fields.push(field(control, value))
    }
  }

  @post(button.tag.get("formaction") else form.attribute("action"), fields.join("&"))
}

fn field(control: Element, value: Str) -> Text {
  "{control.attribute("name")}={value.percent_encode()}"
}

// Returns what a control sends, given what was entered in it, if anything.
fn value_of(control: Element, entry: Str?) -> Text? {
  if control.tag.name == "select" { return chosen(control, entry).attribute("value") }
  if control.attribute("type") == "checkbox" {
    if entry is none and not control.has("checked") { return none }
    return control.attribute("value")
  }

  if entry is some(text) { return text }
  if control.tag.name == "textarea" { control.typed() } else { control.attribute("value") }
}

fn chosen(select: Element, entry: Str?) -> Element {
  options = select.all("option")
  wanted = entry else return options.last_where(it => it.has("selected")) else options[0]
  found = select.all("optgroup").flat_map(group => {
    group.all("option").filter(it => "{group.attribute("label")} / {it.words()}" == wanted)
  })

  only(found, wanted)
}

// Whether a browser would let this value be sent.
fn allows(control: Element, value: Str) -> Bool {
  if value.is_empty() { return not control.has("required") }
  if control.attribute("type") == "number" {
    return value.to_int() is some(number) and is_between(control, "min", number, "max")
  }

  is_between(control, "minlength", value.char_count(), "maxlength")
}

fn is_between(control: Element, low: Str, number: Int, high: Str) -> Bool {
  (control.attribute(low).to_int() else number) <= number
    and number <= (control.attribute(high).to_int() else number)
}
