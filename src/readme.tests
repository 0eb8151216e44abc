// Follows the examples in README.md. The scripts in test/ follow its steps to back up and restore.
import server/scenarios
import ./by_hand { go_to, sign_in }
import ./reading { ports_in_use, sheet_in }
import ./scenes { with_server }

const readme: Str = embed "../README.md"

// Returns the indented lines under a heading.
fn shown_under(heading: Str) -> List<Text> {
  section = (readme.cut_text("# {heading}\n").1 else panic("README.md has it")).cut_text("\n#").0
  section.lines().filter(it => it.starts_with("    ")).map(it => copy it.trim())
}

test "the example gives the sheet that's shown, and the sample list can then be filed"
    with scenarios {
  with_server(() => {
    var lee = sign_in("lee", "lee password")
    lee.press("Add closet", [("Name", "IDF-2")])
    for panel in ["PP-1", "SW1"] {
      lee.press("Add panel", [("Name", panel)])
      lee.follow("IDF-2")
    }

    lee.follow("PP-1")
    lee.follow("1")
    lee.press("Request join", [
      ("Panel", "IDF-2 / SW1"),
      ("Port", "5"),
      ("Ticket", "4711"),
      ("Reason", "new desk"),
    ])
    lee.press("Approve")
    expect lee.heading() == "Request 1" and lee.says("Approved and applied")
    go_to(edit lee, "IDF-2 / Download its cabling (CSV)")
    expect sheet_in(lee.reply).map(row => row.join(",")) == shown_under("An example")

    lee.visit("/")
    go_to(edit lee, "IDF-2 / File several moves")
    moves = shown_under("Filing several moves").join("\r\n")
    lee.press("Request moves", [("Moves", moves), ("Ticket", "4712"), ("Reason", "a new row")])
    lee.press("Approve")
    expect ports_in_use(edit lee, "IDF-2 / PP-1").size == 25
  })
}
