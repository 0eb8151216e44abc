import ./fixtures { ask, building, desk_port, join, patch_in, pull, switch_port }
import ./grid { Grid }
import ./state { Closet, Panel }

fn add_panel(edit state: State, id: Str, closet: Str, name: Str) {
  state.panels.insert(id, Panel { closet, name, grid: Grid { rows: 100, columns: 100 } })
}

// North also has the large panels A and B, and the closet South has one with an awkward name.
fn campus() -> State {
  var state = building()
  state.closets.insert("south", Closet { name: "South Wing" })
  for name in ["A", "B"] { add_panel(edit state, name, "north", name) }
  add_panel(edit state, "core", "south", `Core, 19" Rack`)
  state
}

fn moves_in(typed: Str) -> List<Move> {
  list = read(campus(), "north", typed)
  expect list.unreadable.is_empty()
  list.moves
}

fn faults_in(typed: Str, state: State = campus()) -> List<Text> {
  read(state, "north", typed).faults(state).map(it => "{it.line}: {it.why}")
}

test "a move can be written in many ways" {
  line = each(
    "join, desks, 1, switch, 2",
    "join,desks,1,switch,2,",
    "  JOIN ,  Desks , 01 , SWITCH , 2 ,  ",
    "join\tdesks\t1\tswitch\t2\t",
    "join\t\"desks\"\t \"1\" \tswitch\t2\t\"\"",
    `"join", " desks ", "1-1", "switch" , 2 - 2, north`,
    "\u{feff}\n \t\r\n\u{a0}\njoin, de\u{200b}sks,\u{a0}1, switch, 2\r\n\r\n",
  )
  expect moves_in(line) == [join(1, 2)]
}

test "a range stands for one move for each port, paired in order" {
  expect moves_in("pull, desks, 3, switch, 1\njoin, desks, 1-2, switch, 2-3")
    == [pull(3, 1), join(1, 2), join(2, 3)]
}

test "a sixth field names the far panel's closet, and a name may have a comma or a quote" {
  line = each(
    `join, desks, 1, "core,  19"" rack", 7, south   WING`,
    "join\tdesks\t1\tCore, 19\" Rack\t7\tSouth Wing",
  )
  expect moves_in(line) == [Move { ..join(1, 7), to: Port { panel: "core", number: 7 } }]
}

test "a line that can't be read says why, under its own number" {
  (line, why) = each(
    ("move, A, 1, B, 1", "join or pull"),
    ("join, A, 1, B", "five or six"),
    ("join, A, 1, B, 1, North, 1", "five or six"),
    ("join, A, 1, B,\t1", "five or six"),
    ("join\t\t\"A\"\t1\tB\t1\tNorth", "five or six"),
    (`""`, "five or six"),
    (`join, "A, 1, B, 1`, "quotes"),
    ("join, A, 1, B, 1\rjoin, A, 2, B, 2", "line ending"),
    ("join, C, 1, B, 1", "No panel in that closet is named “C”."),
    ("join, A, 1, B, 1, South Wing", "No panel in that closet is named “B”."),
    (`join, "Core, 19"" Rack", 1, "Core, 19"" Rack", 2, South Wing`, "No panel"),
    ("join, A, 1, B, 1, East", "No closet is named “East”."),
    ("join, A, , B, 1", "by a number"),
    ("join, A, -1, B, 1", "by a number"),
    ("join, A, 1-, B, 1", "by a number"),
    ("join, A, 1-2-3, B, 1-3", "by a number"),
    ("join, A, 1, B, 99999999999999999999", "by a number"),
    ("join, A, 2-1, B, 2-1", "low to high"),
    ("join, A, 1-2, B, 1", "equally many"),
    ("join, A, 0-9223372036854775807, B, 0-9223372036854775807", "at most 500"),
    ("join, A, 9223372036854775807, B, 1", "A has no port 9223372036854775807."),
    ("join, A, 1, B, 0", "B has no port 0."),
    ("join, A, 1, A, 1", "two different ports"),
  )
  [fault] = faults_in("\n{line}\njoin, A, 9, B, 9") else panic("one line is faulty")
  expect fault.starts_with("2: ") and fault.contains(why)
}

test "a name that old data gives to two panels is refused" {
  var state = campus()
  add_panel(edit state, "one", "north", "Rack A")
  add_panel(edit state, "two", "north", "Rack  A")
  expect faults_in("join, Rack A, 1, B, 1", state)
    == ["1: More than one panel in that closet is named “Rack A”."]
}

test "just the lines that would go past 500 moves are faulty" {
  expect faults_in("join, A, 1-499, B, 1-499\njoin, A, 500, B, 500").is_empty()
  typed = "join, A, 1-499, B, 1-499\njoin, A, 500-501, B, 500-501\njoin, A, 502, B, 502\njoin, A, 503, B, 503"
  expect faults_in(typed)
    == ["2: A request holds at most 500 moves.", "4: A request holds at most 500 moves."]
}

test "a port that's named twice is the later line's fault, even if the earlier is faulty too" {
  expect faults_in("pull, A, 1, B, 1\njoin, B, 2, A, 1") == [
    "1: No cable joins North / A / port 1 and North / B / port 1.",
    "2: North / A / port 1 is named twice.",
  ]
}

test "a range is a conflict only if nothing else is wrong with it" {
  var state = campus()
  patch_in(edit state, desk_port(1), switch_port(1))
  _ = ask(edit state, :join, desk_port(2), switch_port(2))
  (ports, why, is_conflict) = each(
    ("1-3", "North / desks / port 1 and North / switch / port 1 are already joined.", true),
    ("2-3", "North / desks / port 2 is claimed by request 2.", true),
    ("1-4", "desks has no port 4.", false),
  )
  expect read(state, "north", "join, desks, {ports}, switch, {ports}").faults(state)
    == [Fault { line: 1, why, is_conflict }]
}

type Piece = Int where 0 <= it <= 15

const pieces: List<Text> = [
  "join, A, 1-300, B, 1-300",
  "join, desks, 1, switch, 2",
  "pull,A,",
  ",B,",
  "1",
  "2",
  "-",
  ",",
  "\t",
  "\"",
  " ",
  "\n",
  "\r",
  "\r\n",
  "é",
  "9223372036854775807",
]

test "whatever is typed, each line that isn't blank gives moves or a fault" (
  chosen: List<Piece>,
  ending: Text,
) {
  (state, typed) = (campus(), chosen.map(it => copy pieces[it]).join("") + ending)
  list = read(state, "north", typed)
  faulty = list.faults(state).map(it => it.line)
  expect list.moves.size <= max_moves
  for index, line in typed.lines() {
    expect looks.shows_something(line) == (list.line_of.has(index + 1) or faulty.has(index + 1))
  }
}
