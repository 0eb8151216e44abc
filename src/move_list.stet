// Reads a typed list of moves, and says which of its lines are faulty.
import csv
import unicode
import ./desk
import ./filing_form
import ./looks
import ./patch { Action, Move, Port, max_moves }
import ./state { State }

// A conflict is a line that's well formed, but can't be filed as the cabling and claims now stand.
pub data Fault { line: Int, why: Text, is_conflict: Bool = false }

// `moves` come from the lines that could be read, and `line_of` has each one's line number.
pub data MoveList { moves: List<Move> = [], line_of: List<Int> = [], unreadable: List<Fault> = [] }

type Unreadable { why: Text }

pub fn read(state: State, closet_id: Str, typed: Str) -> MoveList {
  names = Names.of(state)
  var list = MoveList {}
  for index, line in typed.lines() {
    if not looks.shows_something(line) { continue }

    room = max_moves - list.moves.size
    moves = read_line(names, closet_id, line, room) catch unreadable {
      list.unreadable.push(Fault { line: index + 1, why: unreadable.why })
      continue
    }

    list.line_of.grow_by(moves.size, index + 1)
    list.moves.append(moves)
  }

  list
}

fn read_line(names: Names, closet_id: Str, line: Str, room: Int) -> List<Move> {
  fields = fields_of(line)
  action = Action.from_name(looks.key(fields[0]))
    else fail Unreadable { why: "The action has to be join or pull." }

  far_closet: Text = if fields.size == 6 and looks.shows_something(fields[5]) {
    only(names.closets.get(looks.key(fields[5])), "closet", fields[5])
  } else {
    closet_id
  }

  (panel, ports) = (names.panel(closet_id, fields[1]), read_ports(fields[2]))
  (far_panel, far_ports) = (names.panel(far_closet, fields[3]), read_ports(fields[4]))

  // This is one less than the count, which might not fit in an Int.
  span = ports.high - ports.low
  if span != far_ports.high - far_ports.low {
    fail Unreadable { why: "Both sides need equally many ports." }
  }

  if span >= room {
    fail Unreadable { why: "A request holds at most {max_moves} moves." }
  }

  List.filled_by(span + 1, step => Move {
    action,
    from: Port { panel, number: ports.low + step },
    to: Port { panel: far_panel, number: far_ports.low + step },
  })
}

// People put a space before a quoted field, and a name such as 19" rack has a quote of its own.
const as_people_type = csv.Leniency { quotes: :allow_bare, trim_around_quotes: true }

fn fields_of(line: Str) -> List<Text> {
  separator: csv.Separator = if line.has('\t') { '\t' } else { ',' }
  strict = csv.repair(line, separator, as_people_type)
  var reader = csv.reader(strict, separator)
  reader.max_cells = 6
  is_whole = reader.next() catch problem {
    if problem.kind is not :too_many_cells {
      fail Unreadable { why: "Its quotes or line ending can't be read." }
    }

    false
  }

  if not is_whole or reader.row.size < 5 { fail Unreadable { why: "It needs five or six fields." } }
  reader.row
}

data Range { low: Int, high: Int }

fn read_ports(field: Str) -> Range {
  (first, last) = field.cut('-')
  range = Range { low: read_port(first), high: read_port(last else first) }
  if range.low > range.high {
    fail Unreadable { why: "A range has to go from low to high." }
  }

  range
}

fn read_port(digits: Str) -> Int {
  unicode.trim(digits).parse_digits(10) else fail Unreadable {
    why: "Ports are given by a number, such as 7, or a range, such as 1-24.",
  }
}

// The ids that go by each name. Old data may have two names that look alike.
type Names { closets: Map<Text, List<Text>> = Map(), panels: Map<(Text, Text), List<Text>> = Map() }

fn Names.of(state: State) -> Names {
  var names = Names {}
  for (id, closet) in state.closets.all().to_list() {
    names.closets.get_or_insert(looks.key(closet.name), []).push(id)
  }

  for (id, panel) in state.panels.all().to_list() {
    names.panels.get_or_insert((panel.closet, looks.key(panel.name)), []).push(id)
  }

  names
}

fn Names.panel(self, closet_id: Str, name: Str) -> Text {
  only(@panels.get((copy closet_id, looks.key(name))), "panel in that closet", name)
}

fn only(found: List<Text>?, kind: Str, name: Str) -> Text {
  ids = found else fail Unreadable { why: "No {kind} is named “{name.trim()}”." }
  [id] = ids else fail Unreadable { why: "More than one {kind} is named “{name.trim()}”." }
  id
}

// Returns one fault for each faulty line, in order. If a range has several, a conflict is reported
// only if all of them are conflicts.
pub fn MoveList.faults(self, state: State) -> List<Fault> {
  var faults = copy @unreadable
  for at, move in @moves {
    refusal = desk.why_not(state, @moves, at) else continue
    faults.push(Fault {
      line: @line_of[at],
      why: filing_form.explain_in_list(state, move, refusal),
      is_conflict: refusal.is_conflict(),
    })
  }

  faults.sort_by(it => (it.line, it.is_conflict))
  faults.dedup_by(it => it.line)
  faults
}
