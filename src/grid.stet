// A panel's ports are numbered from 1, left to right and then top to bottom. Rows and columns count
// from 1 too.

pub const max_side = 100

pub type Side = Int where 1 <= it <= max_side
pub data Grid { rows: Side, columns: Side }
pub data Position { row: Int, column: Int }

pub fn Grid.port_count(self) -> Int { @rows * @columns }

pub fn Grid.has_port(self, number: Int) -> Bool { 1 <= number <= @port_count() }

pub fn Grid.has_position(self, position: Position) -> Bool {
  1 <= position.row <= @rows and 1 <= position.column <= @columns
}

pub fn Grid.position_of(self, number: Int) -> Position {
  require @has_port(number)
  claim never panics
  claim 1 <= result.row <= @rows and 1 <= result.column <= @columns

  Position { row: (number - 1) / @columns + 1, column: (number - 1) % @columns + 1 }
}

pub fn Grid.number_at(self, position: Position) -> Int {
  require @has_position(position)
  claim never panics
  claim 1 <= result <= @rows * @columns

  (position.row - 1) * @columns + position.column
}

pub proof fn number_converts_back(grid: Grid, number: Int) {
  require 1 <= number <= grid.rows * grid.columns
  claim grid.number_at(grid.position_of(number)) == number
}

pub proof fn position_converts_back(grid: Grid, position: Position) {
  require 1 <= position.row <= grid.rows and 1 <= position.column <= grid.columns
  claim grid.position_of(grid.number_at(position)) == position
}

test "counting along each row in turn gives every port's number" {
  grid = Grid { rows: each(1, 2, 3, max_side), columns: each(1, 2, 24, max_side) }
  var number = 0
  for row in 1..=grid.rows {
    for column in 1..=grid.columns {
      number += 1
      expect grid.number_at(Position { row, column }) == number
      expect grid.position_of(number) == Position { row, column }
    }
  }

  expect grid.has_port(number) and not grid.has_port(number + 1) and not grid.has_port(0)
}
