// Draws a grid town as text, with a character for each cell and two by two for each junction.
import ./grid { Direction, Grid, Street }

// Where a lane's cell 0 is, from the top left of its junction. Cars drive on the right.
table lane_start(direction: Direction) -> (Int, Int) {
  :east  => (2, 1)
  :south => (0, 2)
  :west  => (-1, 0)
  :north => (1, -1)
}

table arrow(direction: Direction) -> u8 {
  :east  => '>'
  :south => 'v'
  :west  => '<'
  :north => '^'
}

pub fn draw(city: Grid) -> Text {
  (width, height) = (corner(city.across, city.across.size), corner(city.down, city.down.size))
  var rows = List.filled(height, List.filled(width, u8(' ')))
  gridlocked = Set.of(city.town.gridlocks().flatten())
  for street in city.streets {
    for cell in 0..city.town.length(street.lane) { paint(edit rows, city, street, cell, '.') }
    city.town.each_car_in(street.lane, (cell, speed) => {
      symbol: u8 = if speed > 0 { arrow(street.direction) } else { 'o' }
      paint(edit rows, city, street, cell, if gridlocked.has(street.lane) { '#' } else { symbol })
    })
  }

  // The first two rows have only the junctions at the edge of the map.
  rows[2..].map(row => row.trim_end().utf8_lossy()).join("\n")
}

fn paint(edit rows: [List<u8>], city: Grid, street: Street, cell: Int, symbol: u8) {
  (start_x, start_y) = lane_start(street.direction)
  x = corner(city.across, street.x) + start_x + cell * street.direction.dx
  y = corner(city.down, street.y) + start_y + cell * street.direction.dy
  rows[y][x] = symbol
}

// How far from the edge of the picture a column or a row of junctions starts.
fn corner(blocks: [Int], index: Int) -> Int { blocks[..index].sum() + 2 * index }
