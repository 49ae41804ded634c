// Short ways for tests to write a position.
import ./canvas { Mm, Position }

// A horizontal line, and a vertical one. Give the second reading where both ends are read.
pub fn level(y: Mm, y2: Mm? = none) -> Position { Position { y, y2 } }
pub fn upright(x: Mm, x2: Mm? = none) -> Position { Position { x, x2 } }

pub fn point(x: Mm, y: Mm) -> Position { Position { x, y } }

// A joining line, or its image.
pub fn ends(x: Mm, y: Mm, x2: Mm, y2: Mm) -> Position { Position { x, y, x2, y2 } }

// A joining line from each of its ends, or any other position as it is.
pub fn either_way(position: Position) -> List<Position> {
  if position.x2 is none or position.y2 is none { return [position] }
  [position, Position { x: position.x2, y: position.y2, x2: position.x, y2: position.y }]
}
