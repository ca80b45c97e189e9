// Places and directions on a room's grid. x grows to the east, and y to the south.

pub data Cell { x: Int, y: Int }

pub table Heading | degrees: Int {
  north           | 270
  east            | 0
  south           | 90
  west            | 180
}

pub table Heading.turned_right(self) -> Heading {
  :north => :east
  :east  => :south
  :south => :west
  :west  => :north
}

// The grid's y axis points down, so a quarter turn more is a turn to the right.
claim every heading: Heading {
  heading.turned_right().degrees == (heading.degrees + 90) % 360
}

pub fn Cell.moved(self, heading: Heading, steps: Int) -> Cell {
  match heading {
    :north => Cell { x: @x, y: @y - steps }
    :east => Cell { x: @x + steps, y: @y }
    :south => Cell { x: @x, y: @y + steps }
    :west => Cell { x: @x - steps, y: @y }
  }
}

// Where a vacuum stands, and which way it faces.
pub data Pose { cell: Cell, heading: Heading }

pub fn Pose.ahead(self, steps: Int) -> Cell { @cell.moved(@heading, steps) }
