import ./geometry { Cell, Heading, Pose }
import ./plan { Plan }

pub fn plan_of(drawing: Str) -> Plan { Plan.read(drawing) else panic("that isn't a plan") }

pub fn pose(x: Int, y: Int, heading: Heading) -> Pose { Pose { cell: Cell { x, y }, heading } }
