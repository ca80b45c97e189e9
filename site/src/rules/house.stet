// The rooms of the house, from the easiest to the hardest. The generator made them, and they're
// written out here so that a change to it can't disturb anyone's saved marks.
import ./generator { Draft }
import ./geometry { Cell, Heading, Pose }
import ./logbook { Outing }
import ./plan { Plan }

// The greeting is what the cat says when you come in.
pub data HouseRoom { key slug: Text, title: Text, greeting: Text, draft: Draft }

fn draft(drawing: Str, outings: List<Outing>, given: List<Cell> = []) -> Draft {
  Draft(Plan.read(drawing) else panic("a house room is misdrawn"), outings, given)
}

// The tail has a symbol for each run, which is ~ if its entry is hidden.
fn outing(x: Int, y: Int, heading: Heading, tail: Str) -> Outing {
  Outing {
    dock: Pose { cell: Cell { x, y }, heading },
    tail: tail.bytes.map(symbol => symbol == '~'),
  }
}

pub const rooms: List<HouseRoom> = [
  HouseRoom {
    slug: "hallway",
    title: "The Hallway",
    greeting: "Where's the furniture? Each number is how far I rolled before a bump and a right turn. Start with that 2: mark two cells of floor ahead of the ghost, and then furniture.",
    draft: draft(
      """
        .....
        .....
        #....
        #...#
        """,
      [outing(3, 3, :west, "ooooo")],
    ),
  },
  HouseRoom {
    slug: "boot-room",
    title: "The Boot Room",
    greeting: "Oh, is my tail in the way? That run had a length too. Choose log A, and try each length under the logs in pencil. See which lets the rest of the log come true.",
    draft: draft(
      """
        ....#
        .....
        #....
        #..#.
        #....
        """,
      [outing(0, 1, :north, "~ooo"), outing(1, 2, :east, "oooo")],
    ),
  },
  HouseRoom {
    slug: "nook",
    title: "The Reading Nook",
    greeting: "Pieces never touch, not even at a corner. Close one in with floor, and its dust sheet comes off.",
    draft: draft(
      """
        ..###.
        ......
        .##...
        .##..#
        ......
        """,
      [outing(4, 1, :south, "o~ooo"), outing(2, 1, :east, "o~oo")],
    ),
  },
  HouseRoom {
    slug: "study",
    title: "The Study",
    greeting: "One cell of furniture is pinned down for you. When the logs run dry, ask which piece could fit.",
    draft: draft(
      """
        ......
        #.##..
        #....#
        #.....
        ...##.
        ...##.
        """,
      [outing(3, 3, :north, "~ooo~o"), outing(1, 2, :south, "oo~oo")],
      given: [Cell { x: 2, y: 1 }],
    ),
  },
  HouseRoom {
    slug: "kitchen",
    title: "The Kitchen",
    greeting: "A 0 means that we turned and bumped straight away. I meant to do that.",
    draft: draft(
      """
        #...##.
        .......
        .......
        #.#..##
        ..#..##
        .....##
        """,
      [
        outing(4, 3, :north, "~oooo"), outing(1, 4, :north, "~o~ooo"),
        outing(0, 5, :east, "ooo~oo"),
      ],
    ),
  },
  HouseRoom {
    slug: "sunroom",
    title: "The Sunroom",
    greeting: "If one ghost is stuck, try another. They all roll over the same floor.",
    draft: draft(
      """
        ##...##
        .....##
        .###...
        .......
        ...#...
        .......
        ..####.
        """,
      [
        outing(0, 4, :east, "o~oo~o"), outing(4, 0, :west, "~ooooo"),
        outing(1, 5, :north, "~oo~oo"),
      ],
    ),
  },
  HouseRoom {
    slug: "gallery",
    title: "The Gallery",
    greeting: "A long run needs a long stretch of floor, and there are only so many of those.",
    draft: draft(
      """
        .###.#.#.
        .....#...
        ...#.....
        .....##..
        ##...##..
        ##.......
        """,
      [
        outing(7, 3, :north, "ooo~ooo"), outing(6, 0, :south, "~oo~o~o"),
        outing(1, 1, :south, "o~~oo"),
      ],
    ),
  },
  HouseRoom {
    slug: "dining-room",
    title: "The Dining Room",
    greeting: "There's a fish on the dining table. All I need from you is the table.",
    draft: draft(
      """
        ##..#.#.
        ##......
        ##..###.
        ........
        ......#.
        ...#..#.
        ...#..#.
        """,
      [
        outing(2, 4, :east, "oo~ooo"), outing(3, 2, :west, "~oo~oo"),
        outing(5, 1, :north, "o~o~oo"), outing(2, 6, :west, "~oo~~o"),
      ],
    ),
  },
  HouseRoom {
    slug: "den",
    title: "The Den",
    greeting: "Seven pieces, and I have slept on every one.",
    draft: draft(
      """
        #.#.....
        .....##.
        ........
        .#.....#
        .#.##..#
        .#.##..#
        .......#
        ..##....
        """,
      [
        outing(2, 4, :south, "o~o~ooo"), outing(1, 7, :north, "~oooo"),
        outing(4, 0, :west, "~oo~o~o"), outing(5, 5, :east, "~o~~o"),
      ],
      given: [Cell { x: 1, y: 4 }],
    ),
  },
  HouseRoom {
    slug: "library",
    title: "The Library",
    greeting: "From here on, you may have to guess at two tails at once before either makes sense.",
    draft: draft(
      """
        .......#
        ........
        ##.#....
        ##.#...#
        ...#.#.#
        ##.....#
        ##......
        .....##.
        """,
      [
        outing(2, 1, :east, "oo~~o~o"), outing(3, 7, :north, "oo~~oo"),
        outing(2, 4, :west, "~oo~o~o"), outing(5, 1, :south, "o~oo~~o"),
      ],
    ),
  },
  HouseRoom {
    slug: "attic",
    title: "The Attic",
    greeting: "I was very comfortable for log C. You'll see.",
    draft: draft(
      """
        ..###....#
        ......##..
        ..#...##..
        ..#.#.....
        ......###.
        ......###.
        .####.....
        .......##.
        """,
      [
        outing(2, 4, :east, "~oo~~oo"), outing(8, 3, :west, "~ooo"),
        outing(5, 2, :west, "o~o~~~~o"), outing(6, 7, :north, "o~o~oo"),
      ],
    ),
  },
  HouseRoom {
    slug: "ballroom",
    title: "The Ballroom",
    greeting: "Five logs, nine pieces and all of my tail. Shall we dance?",
    draft: draft(
      """
        #.........
        ......####
        ...##.....
        ...##.....
        ......#..#
        #.....#..#
        #........#
        .....###..
        ####.###.#
        """,
      [
        outing(5, 4, :west, "oo~o~~oo"), outing(8, 2, :south, "ooo~~~~o"),
        outing(2, 0, :south, "oo~ooo~o"), outing(8, 7, :east, "~oo~~o~o"),
        outing(7, 5, :north, "~o~ooooo"),
      ],
    ),
  },
]
