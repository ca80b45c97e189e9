// Pictures of the furniture, seen from above. Each is drawn lying east to west, round its middle.
import ../rules/furniture { Kind, Piece }
import ../rules/plan { Plan }
import ./placing { cell_size }

pub view Pieces(pieces: [Piece], room: Plan) {
  for piece in pieces key (piece.area.left, piece.area.top, piece.kind) {
    area = piece.area
    x = area.left * cell_size + area.width * cell_size / 2
    y = area.top * cell_size + area.height * cell_size / 2
    <g class="piece" data-kind={piece.kind.name} transform="translate({x} {y})">
      <g class="uncovered">
        <g transform="rotate({facing(piece, room)})"><Picture kind={piece.kind}/></g>
      </g>
    </g>
  }
}

// Turns a piece so that its back is to the nearer wall.
fn facing(piece: Piece, room: Plan) -> Int {
  area = piece.area
  if area.height > area.width {
    if 2 * area.left + area.width <= room.width { 270 } else { 90 }
  } else {
    if 2 * area.top + area.height <= room.height() { 0 } else { 180 }
  }
}

pub view Picture(kind: Kind) {
  <g class="kind-{kind.name}">
    match kind {
      :dining_table => <DiningTable/>
      :round_table => <RoundTable/>
      :side_table => <SideTable/>
      :long_sofa | :sofa | :loveseat => <Sofa seats={kind.length}/>
    }
  </g>
}

view Sofa(seats: Int) {
  half = seats * cell_size / 2 - 4
  seat_width = (2 * half - 40) / seats

  <rect class="frame" x={-half} y="-45" width={2 * half} height="86" rx="16"/>
  for seat in 0..seats {
    x = seat * seat_width - seats * seat_width / 2
    <rect class="seat" x={x} y="-20" width={seat_width} height="65" rx="11"/>
    <rect class="bolster" x={x} y="-42" width={seat_width} height="27" rx="11"/>
  }
  for x in [-half, half - 22] {
    <rect class="bolster" x={x} y="-38" width="22" height="82" rx="11"/>
  }
  <rect
    class="pillow"
    x="-17"
    y="-17"
    width="34"
    height="34"
    rx="8"
    transform="translate({44 - half} -2) rotate(24)"
  />
}

view SideTable() {
  <rect class="top" x="-43" y="-43" width="86" height="86" rx="12"/>
  <circle class="glow" r="38"/>
  <circle class="lampshade" r="27"/>
  <circle class="bulb" r="11"/>
}

view RoundTable() {
  <rect class="rug" x="-94" y="-94" width="188" height="188" rx="18"/>
  for degrees in [45, 135, 225, 315] {
    <rect
      class="chair"
      x="52"
      y="-24"
      width="46"
      height="48"
      rx="14"
      transform="rotate({degrees})"
    />
  }
  <circle class="top" r="75"/>
  <circle class="grain" r="62"/>
  <Plant/>
}

view Plant() {
  <circle class="china" r="23"/>
  for degrees in 0..360 by 60 {
    <path class="leaf" d="M0 0Q18-15 40 0Q18 15 0 0Z" transform="rotate({degrees + 10})"/>
  }
  <circle class="blossom" r="8"/>
}

view DiningTable() {
  <rect class="rug" x="-144" y="-94" width="288" height="188" rx="18"/>
  for x in [-85, 0, 85] {
    <rect class="chair" x={x - 27} y="-88" width="54" height="176" rx="14"/>
  }
  <rect class="top" x="-135" y="-64" width="270" height="128" rx="14"/>
  <rect class="runner" x="-135" y="-15" width="270" height="30"/>
  for x in [-85, 0, 85] {
    for y in [-39, 39] { <circle class="china" cx={x} cy={y} r="16"/> }
  }
  <path class="fish" d="M-34 0Q-8-22 20-3L34-12V12L20 3Q-8 22-34 0Z"/>
  <circle class="fish-eye" cx="-20" cy="-2" r="2.5"/>
}
