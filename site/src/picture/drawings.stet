// Each drawing stands on the origin, and is 100 units in the direction that it's measured. That
// part of it has the class `measured`, so that a test can check it against the teller.

pub view Teller(is_lifting: Bool) {
  live (hand_x, hand_y) = if is_lifting { (20, -96) } else { (41, -72) }
  live elbow = if is_lifting { "25 -78" } else { "27 -60" }

  <g class="measured teller">
    <path d="M -12 -44 h 24 l 1 36 h -10 l -3 -26 l -3 26 h -10 Z" fill="#2f4560"/>
    <path
      d="M -3 0 h -16 q 0 -5 6 -6 v -7 h 10 Z M 3 0 h 16 q 0 -5 -6 -6 v -7 h -10 Z"
      fill="#33241b"
    />
    for side in [-1, 1] {
      <g transform="scale({side} 1)">
        <path
          d="M 11 -68 Q {@elbow} {@hand_x} {@hand_y}"
          fill="none"
          stroke="#c8372d"
          stroke-width="7.5"
          stroke-linecap="round"
        />
        <circle cx={@hand_x} cy={@hand_y} r="4" fill="#f0b78c"/>
      </g>
    }
    <path d="M -16 -38 l 2 -32 q 14 -8 28 0 l 2 32 Z" fill="#c8372d"/>
    <path
      d="M -15 -46 h 30 M -15 -56 h 30 M -14 -65 h 28 M -8 -72 v 34 M 8 -72 v 34"
      stroke="#5d1712"
      stroke-width="3"
      opacity="0.45"
    />
    <circle cy="-83" r="9" fill="#f0b78c"/>
    <path d="M -9 -82 q 9 3 18 0 q 1 15 -9 19 q -10 -4 -9 -19" fill="#fbf6ea"/>
    <path d="M -3.5 -78 q 3.5 4 7 0 Z" fill="#7a2a22"/>
    <path
      d="M -3.5 -85 v 0.1 M 3.5 -85 v 0.1"
      stroke="#33241b"
      stroke-width="2.2"
      stroke-linecap="round"
    />
    <path d="M -12 -79 v -10 q 1 -11 12 -11 t 12 11 v 10 h -3.5 v -9 h -17 v 9 Z" fill="#3b4a3a"/>
    <rect x="-12" y="-93" width="24" height="6" rx="3" fill="#d8c39a"/>
  </g>
}

// Green timber puts out leaves.
view Sprig(x: Int, y: Int) {
  <path
    class="sprig"
    transform="translate({x} {y})"
    d="M 0 0 q -6 -1 -6 -7 q 6 1 6 7 q 0 -8 7 -9 q 0 8 -7 9"
    fill="#6fb04a"
  />
}

pub view Boat(is_green: Bool) {
  if is_green {
    <Sprig x={-40} y={-13}/><Sprig x={24} y={-13}/><Sprig x={42} y={-15}/>
  }
  <g class="measured boat">
    <path d="M -50 -14 Q 5 -11 50 -17 Q 46 -3 32 0 H -42 Q -49 -4 -50 -14" fill="#b9733a"/>
    <path
      d="M -49 -9 Q 5 -6.5 47 -10 M -46.5 -4.5 Q 5 -3 42.5 -5"
      fill="none"
      stroke="#8a4f26"
      stroke-width="0.6"
    />
    <path d="M -50 -14 Q 5 -11 50 -17 l -0.7 2.2 Q 5 -9 -49.7 -12 Z" fill="#f7ecd2"/>
  </g>
}

pub view Pine(is_fertile: Bool) {
  <g class="measured pine">
    <path d="M -1.6 0 l 0.6 -30 h 2 l 0.6 30 Z" fill="#5d3d28"/>
    <path
      d="M 0 -100 l 7 18 l -3 -1 l 8 19 l -4 -1 l 9 21 l -5 -1 l 8 24 q -20 5 -40 0 l 8 -24 l -5 1 l 9 -21 l -4 1 l 8 -19 l -3 1 Z"
      fill="#2b6047"
    />
    <path
      d="M 0 -100 l 7 18 l -3 -1 l 8 19 l -4 -1 l 9 21 l -5 -1 l 8 24 q -10 2.5 -20 2.5 Z"
      fill="#204d39"
    />
  </g>
  if is_fertile { <Sprig x={-9} y={0}/><Sprig x={9} y={0}/> }
}

pub view Barn(is_green: Bool, is_syruped: Bool) {
  if is_green {
    <Sprig x={-42} y={-80}/><Sprig x={20} y={-91}/><Sprig x={52} y={-62}/>
  }
  <g class="measured barn">
    <path d="M -54 0 v -52 l 16 -28 l 38 -17 l 38 17 l 16 28 v 52 Z" fill="#b23a2c"/>
    <path
      d="M -42 0 v -72 M -30 0 v -82 M 30 0 v -82 M 42 0 v -72 M -15 -44 v -45 M 15 -44 v -45"
      stroke="#962e23"
      stroke-width="1"
    />
    <path
      d="M -60 -48 l 19 -34 l 41 -18 l 41 18 l 19 34 h -6 l -17 -29.5 l -37 -16.5 l -37 16.5 l -17 29.5 Z"
      fill={if is_syruped { "#c9821d" } else { "#4a3526" }}
    />
    <path
      d="M -22 -1 v -42 h 44 v 42 Z M 0 -1 v -42 M -22 -1 l 22 -42 l 22 42 M -22 -43 l 22 42 l 22 -42 M -8 -58 h 16 v -16 h -16 Z"
      fill="#8d2a20"
      stroke="#f7ecd2"
      stroke-width="2"
      stroke-linejoin="round"
    />
  </g>
}

pub view Sled() {
  <path
    d="M -44 -0.5 h 84 q 8 0 8 -5 M -30 0 v -5 M 0 0 v -5 M 28 0 v -5 M -40 -4.5 h 78"
    fill="none"
    stroke="#7a4a28"
    stroke-width="1.4"
    stroke-linecap="round"
  />
}

pub view Ox(has_snowshoes: Bool) {
  <g class="measured ox">
    <path
      d="M -66 -68 q -10 12 -6 36"
      fill="none"
      stroke="#3d6fa3"
      stroke-width="3"
      stroke-linecap="round"
    />
    <path d="M -72 -36 q 5 8 0 14 q -5 -6 0 -14" fill="#22405f"/>
    <path d="M -44 -40 h 15 l -2 40 h -11 Z M 2 -40 h 15 l -3 40 h -11 Z" fill="#34608f"/>
    <path
      d="M -68 -60 q 0 -20 26 -20 h 26 q 22 -18 44 -4 l 18 12 l -4 30 q -4 12 -10 14 l -1 28 h -11 l -4 -26 q -34 6 -62 -3 l -6 10 v 19 h -11 l -2 -26 q -3 -14 -3 -34"
      fill="#4a83bd"
    />
    <path
      d="M -65 0 v -5 h 11 v 5 Z M -42 0 v -5 h 11 v 5 Z M 3 0 v -5 h 11 v 5 Z M 20 0 v -5 h 11 v 5 Z"
      fill="#22303f"
    />
    <path
      d="M 26 -86 q 12 20 6 48"
      fill="none"
      stroke="#7a4a28"
      stroke-width="5"
      stroke-linecap="round"
    />
    <path
      d="M 46 -78 q -20 -4 -16 -22 q 4 13 18 14 Z M 60 -78 q 19 -4 15 -22 q -4 13 -17 14 Z"
      fill="#f7ecd2"
    />
    <path d="M 42 -76 q -9 -2 -12 4 q 7 4 13 1 M 64 -76 q 8 -2 11 4 q -7 4 -12 1" fill="#34608f"/>
    <path d="M 40 -76 q 1 -11 13 -11 t 13 11 l -3 24 h -20 Z" fill="#5a93cb"/>
    <rect x="41" y="-59" width="24" height="16" rx="8" fill="#cfe0ef"/>
    <path
      d="M 47 -71 v 0.1 M 59 -71 v 0.1 M 49 -52 v 0.1 M 57 -52 v 0.1"
      stroke="#1b2a3a"
      stroke-width="3.6"
      stroke-linecap="round"
    />
  </g>
  if has_snowshoes {
    <path
      class="snowshoes"
      d="M -78 0 h 54 M -8 0 h 54"
      stroke="#c98a3c"
      stroke-width="5"
      stroke-linecap="round"
    />
  }
}

pub view Pan(is_fragrant: Bool) {
  if is_fragrant {
    <path
      class="aroma"
      d="M -24 -46 q -6 -7 0 -14 t 0 -14 M 0 -52 q -6 -7 0 -14 t 0 -14 M 24 -46 q -6 -7 0 -14 t 0 -14"
      fill="none"
      stroke="#c9821d"
      stroke-width="2"
      stroke-linecap="round"
      opacity="0.5"
    />
  }
  <g class="fire">
    <path
      d="M -32 0 l -3 -13 l 11 5 l 6 -8 l 9 7 l 9 -8 l 9 8 l 9 -7 l 6 8 l 11 -5 l -3 13 Z"
      fill="#ee7d2b"
    />
    <path d="M -22 0 l -1 -7 l 8 3 l 7 -6 l 8 5 l 8 -5 l 7 6 l 8 -3 l -1 7 Z" fill="#ffd24d"/>
  </g>
  <path
    d="M -38 0 l 3 -11 M 38 0 l -3 -11 M 48 -18 l 45 -5"
    stroke="#2b2a2e"
    stroke-width="3.5"
    stroke-linecap="round"
  />
  <g class="measured pan">
    <path d="M -50 -20 h 100 q -3 10 -12 10 h -76 q -9 0 -12 -10" fill="#2b2a2e"/>
    <path d="M -49 -19 h 98" stroke="#5b5a62" stroke-width="1.5"/>
  </g>
}

pub view Mountain() {
  <path d="M -150 0 L -70 -52 l 18 6 L 0 -100 l 44 42 l 16 -6 L 150 0 Z" fill="#8c9cb8"/>
  <path d="M 0 -100 l 44 42 l 16 -6 L 150 0 H 30 l -22 -44 Z" fill="#7888a8"/>
  <path d="M 0 -100 l 30 28.6 l -14 -3 l -9 10 l -11 -10 l -12 7 l -13 -2.5 Z" fill="#fbfcff"/>
}
