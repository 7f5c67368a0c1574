// The fish, which is drawn from points so that it can be bent into a hoop. It's 100 units long. A
// point is how far along it is from the tail, and how far above the spine.
import math { tau }
import ./scene { balloon_string }

type Point = (F64, F64)

// A corner is made sharp by giving its point twice.
const body: List<Point> = [
  (11, 2), (20, 3), (30, 6), (40, 8.5), (50, 9.8), (60, 10), (70, 9.2), (80, 7.5), (88, 5),
  (95, 2.6), (100, 1.2), (100, 1.2), (95, -0.4), (89, -1.2), (89, -1.2), (95, -2.2), (100, -2.6),
  (100, -2.6), (94, -5.6), (86, -7.8), (78, -9.5), (69, -10.8), (60, -11.2), (50, -10.8), (40, -9),
  (30, -6), (20, -3), (11, -2),
]

const belly: List<Point> = [
  (16, -2.5), (16, -2.5), (30, -3), (40, -4), (50, -4.8), (60, -5), (70, -4.6), (80, -3.4),
  (89, -1.2), (89, -1.2), (95, -2.2), (100, -2.6), (100, -2.6), (94, -5.6), (86, -7.8), (78, -9.5),
  (69, -10.8), (60, -11.2), (50, -10.8), (40, -9), (30, -6), (20, -3),
]

const fins: List<List<Point>> = [
  [
    (17, 2), (10, 6), (5, 10), (0, 11), (0, 11), (2, 5), (6, 0), (2, -5), (0, -10.5), (0, -10.5),
    (5, -9.5), (10, -6), (17, -2),
  ],
  [(44, 8), (38, 14), (31, 16), (24, 15), (24, 15), (26, 9), (25, 3), (34, 4)],
  [(38, -7), (32, -12), (24, -12), (24, -12), (26, -8), (25, -3)],
]

const flipper: List<Point> = [
  (76, -4), (76, -4), (70, -4), (63, -7), (63, -7), (66, -10.5), (73, -8),
]

const gill: List<Point> = [(80, 6), (80, 6), (76.5, 0), (80, -7), (80, -7), (78.5, 0)]

const spots: List<Point> = [
  (24, 0.8), (32, 2.6), (37, -0.6), (42, 5), (47, 1), (52, 6), (56, -1.4), (60, 3.4), (66, 6),
  (68, 0.4), (73, 3.8),
]

const hoop_radius = 100.0 / tau

// Where a point is drawn. The fish's belly, or the bottom of the hoop, rests on the origin.
fn place(point: Point, is_curled: Bool) -> Point {
  (along, above) = point
  if not is_curled { return (along - 50.0, -11.0 - above) }
  (angle, radius) = (tau * (along - 98.0) / 100.0, hoop_radius + above)
  (radius * angle.sin(), -(hoop_radius + 10.0) - radius * angle.cos())
}

// A closed curve that's pulled toward each of the points.
fn outline(points: [Point], is_curled: Bool) -> Text {
  corners = points.map(point => place(point, is_curled))
  var path = "M {midway(corners[corners.size - 1], corners[0])}"
  for i, corner in corners {
    path.add(
      " Q {corner.0.to_fixed(1)} {corner.1.to_fixed(1)} {midway(corner, corners[(i + 1) % corners.size])}"
    )
  }

  path + " Z"
}

fn midway(a: Point, b: Point) -> Text {
  "{((a.0 + b.0) / 2.0).to_fixed(1)} {((a.1 + b.1) / 2.0).to_fixed(1)}"
}

pub view Fish(is_curled: Bool, is_hollow: Bool, is_oily: Bool) {
  live lift = if is_hollow { balloon_string * 100.0 } else { 0.0 }
  live eye = place((88, 2.2), is_curled)

  if is_hollow {
    <path
      class="balloon-string"
      d="M 0 0 q -2 -4 0 -8 t 0 -8"
      fill="none"
      stroke="#4a3526"
      stroke-width="0.6"
    />
  }
  <g class="measured fish" class.curled={is_curled} transform="translate(0 {-@lift})">
    for i, fin in fins key i { <path d={outline(fin, is_curled)} fill="#d9653b"/> }
    <path d={outline(body, is_curled)} fill={if is_oily { "#7d8a2b" } else { "#3f7d52" }}/>
    <path d={outline(belly, is_curled)} fill={if is_oily { "#ffd970" } else { "#efe3a8" }}/>
    <path d={outline(gill, is_curled)} fill="#27533a"/>
    <path d={outline(flipper, is_curled)} fill="#d9653b"/>
    for i, spot in spots key i {
      (x, y) = place(spot, is_curled)
      <circle cx={x} cy={y} r="1.1" fill={if is_oily { "#fff3b8" } else { "#b9d486" }}/>
    }
    <circle cx={@eye.0} cy={@eye.1} r="2.3" fill="#fff8e1"/>
    <circle cx={@eye.0 + 0.4} cy={@eye.1} r="1.2" fill="#1d2420"/>
  </g>
}

// Last year's fish, as a shadow in the water.
pub view RecordFish() {
  <g class="measured record-fish" fill="#bfe6e2" opacity="0.3">
    for i, part in fins + [body] key i { <path d={outline(part, false)}/> }
  </g>
}
