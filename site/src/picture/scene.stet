// Lays a tale out from left to right, in feet: the lake, the pine, the barn, the trail and home.
import ../rules/measures { Measure }
import ../rules/sums { reckon }
import ../rules/tale { Tale }
import ./camera { Camera, Extent, feet_in_a_mile }
import ./shots { Place, Shot }

pub const teller_height = 6.0

// Shapes, as shares of each thing's measured size.
pub const fish_depth = 0.28
const hoop_depth = 0.58
pub const balloon_string = 0.15
const pine_spread = 0.4
const barn_spread = 1.2
const ox_spread = 1.5
const boat_side = 0.13
const pan_rim = 0.2
const pan_handle = 0.45
pub const sled_height = 0.05

// The space between one thing and the next.
const gap = 4.0

// `x` is a thing's middle, `y` is its underside, and `size` is its measurement in feet.
pub data Spot { x: F64, y: F64 = 0.0, size: F64 }

fn Spot.extent(self, across: F64, up: F64) -> Extent {
  Extent {
    left: @x - @size * across / 2.0,
    right: @x + @size * across / 2.0,
    bottom: @y,
    top: @y + @size * up,
  }
}

pub data Scene {
  shore: F64,
  teller: Spot,
  fish: Spot,
  // How tall the fish stands, as a share of its length.
  fish_height: F64,
  record_fish: Spot?,
  boat: Spot,
  pine: Spot,
  barn: Spot,
  sled: Spot,
  ox: Spot,
  // The snow lies from the shore to `snow_end`. Its spot is where it's measured.
  snow: Spot,
  snow_end: F64,
  stack: Spot,
  pan: Spot,
  board: Spot,
  road: Spot,
}

fn feet(tale: Tale, measure: Measure) -> F64 {
  F64(tale.size(measure) * if measure == :road { feet_in_a_mile } else { 1 })
}

// Sets aside the next `width` feet of ground, and returns the middle of it.
fn take_room(edit edge: F64, width: F64) -> F64 {
  edge += gap + width
  edge - width / 2.0
}

pub fn lay_out(tale: Tale, record: Tale?, place: Place) -> Scene {
  (fish, pan, ox) = (feet(tale, :fish), feet(tale, :pan), feet(tale, :ox))
  record_fish = record.map(it => swimming(feet(it, :fish), feet(tale, :boat)))
  boat = Spot { x: 0.0, y: -draft(tale), size: feet(tale, :boat) }
  shore = max(max(fish, boat.size), record_fish?.size else 0.0) / 2.0 + gap

  var edge = shore
  pine = Spot { x: take_room(edit edge, feet(tale, :pine) * pine_spread), size: feet(tale, :pine) }
  barn = Spot { x: take_room(edit edge, feet(tale, :barn) * barn_spread), size: feet(tale, :barn) }
  barn_door = take_room(edit edge, gap)
  crust = crust_height(tale)
  sled = Spot { x: take_room(edit edge, fish), y: crust, size: fish }
  team = Spot { x: take_room(edit edge, ox * ox_spread), y: crust, size: ox }
  lead = take_room(edit edge, 0.0)
  stack_x = take_room(edit edge, pan)
  if place == :county { edge = shore + feet(tale, :road) }
  snow_end = if place == :trail { edge } else { edge - pan - gap }
  pan_x = take_room(edit edge, max(fish, pan * (1.0 + 2.0 * pan_handle)))
  hearth = take_room(edit edge, 0.0) - gap / 2.0
  board = Spot { x: take_room(edit edge, feet(tale, :board)), size: feet(tale, :board) }

  deck = boat.y + boat.size * boat_side - 1.0
  (teller_x, teller_y) = match place {
    :lake => (0.0, deck)
    :barnyard => (barn_door - gap, 0.0)
    :trail | :county => (lead, crust)
    :kitchen => (hearth, 0.0)
  }

  (fish_x, fish_y) = match place {
    :lake => (0.0, deck + teller_height)
    :barnyard | :trail | :county => (sled.x, crust + fish * sled_height)
    :kitchen => (pan_x, pan * pan_rim * 0.85)
  }

  Scene {
    shore,
    teller: Spot { x: teller_x, y: teller_y, size: teller_height },
    fish: Spot { x: fish_x, y: fish_y, size: fish },
    fish_height: fish_height(tale, place),
    record_fish,
    boat,
    pine,
    barn,
    sled,
    ox: team,
    snow: Spot {
      x: if place == :barnyard { barn_door } else { lead + gap / 2.0 },
      size: F64(tale.stated(:snow) else 0),
    },
    snow_end,
    stack: Spot { x: stack_x, size: feet(tale, :stack) },
    pan: Spot { x: pan_x, size: pan },
    board,
    road: Spot { x: shore + feet(tale, :road) / 2.0, size: feet(tale, :road) },
  }
}

// The record fish swims just under the keel.
fn swimming(length: F64, boat: F64) -> Spot {
  Spot { x: 0.0, y: -(length * fish_depth + boat * boat_side + 0.8), size: length }
}

// The boat settles as it's loaded, by the carpenter's own sum, until it's nearly awash.
fn draft(tale: Tale) -> F64 {
  load = reckon(:cargo, tale).map(sum => F64(sum.needed()) / F64(sum.available())) else 0.0
  feet(tale, :boat) * boat_side * (0.25 + 0.35 * min(load, 2.0))
}

// How much snow is under the ox's feet, which is what the teacher no longer counts against it.
fn crust_height(tale: Tale) -> F64 {
  reckon(:wading, tale).map(sum => F64(tale.size(:snow) - sum.needed())) else 0.0
}

// The fish curls up once it's out of the water.
pub fn is_curled(tale: Tale, place: Place) -> Bool { tale.has_accepted(:curled) and place != :lake }

fn fish_height(tale: Tale, place: Place) -> F64 {
  body = if is_curled(tale, place) { hoop_depth } else { fish_depth }
  body + if tale.has_accepted(:hollow) { balloon_string } else { 0.0 }
}

pub fn Scene.extent(self, measure: Measure) -> Extent {
  match measure {
    :fish => @fish.extent(1.0, @fish_height)
    :snow => @snow.extent(0.0, 1.0)
    :road => @road.extent(1.0, 0.0)
    :board => Extent { ..@board.extent(1.0, 0.0), top: teller_height }
    :boat => @boat.extent(1.0, boat_side)
    :pine => @pine.extent(pine_spread, 1.0)
    :pan => @pan.extent(1.0, pan_rim)
    :ox => @ox.extent(ox_spread, 1.0)
    :barn => @barn.extent(barn_spread, 1.0)
    :stack => Extent {
      ..@stack.extent(0.0, 1.0),
      left: @stack.x - @pan.size / 2.0,
      right: @stack.x + @pan.size / 2.0,
    }
  }
}

// What's always in the frame at each place.
table setting(place: Place) -> List<Measure> {
  :lake     => [:fish, :boat]
  :barnyard => [:barn, :snow]
  :trail    => [:fish, :ox, :snow]
  :county   => [:road]
  :kitchen  => [:fish, :pan]
}

pub fn Scene.camera(self, shot: Shot) -> Camera {
  var subject = @teller.extent(0.7, 1.0)
  for measure in setting(shot.place) + shot.subjects { subject = subject.joined(@extent(measure)) }

  if shot.place == :lake and @record_fish is some(fish) {
    subject = subject.joined(fish.extent(1.0, fish_depth))
  }

  Camera.framing(subject)
}
