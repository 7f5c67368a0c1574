// Lays a tale out from left to right, in feet: the lake, the pine, the barn, the trail and home.
import ../rules/measures { Measure }
import ../rules/sums { reckon }
import ../rules/tale { Tale }
import ./camera { Camera, Extent, feet_in_a_mile }
import ./shots { Place, Shot }
import ./tags { tag_reach }

pub const teller_height = 6.0

// Shapes, as shares of each thing's measured size.
pub const fish_depth = 0.28
const hoop_depth = 0.58
pub const balloon_string = 0.15
const pine_spread = 0.4
const barn_spread = 1.2
const ox_spread = 1.5
const boat_side = 0.13
const pan_rim = 0.2
const pan_handle = 0.45
pub const sled_height = 0.05

// The bank comes this many feet into the lake for each foot of depth.
pub const bank_slope = 0.6

// The space between one thing and the next.
const gap = 4.0

// On the trail, this much open snow lies ahead of the ox, so that she isn't seen at home already.
const snow_ahead = 100.0

// `x` is a thing's middle, `y` is its underside, and `size` is its measurement in feet.
pub data Spot { x: F64, y: F64 = 0.0, size: F64 }

fn Spot.extent(self, across: F64, up: F64) -> Extent {
  Extent {
    left: @x - @size * across / 2.0,
    right: @x + @size * across / 2.0,
    bottom: @y,
    top: @y + @size * up,
  }
}

pub data Scene {
  place: Place,
  shore: F64,
  boat: Spot,
  record_fish: Spot?,
  pine: Spot,
  barn: Spot,
  sled: Spot,
  ox: Spot,
  snow: Spot,  // This is where the snow is measured. It lies from the shore to `snow_end`.
  snow_end: F64,
  stack: Spot,
  pan: Spot,
  board: Spot,
  road: Spot,
  fish_height: F64,  // How tall the fish stands, as a share of its length.
}

fn feet(tale: Tale, measure: Measure) -> F64 {
  F64(tale.size(measure) * if measure == :road { feet_in_a_mile } else { 1 })
}

// Stands a thing on the next free ground past `edge`, and moves the edge past it.
fn stand(edit edge: F64, size: F64, width: F64, y: F64 = 0.0) -> Spot {
  edge += gap + width
  Spot { x: edge - width / 2.0, y, size }
}

// Where home begins. Only the view of the county has room for the whole road.
fn home_edge(place: Place, trail_end: F64, road_end: F64) -> F64 {
  match place {
    :county => road_end
    :trail => trail_end + snow_ahead
    :lake | :barnyard | :kitchen => trail_end
  }
}

pub fn lay_out(tale: Tale, record: Tale?, place: Place) -> Scene {
  // Wherever the talk is, each thing is laid out at its own size in feet.
  claim result.fish().size == F64(tale.size(:fish))
    and result.boat.size == F64(tale.size(:boat))
    and result.pine.size == F64(tale.size(:pine))
    and result.barn.size == F64(tale.size(:barn))
    and result.ox.size == F64(tale.size(:ox))
    and result.stack.size == F64(tale.size(:stack))
    and result.pan.size == F64(tale.size(:pan))
    and result.board.size == F64(tale.size(:board))
    and result.road.size == F64(tale.size(:road) * 5280)
    and result.snow.size == F64(tale.stated(:snow) else 0)
    and result.teller().size == 6.0
  claim result.record_fish?.size == record.map(it => F64(it.size(:fish)))

  (fish, ox_size, pan_size) = (feet(tale, :fish), feet(tale, :ox), feet(tale, :pan))
  boat = Spot { x: 0.0, y: -draft(tale), size: feet(tale, :boat) }
  record_fish = record.map(it => swimming(feet(it, :fish), boat.size))
  shore = max(max(fish, boat.size), record_fish?.size else 0.0) / 2.0 + gap
  road = Spot { x: shore + feet(tale, :road) / 2.0, size: feet(tale, :road) }
  depth = F64(tale.stated(:snow) else 0)

  var edge = shore
  pine = stand(edit edge, feet(tale, :pine), feet(tale, :pine) * pine_spread)
  barn = stand(edit edge, feet(tale, :barn), feet(tale, :barn) * barn_spread)
  yard_snow = stand(edit edge, depth, barn.size * 0.6)
  sled = stand(edit edge, fish, fish, y: crust_height(tale))
  ox = stand(edit edge, ox_size, ox_size * ox_spread, y: sled.y)
  trail_snow = stand(edit edge, depth, gap + (fish + ox_size) * 0.3)
  stack =
    stand(edit edge, feet(tale, :stack), pan_size, y: if place == :trail { sled.y } else { 0.0 })

  var home = home_edge(place, edge, shore + road.size)

  // On the trail the snow lies all the way home. Elsewhere it stops a pan's width short, so that
  // flapjacks which are beside the kitchen stand on bare ground.
  snow_end = if place == :trail { home } else { home - pan_size - gap }
  pan = stand(edit home, pan_size, max(fish, pan_size * (1.0 + 2.0 * pan_handle)) + gap)
  board = stand(edit home, feet(tale, :board), feet(tale, :board))

  snow = if place == :barnyard { yard_snow } else { trail_snow }
  Scene {
    place,
    shore,
    boat,
    record_fish,
    pine,
    barn,
    sled,
    ox,
    snow,
    snow_end,
    stack,
    pan,
    board,
    road,
    fish_height: fish_height(tale, place),
  }
}

// The teller goes wherever the talk is, so there's always someone to compare things with.
pub fn Scene.teller(self) -> Spot {
  (x, y) = match @place {
    :lake => (@boat.x, @boat.y + @boat.size * boat_side - 1.0)
    :barnyard => (@barn.x + @barn.size * barn_spread / 2.0 + gap / 2.0, 0.0)
    :trail | :county => (@ox.x + @ox.size * ox_spread / 2.0 + gap * 0.75, @ox.y)
    :kitchen => (@board.x - @board.size / 2.0 - gap, 0.0)
  }

  Spot { x, y, size: teller_height }
}

// The fish is held overhead, lies on the sled or is in the pan.
pub fn Scene.fish(self) -> Spot {
  (x, y) = match @place {
    :lake => (@boat.x, @teller().y + teller_height)
    :barnyard | :trail | :county => (@sled.x, @sled.y + @sled.size * sled_height)
    :kitchen => (@pan.x, @pan.size * pan_rim * 0.85)
  }

  Spot { x, y, size: @sled.size }
}

// The record fish swims just under the keel.
fn swimming(length: F64, boat: F64) -> Spot {
  Spot { x: 0.0, y: -(length * fish_depth + boat * boat_side + 0.8), size: length }
}

// Where the record fish is drawn. Tags don't shrink as the camera backs away, so it dives as far as
// it must to be under them, and then keeps a foot off the bank.
pub fn Scene.shadow(self, camera: Camera) -> Spot? {
  claim identical(result?.size, @record_fish?.size)

  fish = try @record_fish
  y = min(fish.y, -tag_reach / camera.scale() - fish.size * fish_depth)
  bank = @shore + y * bank_slope
  Spot { ..fish, x: min(fish.x, bank - 1.0 - fish.size / 2.0), y }
}

// The boat rides lower as it's loaded, by the carpenter's own sum, until it's nearly awash.
fn draft(tale: Tale) -> F64 {
  load = reckon(:cargo, tale).map(sum => F64(sum.needed()) / F64(sum.available())) else 0.0
  feet(tale, :boat) * boat_side * (0.25 + 0.35 * min(load, 2.0))
}

// How much snow is under the ox's feet, which is what the teacher no longer counts against it.
fn crust_height(tale: Tale) -> F64 {
  reckon(:wading, tale).map(sum => F64(tale.size(:snow) - sum.needed())) else 0.0
}

// The fish curls up once it's out of the water.
pub fn is_curled(tale: Tale, place: Place) -> Bool { tale.has_accepted(:curled) and place != :lake }

fn fish_height(tale: Tale, place: Place) -> F64 {
  body = if is_curled(tale, place) { hoop_depth } else { fish_depth }
  body + if tale.has_accepted(:hollow) { balloon_string } else { 0.0 }
}

pub fn Scene.extent(self, measure: Measure) -> Extent {
  match measure {
    :fish => @fish().extent(1.0, @fish_height)
    :snow => @snow.extent(0.0, 1.0)
    :road => @road.extent(1.0, 0.0)
    :board => Extent { ..@board.extent(1.0, 0.0), top: teller_height }
    :boat => @boat.extent(1.0, boat_side)
    :pine => @pine.extent(pine_spread, 1.0)
    :pan => @pan.extent(1.0, pan_rim)
    :ox => @ox.extent(ox_spread, 1.0)
    :barn => @barn.extent(barn_spread, 1.0)
    :stack => Extent {
      ..@stack.extent(0.0, 1.0),
      left: @stack.x - @pan.size / 2.0,
      right: @stack.x + @pan.size / 2.0,
    }
  }
}

// What's always in the frame at each place.
table setting(place: Place) -> List<Measure> {
  :lake     => [:fish, :boat]
  :barnyard => [:barn, :snow]
  :trail    => [:fish, :ox, :snow]
  :county   => [:road]
  :kitchen  => [:fish, :pan]
}

pub fn Scene.camera(self, shot: Shot) -> Camera {
  var subject = @teller().extent(0.7, 1.0)
  for measure in setting(shot.place) + shot.subjects { subject = subject.joined(@extent(measure)) }

  // Backing away to show the shadow makes it dive. After a second go, the margin covers the rest.
  for _ in 0..2 {
    if shot.place == :lake and @shadow(Camera.framing(subject)) is some(fish) {
      subject = subject.joined(fish.extent(1.0, fish_depth))
    }
  }

  Camera.framing(subject)
}
