// The sky, the woods, the mountains, the snow and the lake. All but the sun and the falling
// flakes are drawn in feet.
import ./camera { Camera, feet_in_a_mile }
import ./drawings { Mountain }
import ./scene { Scene, bank_slope }

pub view Sun(is_frozen: Bool) {
  <g transform="translate(880 84)">
    <circle r="64" fill="#fff6d6" opacity="0.35"/>
    if is_frozen {
      <path
        class="icicles"
        d="M -34 14 l 8 52 l 8 -34 l 9 56 l 9 -52 l 9 38 l 8 -42 l 9 28 l 8 -46 Z"
        fill="#e4f4ff"
      />
    }
    <circle r="38" fill={if is_frozen { "#e4f4ff" } else { "#fff3c4" }}/>
  </g>
}

pub data Peak { key name: Str, miles_out: F64, height: F64 }

pub const peaks = [
  Peak { name: "Mount Likely", miles_out: 17.0, height: 21_000.0 },
  Peak { name: "The Long Bow", miles_out: 32.0, height: 29_000.0 },
  Peak { name: "Old Hearsay", miles_out: 6.5, height: 9000.0 },
  Peak { name: "Whopper Hill", miles_out: 2.3, height: 3200.0 },
  Peak { name: "Fibber's Knob", miles_out: 0.8, height: 900.0 },
]

pub fn Peak.x(self) -> F64 { @miles_out * F64(feet_in_a_mile) }

pub view Mountains() {
  for peak in peaks {
    <g transform="translate({peak.x()} 0) scale({peak.height / 100.0})"><Mountain/></g>
  }
}

const tree_spacing = 7.0

// Beyond this many feet of picture, a tree is too small to see.
const widest_woods = 3000.0

// The ordinary trees that are in view. None is taller than the 40 feet that the carpenter knows of.
fn woods(camera: Camera) -> Text {
  if camera.width > widest_woods { return "" }
  first = (camera.left / tree_spacing).to_int_clamped() - 1
  var path = ""
  for tree in first..first + (camera.width / tree_spacing).to_int_clamped() + 4 {
    tier = F64(5 + (tree * tree * 7 + tree * 3 + 4).floor_mod(11)) * 0.32
    (out, back) = (tier * 0.55, tier * 0.3)
    x = F64(tree) * tree_spacing + F64((tree * 5 + 5).floor_mod(7)) * 0.6
    path.add(
      "M {x} {-3.0 * tier} l {out} {tier} h {-back} l {out} {tier} h {-back} l {out} {tier} "
    )
    path.add(
      "H {x - 3.0 * out + 2.0 * back} l {out} {-tier} h {-back} l {out} {-tier} h {-back} Z "
    )
  }

  path
}

pub view Woods(camera: Camera) { <path d={woods(camera)} fill="#b0cdc2"/> }

// The snow from the ground up to a share of its depth.
fn snowbank(scene: Scene, share: F64) -> Text {
  depth = scene.snow.size * share
  slope = min(depth / 2.0, 4.0)
  "M {scene.shore} 0 q 0 {-depth} {slope} {-depth} H {scene.snow_end + 3.0 - slope} q {slope} 0 {slope} {depth} Z"
}

// The snow is cut away to show what's in it. It gets darker farther down, and whatever is packed
// under the ox's feet is darker still.
pub view Snow(scene: Scene, is_popcorn: Bool) {
  live shade: Literal = if is_popcorn { "#e8b64a" } else { "#7fa3cf" }

  <path
    class="measured snow"
    d={snowbank(scene, 1.0)}
    fill={if is_popcorn { "#fff6d2" } else { "#ffffff" }}
  />
  for layer in 1..=5 {
    <path d={snowbank(scene, 1.1 - F64(layer) * 0.2)} fill={@shade} opacity="0.09"/>
  }
  if scene.ox.y > 0.0 {
    <path
      class="crust"
      d={snowbank(scene, scene.ox.y / scene.snow.size)}
      fill={@shade}
      opacity="0.45"
    />
  }
}

// A thin layer of snow in front of things, which makes them look buried.
pub view Veil(scene: Scene) {
  <path d={snowbank(scene, 1.0)} fill="#ffffff" opacity="0.18"/>
}

// The flakes are close to the eye, so they have no size in feet. There are two screens of them, one
// above the other, and the style sheet slides them down by one.
pub view Snowfall(is_popcorn: Bool) {
  <g class="snowfall" fill={if is_popcorn { "#ffe9a0" } else { "#ffffff" }}>
    for flake in 0..90 {
      seed = flake % 45
      <circle
        cx={seed * seed * 37 % 997}
        cy={seed * 211 % 500 - flake / 45 * 500}
        r={if is_popcorn { 3 + seed % 3 } else { 1 + seed % 3 }}
      />
    }
  </g>
}

// The water is drawn over the boat, and lets it show through.
pub view Ground(camera: Camera, shore: F64) {
  live depth = max(-camera.bottom, 0.0) + camera.width
  live (left, right) =
    (min(camera.left - camera.width, shore), max(camera.left + 2.0 * camera.width, shore))
  live bank = "M {shore} 0 l {-@depth * bank_slope} {@depth}"

  <path
    class="water"
    d="{@bank} H {min(@left, shore - @depth)} V 0 Z"
    fill="#1f6474"
    opacity="0.86"
  />
  <path class="land" d="{@bank} H {@right} V 0 Z" fill="#54463f"/>
  for band in 1..=3 {
    <rect
      x={@left}
      y={F64(band * band) * 18.0 / camera.scale()}
      width={@right - @left}
      height={@depth}
      opacity="0.07"
    />
  }
  <path d="M {@left} 0 H {shore}" stroke="#d8f1ec" stroke-width={3.0 / camera.scale()}/>
  <rect x={shore} width={@right - shore} height={7.0 / camera.scale()} fill="#dfe8ee"/>
}
