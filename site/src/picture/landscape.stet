// The sky, the woods, the mountains, the snow and the lake. All but the sun are drawn in feet.
import ./camera { Camera, feet_in_a_mile }
import ./drawings { Mountain }
import ./scene { Scene }

pub view Sun(is_frozen: Bool) {
  <g transform="translate(880 84)">
    <circle r="64" fill="#fff6d6" opacity="0.35"/>
    if is_frozen {
      <path
        class="icicles"
        d="M -34 14 l 8 52 l 8 -34 l 9 56 l 9 -52 l 9 38 l 8 -42 l 9 28 l 8 -46 Z"
        fill="#e4f4ff"
      />
    }
    <circle r="38" fill={if is_frozen { "#e4f4ff" } else { "#fff3c4" }}/>
  </g>
}

pub data Peak { key name: Str, miles_out: F64, height: F64 }

pub const peaks = [
  Peak { name: "Mount Likely", miles_out: 17.0, height: 21_000.0 },
  Peak { name: "The Long Bow", miles_out: 32.0, height: 29_000.0 },
  Peak { name: "Old Hearsay", miles_out: 6.5, height: 9000.0 },
  Peak { name: "Whopper Hill", miles_out: 2.3, height: 3200.0 },
  Peak { name: "Fibber's Knob", miles_out: 0.8, height: 900.0 },
]

pub fn Peak.x(self) -> F64 { @miles_out * F64(feet_in_a_mile) }

pub view Mountains() {
  for peak in peaks {
    <g transform="translate({peak.x()} 0) scale({peak.height / 100.0})"><Mountain/></g>
  }
}

const tree_spacing = 7.0

// Beyond this many feet of picture, a tree is too small to see.
const widest_woods = 3000.0

// The ordinary trees that are in view. None is taller than the 40 feet that the carpenter knows of.
fn woods(camera: Camera) -> Text {
  if camera.width > widest_woods { return "" }
  first = (camera.left / tree_spacing).to_int_clamped() - 1
  var path = ""
  for tree in first..first + (camera.width / tree_spacing).to_int_clamped() + 4 {
    tier = F64(5 + (tree * tree * 7 + tree * 3 + 4).floor_mod(11)) * 0.32
    (out, back) = (tier * 0.55, tier * 0.3)
    x = F64(tree) * tree_spacing + F64((tree * 5 + 5).floor_mod(7)) * 0.6
    path.add(
      "M {x} {-3.0 * tier} l {out} {tier} h {-back} l {out} {tier} h {-back} l {out} {tier} "
    )
    path.add(
      "H {x - 3.0 * out + 2.0 * back} l {out} {-tier} h {-back} l {out} {-tier} h {-back} Z "
    )
  }

  path
}

pub view Woods(camera: Camera) { <path d={woods(camera)} fill="#b0cdc2"/> }

// The snow is drawn cut away, once behind the things in it and once thinly in front.
pub view Snow(scene: Scene, is_popcorn: Bool, is_in_front: Bool) {
  live depth = scene.snow.size
  live slope = min(@depth / 2.0, 4.0)

  <path
    class.measured={not is_in_front}
    class="snow"
    class.popcorn={is_popcorn}
    d="M {scene.shore} 0 q 0 {-@depth} {@slope} {-@depth} H {scene.snow_end + 3.0 - @slope} q {@slope} 0 {@slope} {@depth} Z"
    fill={if is_popcorn { "#fff0b8" } else { "#f1f6fc" }}
    opacity={if is_in_front { 0.2 } else { 1.0 }}
  />
}

// The water is drawn over the boat, and lets it show through.
pub view Ground(camera: Camera, shore: F64) {
  live depth = max(-camera.bottom, 0.0) + camera.width
  live (left, right) =
    (min(camera.left - camera.width, shore), max(camera.left + 2.0 * camera.width, shore))
  live bank = "M {shore} 0 l {-@depth * 0.6} {@depth}"

  <path d="{@bank} H {min(@left, shore - @depth)} V 0 Z" fill="#1f6474" opacity="0.86"/>
  <path d="{@bank} H {@right} V 0 Z" fill="#54463f"/>
  <path d="M {@left} 0 H {shore}" stroke="#d8f1ec" stroke-width={3.0 / camera.scale()}/>
  <rect x={shore} width={@right - shore} height={7.0 / camera.scale()} fill="#dfe8ee"/>
}
