// The tapes and words that are laid over the picture. They're drawn in the picture's own units, so
// they stay readable however far away the camera is.
import ../rules/measures { Measure }
import ./camera { Camera, feet_in_a_mile, picture_height, picture_width }
import ./landscape { peaks }
import ./scene { Scene }
import ./tags { Tag, spread, tag_height, tag_offset, tape_clearance }

// A tape, from one end to the other, and the place for its tag.
data Line { from: (F64, F64), to: (F64, F64), tag: (F64, F64) }

fn line_for(measure: Measure, scene: Scene, camera: Camera) -> Line {
  extent = scene.extent(measure)
  (left, right) = (camera.x(extent.left), camera.x(extent.right))
  (top, bottom) = (camera.y(extent.top), camera.y(extent.bottom))
  match measure {
    :fish => level(left, right, top - tape_clearance, -tag_offset)
    :boat | :pan | :board | :road => level(left, right, camera.y(0.0) + tape_clearance, tag_offset)
    :snow => upright(right, bottom, top)
    :pine | :barn | :ox | :stack => upright(left - 8.0, bottom, top)
  }
}

fn level(left: F64, right: F64, y: F64, offset: F64) -> Line {
  Line { from: (left, y), to: (right, y), tag: ((left + right) / 2.0, y + offset) }
}

fn upright(x: F64, bottom: F64, top: F64) -> Line {
  Line { from: (x, bottom), to: (x, top), tag: (x, top - 20.0) }
}

// The tape is marked every foot, or as often as there's room for.
fn tick_spacing(camera: Camera) -> F64 {
  feet = [1, 10, 100, feet_in_a_mile].first_where(it => F64(it) * camera.scale() >= 6.0)
  F64(feet else feet_in_a_mile) * camera.scale()
}

// A tape beside each thing, with these words on its tag.
pub view Gauges(captions: [(Measure, Text)], scene: Scene, camera: Camera) {
  live wanted = captions.map(((measure, words)) => {
    (x, y) = line_for(measure, scene, camera).tag
    Tag { measure, words, x, y }
  })

  for tag in spread(@wanted, bar_end(camera)) {
    <Gauge tag={tag} line={line_for(tag.measure, scene, camera)} camera={camera}/>
  }
}

view Gauge(tag: Tag, line: Line, camera: Camera) {
  live path = "M {line.from.0} {line.from.1} L {line.to.0} {line.to.1}"

  <g class="gauge">
    <path class="edge" d={@path}/>
    <path class="gauge-body" d={@path}/>
    <path class="ticks" d={@path} stroke-dasharray="1.5 {tick_spacing(camera) - 1.5}"/>
    <g transform="translate({tag.x} {tag.y})">
      <g class="lettering">
        <rect
          x={-tag.width() / 2.0}
          y={-tag_height / 2.0}
          width={tag.width()}
          height={tag_height}
          rx="5"
        />
        <text y="6">{tag.words}</text>
      </g>
    </g>
  </g>
}

pub view Note(x: F64, y: F64, words: Str, is_light: Bool = false) {
  <g transform="translate({x} {y})">
    <text class="note lettering" class.light={is_light}>{words}</text>
  </g>
}

// Points out something that has become too small to find.
pub view Pointer(x: F64, y: F64, words: Str) {
  <path class="pointer" d="M {x} {y - 4.0} l -5 -9 h 10 Z"/>
  <Note x={x} y={y - 19.0} words={words}/>
}

// Names the mountains that are big enough to carry a name.
pub view PeakNames(camera: Camera) {
  for peak in peaks {
    (x, y) = (camera.x(peak.x()), camera.y(peak.height))
    if peak.height * camera.scale() > 30.0 and 100.0 < x < picture_width - 100.0 and y > 40.0 {
      <Note x={x} y={y - 10.0} words={peak.name}/>
    }
  }
}

const bar_left = 22.0

// The longest figure on the scale bar is "2,000 ft", which takes up this much on a phone.
const bar_figure_width = 100.0

fn bar_end(camera: Camera) -> F64 {
  bar_left + F64(camera.bar()) * camera.scale() + bar_figure_width
}

pub view ScaleBar(camera: Camera) {
  live feet = camera.bar()
  live length = F64(@feet) * camera.scale()

  <g class="scale-bar" transform="translate({bar_left} {picture_height - 16.0})">
    <path d="M 0 -7 v 7 h {@length} v -7"/>
    <g transform="translate({@length + 8.0} 0)">
      <text class="lettering">
        if @feet < feet_in_a_mile {
          "{@feet.with_commas()} ft"
        } else {
          "{@feet / feet_in_a_mile} mi"
        }
      </text>
    </g>
  </g>
}
