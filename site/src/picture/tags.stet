// Keeps the tags on the tapes from covering each other. It's all in the picture's own units.
import ../rules/measures { Measure }
import ./camera { picture_height, picture_width }

pub const tag_height = 26.0

// On a phone, labels.css makes lettering this much bigger. Tags always leave room for that.
const phone_scale = 1.5

// The space that's kept between two tags, and between a tag and the edge.
const gap = 8.0
const margin = 16.0

// A level tape is this far from what it measures, and the middle of its tag is this much farther.
pub const tape_clearance = 16.0
pub const tag_offset = 24.0

// No tag comes this far below the waterline.
pub const tag_reach = tape_clearance + tag_offset + tag_height * phone_scale / 2.0 + gap

// The scale bar and its figure take up this much of the bottom of the picture.
const bar_height = 40.0

// `x` and `y` are its middle.
pub data Tag { key measure: Measure, words: Text, x: F64, y: F64 }

pub fn Tag.width(self) -> F64 { F64(@words.size) * 9.0 + 18.0 }

fn Tag.half_width(self) -> F64 { @width() * phone_scale / 2.0 }

fn Tag.is_level_with(self, other: Tag) -> Bool {
  (@y - other.y).abs() < tag_height * phone_scale + gap
}

// Moves tags sideways until each is in the frame, and clear of the others and of a scale bar that
// ends at `bar_end`. Pushing first to either side does that, and so does the place halfway between,
// where two tags that met each give way by as much.
pub fn spread(tags: [Tag], bar_end: F64) -> List<Tag> {
  ordered = tags.sorted_by(tag => tag.x.to_int_clamped())
  one_way = pushed_left(pushed_right(ordered, bar_end))
  other_way = pushed_right(pushed_left(ordered), bar_end)
  tags.map(tag => {
    at = ordered.find(tag) else panic("sorting keeps every tag")
    Tag { ..tag, x: (one_way[at].x + other_way[at].x) / 2.0 }
  })
}

fn pushed_right(take tags: List<Tag>, bar_end: F64) -> List<Tag> {
  for i in 0..tags.size {
    is_low = tags[i].y + tag_height * phone_scale / 2.0 > picture_height - bar_height
    var edge = if is_low { bar_end + gap } else { margin }
    for other in tags[..i] {
      if other.is_level_with(tags[i]) { edge = max(edge, other.x + other.half_width() + gap) }
    }

    tags[i].x = max(tags[i].x, edge + tags[i].half_width())
  }

  tags
}

fn pushed_left(take tags: List<Tag>) -> List<Tag> {
  for i in reverse 0..tags.size {
    var edge = picture_width - margin
    for other in tags[i + 1..] {
      if other.is_level_with(tags[i]) { edge = min(edge, other.x - other.half_width() - gap) }
    }

    tags[i].x = min(tags[i].x, edge - tags[i].half_width())
  }

  tags
}

// A shot has at most three tags, and these are the longest words that can be on them.
test "three tags are kept apart and in the frame, wherever they start" (
  xs: (i16, i16, i16),
  ys: (u8, u8, u8),
) {
  placed = spread(
    [
      Tag { measure: :stack, words: "flapjack stack 200 ft", x: F64(xs.0), y: F64(ys.0) },
      Tag { measure: :fish, words: "fish 100 ft, uncurled", x: F64(xs.1), y: F64(ys.1) },
      Tag { measure: :board, words: "supper table 400 ft", x: F64(xs.2), y: F64(ys.2) },
    ],
    290.0,
  )
  expect placed.map(tag => tag.measure) == [:stack, :fish, :board]
  for i, tag in placed {
    expect tag.width() * 0.75 <= tag.x <= 1000.0 - tag.width() * 0.75
    for other in placed[..i] {
      expect (tag.y - other.y).abs() >= 39.0
        or (tag.x - other.x).abs() >= (tag.width() + other.width()) * 0.75
    }
  }
}

test "a tag stays by its tape unless something is in its way" {
  ox = Tag { measure: :ox, words: "ox 14 ft", x: 500.0, y: 300.0 }
  snow = Tag { measure: :snow, words: "snow 14 ft", x: 556.5, y: 300.0 }
  expect spread([ox, Tag { ..snow, y: 200.0 }], 200.0).map(tag => tag.x) == [500.0, 556.5]
  expect spread([snow, ox], 200.0).map(tag => tag.x) == [606.5, 450.0]
  expect spread([Tag { ..ox, x: 150.0, y: 470.0 }], 200.0)[0].x == 275.5
}
