// The world is measured in feet, with y going up from the waterline. One camera turns all of it
// into the picture's units, which is what keeps everything to scale.

pub const picture_width = 1000.0
pub const picture_height = 500.0
pub const feet_in_a_mile = 5280

// The shares of the picture that a subject may fill. The rest is left for labels.
const share_across = 0.8
const share_up = 0.74

// This much scenery shows as well, so a subject is seen to grow while the camera backs away.
const scenery_feet = 12.0

pub data Extent { left: F64, right: F64, bottom: F64, top: F64 }

pub fn Extent.joined(self, other: Extent) -> Extent {
  Extent {
    left: min(@left, other.left),
    right: max(@right, other.right),
    bottom: min(@bottom, other.bottom),
    top: max(@top, other.top),
  }
}

// The part of the world that's in the picture.
pub data Camera { left: F64, bottom: F64, width: F64 }

pub fn Camera.framing(subject: Extent) -> Camera {
  (across, up) = (subject.right - subject.left, subject.top - subject.bottom)
  shape = picture_height / picture_width
  width = max((across + scenery_feet) / share_across, up / share_up / shape)
  spare_height = width * shape - up
  Camera {
    left: (subject.left + subject.right - width) / 2.0,
    bottom: subject.bottom - min(spare_height / 2.0, width * shape * 0.2),
    width,
  }
}

// How many of the picture's units there are to a foot.
pub fn Camera.scale(self) -> F64 { picture_width / @width }

pub fn Camera.x(self, feet: F64) -> F64 { (feet - @left) * @scale() }

pub fn Camera.y(self, feet: F64) -> F64 { picture_height - (feet - @bottom) * @scale() }

// The camera once it has gone a share of the way to `target`. It lands exactly when it's close.
pub fn Camera.toward(self, target: Camera, share: F64) -> Camera {
  (across, up, wider) = (target.left - @left, target.bottom - @bottom, target.width - @width)
  if across.abs() + up.abs() + wider.abs() < target.width / 1000.0 { return target }
  Camera {
    left: @left + across * share,
    bottom: @bottom + up * share,
    width: @width + wider * share,
  }
}

const bar_feet = [2, 5, 10, 20, 50, 100, 200, 500, 1000, 2000, 5280, 10_560, 26_400]

// The length in feet of a scale bar that takes up at most a sixth of the picture.
pub fn Camera.bar(self) -> Int {
  bar_feet.last_where(feet => F64(feet) <= @width / 6.0) else 1
}
