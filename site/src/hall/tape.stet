// The tape measure, which is a slider.
import icons { Icon }
import ../rules/measures { Measurement }
import ./stretch { numbering, place_of, reach_of, size_at }

// The pointer that has hold of the tape, and what the tape read when it took hold.
data Grip { pointer: Int, size_before: Int }

// `settling` has the least and the most that would answer the challenge.
pub view Tape(
  reading: Measurement,
  least: Int,
  record: Int?,
  settling: (Int, Int)?,
  takes_focus: Bool,
  on.pull: Int,
  on.enter,
) {
  live (measure, size) = (reading.measure, reading.size)
  var grip: Grip? = none

  fn follow(event: PointerEvent) {
    if @grip?.pointer == event.id { on.pull(size_at(@measure, event.x / event.width)) }
  }

  fn take_hold(event: PointerEvent) {
    if event.button != 0 or @grip is not none { return }
    @grip = Grip { pointer: event.id, size_before: @size }
    follow(event)
  }

  // A drag that the browser interrupts wasn't finished, so the tape springs back.
  fn let_go(event: PointerEvent, is_interrupted: Bool) {
    held = @grip else return
    if held.pointer != event.id { return }
    if is_interrupted { on.pull(held.size_before) }
    @grip = none
  }

  fn press(event: KeyEvent) {
    match event.key {
      "ArrowRight" | "ArrowUp" => on.pull(@size + 1)
      "ArrowLeft" | "ArrowDown" => on.pull(@size - 1)
      "PageUp" => on.pull(@size + 10)
      "PageDown" => on.pull(@size - 10)
      "Home" => on.pull(least)
      "End" => on.pull(@measure.most)
      "Enter" => on.enter()
      else => return
    }

    event.prevent_default()
  }

  <div class="tape">
    <Case/>
    <div
      id="tape"
      class="track"
      class.held={@grip is not none}
      role="slider"
      tabindex="0"
      autofocus={takes_focus}
      aria-label="Tape measure"
      aria-valuemin={least}
      aria-valuemax={@measure.most}
      aria-valuenow={@size}
      aria-valuetext="{@measure.label} {@measure.show(@size)}"
      on.pointerdown={take_hold(event)}
      on.pointermove={follow(event)}
      on.pointerup={let_go(event, false)}
      on.pointercancel={let_go(event, true)}
      on.keydown={press(event)}
    >
      if record is some(best) {
        <span class="record" style.left="{place_of(best, reading) * 100.0}%">"record {best}"</span>
      }
      if settling is some((low, high)) {
        <span
          class="settling"
          style.left="{place_of(low, reading) * 100.0}%"
          style.right="{100.0 - place_of(high, reading) * 100.0}%"
        ></span>
      }
      <Strip reading={reading}/>
    </div>
  </div>
}

view Case() {
  <svg class="case" viewBox="0 0 72 72" aria-hidden="true">
    <path d="M 34 2 a 34 34 0 0 0 0 68 H 72 V 36 A 36 34 0 0 0 34 2" fill="#b23a2c"/>
    <circle cx="36" cy="36" r="24" fill="#8d2a20"/>
    <circle cx="36" cy="36" r="20" fill="#f8efd9"/>
    <path d="M 20 30 l 8 5 q 13 -11 24 1 q -11 11 -24 2 l -8 5 l 2 -6.5 Z" fill="#3f7d52"/>
    <circle cx="46" cy="35" r="1.3" fill="#f8efd9"/>
  </svg>
}

view Strip(reading: Measurement) {
  live step = numbering(reading)

  <div class="strip" style.width="{reach_of(reading.measure, reading.size) * 100.0}%">
    for mark in 1..=(reading.size - 1) / @step {
      <span class="mark" style.left="{F64(mark * @step) * 100.0 / F64(reading.size)}%">
        "{mark * @step}"
      </span>
    }
    <span
      class="ticks"
      style.background-size="{F64(@step) * 20.0 / F64(reading.size)}% 100%"
    ></span>
    <span class="hook"><Icon name={icons.chevrons_right}/></span>
  </div>
}
