import ../rules/explanations { Explanation }
import ../rules/helpers { state, tale_of }
import ../rules/measures { Measurement }
import ../rules/objections { Objection }
import ../rules/tale { Move }
import ./camera { picture_height, picture_width }

test "whatever is being measured is all in the picture" (
  sizes: List<Measurement>,
  explanations: List<Explanation>,
  measure: Measure,
  objection: Objection?,
) {
  tale = tale_of(sizes.map(it => Move.state(it)) + explanations.map(it => Move.explain(it)))
  shot = Shot.of_pull(measure, objection)
  scene = lay_out(tale, tale_of([state(:fish, 100)]), shot.place)
  lens = scene.camera(shot)
  expect shot.subjects.has(measure)
  for subject in shot.subjects {
    extent = scene.extent(subject)
    expect 0.0 < lens.x(extent.left) and lens.x(extent.right) < picture_width
    expect 0.0 < lens.y(extent.top) and lens.y(extent.bottom) < picture_height
  }
}

test "any record's shadow is under the keel and the tags, off the bank, and framed at the lake" (
  sizes: List<Measurement>,
  explanations: List<Explanation>,
  measure: Measure,
  objection: Objection?,
  record: u8,
) {
  tale = tale_of(sizes.map(it => Move.state(it)) + explanations.map(it => Move.explain(it)))
  shot = Shot.of_pull(measure, objection)
  scene = lay_out(tale, tale_of([state(:fish, 3 + record % 98)]), shot.place)
  lens = scene.camera(shot)
  shadow = (scene.shadow(lens) else panic("there's a record")).extent(1.0, fish_depth)
  expect shadow.top < scene.boat.y and shadow.right < scene.shore + shadow.bottom * 0.6

  // On a phone, the lowest tag ends 60 units under the waterline, and the caption 32 under the
  // fish.
  expect lens.y(shadow.top) > lens.y(0.0) + 60.0
  if shot.place == :lake {
    expect 0.0 < lens.x(shadow.left) and lens.x(shadow.right) < picture_width
    expect lens.y(shadow.bottom) + 32.0 < picture_height
  }
}

test "a mile of road is 5,280 feet" {
  expect lay_out(tale_of([state(:road, 3)]), none, :county).road.size == 15_840.0
}

test "home is at the road's end in the county, 100 ft on along the trail, and otherwise next door" {
  tale = tale_of([state(:fish, 3), state(:snow, 2), state(:road, 3)])
  (kitchen, trail, county) =
    (lay_out(tale, none, :kitchen), lay_out(tale, none, :trail), lay_out(tale, none, :county))
  next_door = kitchen.extent(:stack).right
  expect (trail.pan.x - kitchen.pan.x).is_near(100.0, 0.01)
  expect (county.pan.x - kitchen.pan.x).is_near(county.extent(:road).right - next_door, 0.01)
  expect trail.snow_end.is_near(next_door + 100.0, 0.01)
  expect kitchen.snow_end < kitchen.extent(:stack).left
}

test "snowshoes keep the ox out of two thirds of the snow" {
  moves = [state(:fish, 3), state(:snow, 12)]
  expect lay_out(tale_of(moves), none, :trail).ox.y == 0.0
  expect lay_out(tale_of(moves + [:explain(:snowshoes)]), none, :trail).ox.y == 8.0
}

test "the camera comes to rest exactly on its target" {
  target = Camera { left: -10.0, bottom: -5.0, width: 30.0 }
  var lens = Camera { left: 0.0, bottom: -9000.0, width: 250_000.0 }
  for _ in 0..200 { lens = lens.toward(target, 0.1) }

  expect lens == target and target.bar() == 5
}
