// The illustration of a tale.
import ../rules/measures { Measure }
import ../rules/tale { Tale }
import ./camera { Camera, picture_height, picture_width }
import ./drawings { Barn, Boat, Ox, Pan, Pine, Sled, Teller }
import ./fish { Fish, RecordFish }
import ./labels { Gauges, Note, PeakNames, Pointer, ScaleBar }
import ./landscape { Ground, Mountains, Snow, Snowfall, Sun, Veil, Woods }
import ./scene { Scene, Spot, is_curled, lay_out }
import ./shots { Shot }
import ./supper { Stack, SupperTable }

// The camera goes about two thirds of the way to its target in this time.
const glide_ms = 130.0
const frame_ms = 16.0

pub view Picture(tale: Tale, shot: Shot, record: Tale? = none) {
  live scene = lay_out(tale, record, shot.place)
  live target = @scene.camera(shot)
  live is_downhill = tale.has_accepted(:downhill) and shot.place is :trail | :county
  var camera = lay_out(tale, record, shot.place).camera(shot)

  task glide {
    restart on @target

    if Window.matches_media("(prefers-reduced-motion: reduce)") { @camera = @target }
    var last_frame: F64? = none
    while @camera != @target {
      now = await Window.next_frame()
      elapsed = now - (last_frame else now - frame_ms)
      @camera = @camera.toward(@target, 1.0 - (-elapsed / glide_ms).exp())
      last_frame = now
    }
  }

  <svg
    class="picture"
    viewBox="0 0 {picture_width} {picture_height}"
    role="img"
    aria-label={describe(tale, shot)}
  >
    <Sun is_frozen={tale.has_accepted(:cold)}/>
    if shot.place is :barnyard | :trail { <Snowfall is_popcorn={tale.has_accepted(:popcorn)}/> }
    <g transform="rotate({if @is_downhill { 3 } else { 0 }} {picture_width / 2.0} {picture_height / 2.0})">
      <World tale={tale} shot={shot} scene={@scene} camera={@camera}/>
      <Labels tale={tale} shot={shot} scene={@scene} camera={@camera}/>
    </g>
    <ScaleBar camera={@camera}/>
  </svg>
}

fn describe(tale: Tale, shot: Shot) -> Text {
  sizes = shot.subjects.map(it => "the {it.label} at {it.show(tale.size(it))}")
  "Drawn to scale: {sizes.join(", ")}, and the teller at 6 ft"
}

// Everything in here is in feet, under the one transform that scales it.
view World(tale: Tale, shot: Shot, scene: Scene, camera: Camera) {
  <g transform="translate({camera.x(0.0)} {camera.y(0.0)}) scale({camera.scale()})">
    <Mountains/>
    <Woods camera={camera}/>
    <Snow scene={scene} is_popcorn={tale.has_accepted(:popcorn)}/>
    <Cast tale={tale} scene={scene} shot={shot}/>
    <Veil scene={scene}/>
    <Ground camera={camera} shore={scene.shore}/>
    if scene.shadow(camera) is some(spot) { <Sized spot={spot}><RecordFish/></Sized> }
  </g>
}

// Puts a drawing of 100 units in its spot, at its size in feet.
view Sized(spot: Spot, children: view()) {
  <g transform="translate({spot.x} {-spot.y}) scale({spot.size / 100.0})">children()</g>
}

view Cast(tale: Tale, scene: Scene, shot: Shot) {
  live is_green = tale.has_accepted(:green)
  live is_syruped = tale.has_accepted(:syrup)

  <Sized spot={scene.pine}><Pine is_fertile={tale.has_accepted(:soil)}/></Sized>
  <Sized spot={scene.barn}><Barn is_green={@is_green} is_syruped={@is_syruped}/></Sized>
  <Harness sled={scene.sled} ox={scene.ox}/>
  <Sized spot={scene.sled}><Sled/></Sized>
  <Sized spot={scene.ox}><Ox has_snowshoes={tale.has_accepted(:snowshoes)}/></Sized>
  if shot.subjects.has(:stack) or (tale.stated(:stack) is not none and shot.place != :trail) {
    <g transform="translate({scene.stack.x} {-scene.stack.y})">
      <Stack height={scene.stack.size} width={scene.pan.size} is_syruped={@is_syruped}/>
    </g>
  }
  <Sized spot={scene.fish()}>
    <Fish
      is_curled={is_curled(tale, shot.place)}
      is_hollow={tale.has_accepted(:hollow)}
      is_oily={tale.has_accepted(:oily)}
    />
  </Sized>
  <Sized spot={scene.pan}><Pan is_fragrant={tale.has_accepted(:aroma)}/></Sized>
  if tale.stated(:board) is some(length) {
    <g transform="translate({scene.board.x} 0)">
      <SupperTable length={length} has_bears={tale.has_accepted(:bears)}/>
    </g>
  }
  <Sized spot={scene.teller()}><Teller is_lifting={shot.place == :lake}/></Sized>
  <Sized spot={scene.boat}><Boat is_green={@is_green}/></Sized>
}

// The rope from the front of the sled to the ox's yoke.
view Harness(sled: Spot, ox: Spot) {
  <path
    d="M {sled.x + sled.size * 0.48} {-sled.y - sled.size * 0.05} L {ox.x + ox.size * 0.3} {-ox.y - ox.size * 0.6}"
    stroke="#7a4a28"
    stroke-width={ox.size / 60.0}
  />
}

view Labels(tale: Tale, shot: Shot, scene: Scene, camera: Camera) {
  live teller = scene.teller()

  if shot.place == :county {
    <PeakNames camera={camera}/>
    <Pointer x={camera.x(0.0)} y={camera.y(0.0)} words="the lake"/>
    <Pointer x={camera.x(scene.extent(:road).right)} y={camera.y(0.0)} words="home"/>
  } else if shot.place != :lake and @teller.size * camera.scale() < 32.0 {
    <Pointer x={camera.x(@teller.x)} y={camera.y(@teller.y + @teller.size)} words="me"/>
  }
  if shot.place == :lake and scene.shadow(camera) is some(fish) {
    <Note
      x={camera.x(fish.x)}
      y={camera.y(fish.y) + 24.0}
      words="the record, {fish.size.to_fixed(0)} ft"
      is_light={true}
    />
  }
  <Gauges
    captions={shot.subjects.map(it => (it, caption(it, tale, shot)))}
    scene={scene}
    camera={camera}
  />
}

fn caption(measure: Measure, tale: Tale, shot: Shot) -> Text {
  aside = if measure == :fish and is_curled(tale, shot.place) { ", uncurled" } else { "" }
  "{measure.label} {measure.show(tale.size(measure))}{aside}"
}
