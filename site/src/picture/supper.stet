// The flapjacks and the supper table. Neither keeps its shape as it grows, so they're drawn in
// feet.

// A flapjack is as wide as the pan. Real ones would be too thin to see, so each band is several.
pub view Stack(height: F64, width: F64, is_syruped: Bool) {
  live bands = (height / width * 12.0).to_int_clamped(3, 70)
  live thickness = height / F64(@bands)

  <g class="measured stack">
    for band in 0..@bands {
      <rect
        x={width * (F64(band * 7 % 5 - 2) * 0.012 - 0.5)}
        y={-@thickness * F64(band + 1)}
        width={width}
        height={@thickness}
        rx={min(@thickness / 2.0, width / 8.0)}
        fill={if band % 2 == 0 { "#dda14f" } else { "#efc478" }}
      />
    }
  </g>
  if is_syruped {
    <path
      class="syrup"
      transform="translate(0 {-height}) scale({width / 100.0} {min(height, width) / 100.0})"
      d="M -46 0 h 92 v 14 q -6 8 -12 0 v 44 q -5 12 -10 0 v -36 q -10 -10 -20 0 v 12 q -5 10 -10 0 v -14 q -8 -8 -16 0 v 52 q -5 12 -10 0 v -54 q -8 0 -14 -8 Z"
      fill="#9c5413"
    />
  }
}

const coat = "m -0.75 0 v -2.9 q 0 -0.8 0.75 -0.8 t 0.75 0.8 v 2.9 Z"
const head = "m -0.42 -4.1 a 0.42 0.42 0 1 0 0.84 0 a 0.42 0.42 0 1 0 -0.84 0"
const bear = "m -1.1 0 v -3.6 q 0 -1 0.5 -1.2 v -0.9 h 0.3 v 0.2 h 0.6 v -0.2 h 0.3 v 0.9 q 0.5 0.2 0.5 1.2 v 3.6 Z"
const top_hat = "m -0.45 -5.4 v -0.15 h 0.2 v -0.6 h 0.5 v 0.6 h 0.2 v 0.15 Z"

const coat_colors: List<Literal> = ["#3f6c96", "#a8483c", "#5c7f4a", "#c9932f", "#74527f"]

// One path with a copy of `shape` at each of the seats, which are a foot apart.
fn seated(shape: Str, seats: [Int]) -> Text { seats.map(seat => "M {seat}.5 0 {shape}").join(" ") }

// The guests stand and sit by turns, to fit one to a foot. Two in three are bears, if bears came.
pub view SupperTable(length: Int, has_bears: Bool) {
  <g transform="translate({F64(-length) / 2.0} 0)">
    <g transform="scale(1 1.22)"><Guests length={length} row={0} has_bears={has_bears}/></g>
    <Guests length={length} row={1} has_bears={has_bears}/>
    <rect class="measured board" y="-2.6" width={length} height="2" fill="#fbf6ea"/>
    <path d="M 0 -0.8 h {length}" stroke="#c8372d" stroke-width="0.4" stroke-dasharray="0.4"/>
    <path d="M 0 -0.3 h {length}" stroke="#5d3d28" stroke-width="0.6" stroke-dasharray="0.25 1.5"/>
  </g>
}

view Guests(length: Int, row: Int, has_bears: Bool) {
  live seats = List.filled_by(length, seat => seat).filter(seat => seat % 2 == row)
  live bears = @seats.filter(seat => has_bears and seat % 3 != 0)
  live people = @seats.filter(seat => not has_bears or seat % 3 == 0)

  <path class="bears" d={seated(bear, @bears)} fill={if row == 1 { "#6b452b" } else { "#523320" }}/>
  <path d={seated(top_hat, @bears)} fill="#1d1b1e"/>
  for i, color in coat_colors key i {
    <path d={seated(coat, @people.filter(seat => seat % coat_colors.size == i))} fill={color}/>
  }
  <path
    class="guests"
    d={seated(head, @people)}
    fill={if row == 0 { "#c98d62" } else { "#f0b78c" }}
  />
}
