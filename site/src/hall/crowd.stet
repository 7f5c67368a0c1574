// The room, seen from behind. More of them throw up their arms the farther the tape is pulled.

const heads = 26

// `delight` goes from 0 to 1.
pub view Crowd(delight: F64) {
  <div class="crowd">
    <svg viewBox="0 0 1000 64" aria-hidden="true">
      for seat in 0..heads {
        <Onlooker seat={seat} is_cheering={delight > threshold(seat)}/>
      }
    </svg>
    <p class="noise">{noise((delight * 100.0).to_int_clamped())}</p>
  </div>
}

// The easily pleased are scattered through the room.
fn threshold(seat: Int) -> F64 { 0.12 + 0.8 * F64(seat * 11 % heads) / F64(heads) }

table noise(percent: Int) -> Str {
  ..=12   => "Somebody coughs."
  13..=29 => "A few chuckles."
  30..=47 => "Knees are slapped."
  48..=65 => "Whoops and whistles!"
  66..=84 => "They’re on their feet!"
  else    => "The roof is coming off!"
}

table hat(seat: Int) -> Str {
  0    => "M -15 -27 h 30 v -3 h -6 q 0 -11 -9 -11 t -9 11 h -6 Z"
  1    => "M -5 -36 a 5 5 0 1 1 10 0 Z"
  2    => "M -13 -28 h 26 v -2 h -5 v -15 h -16 v 15 h -5 Z"
  3    => "M -10 -28 q 4 -18 17 -13 l 3 13 Z"
  else => ""
}

view Onlooker(seat: Int, is_cheering: Bool) {
  <g transform="translate({20.0 + F64(seat) * 38.4} {70 + seat * 7 % 3 * 3})">
    <g class="onlooker" class.cheering={is_cheering} style.animation-delay="{seat * 137 % 500}ms">
      <path class="arms" d="M -13 -6 l -7 -16 l 2 -17 M 13 -6 l 7 -16 l -2 -17"/>
      <path d="M -18 20 v -20 q 0 -15 18 -15 t 18 15 v 20 Z {hat(seat * 3 % 7)}"/>
      <circle cy="-24" r="10"/>
    </g>
  </g>
}
