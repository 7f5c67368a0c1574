// The listeners' faces.
import ../rules/trades { Listener }

pub type Mood = content | doubtful | objecting

pub view Portrait(listener: Listener, mood: Mood) {
  <svg class="portrait" viewBox="0 0 100 100" aria-hidden="true">
    match listener {
      :carpenter => <Carpenter><Expression mood={mood}/></Carpenter>
      :cook => <Cook><Expression mood={mood}/></Cook>
      :teacher => <Teacher><Expression mood={mood}/></Teacher>
    }
  </svg>
}

table brows(mood: Mood) -> Str {
  :content   => "M 36 43 q 5 -3 10 -1 M 54 42 q 5 -2 10 1"
  :doubtful  => "M 36 44 l 10 1 M 54 40 q 5 -6 11 -2"
  :objecting => "M 36 41 l 10 4 M 54 45 l 10 -4"
}

table mouth(mood: Mood) -> Str {
  :content   => "M 44 66 q 6 9 12 0 Z"
  :doubtful  => "M 44 68 l 12 -2"
  :objecting => "M 45 69 q 5 -8 10 0 Z"
}

view Expression(mood: Mood) {
  <g stroke="#33241b" stroke-linecap="round" stroke-linejoin="round">
    <path d={brows(mood)} fill="none" stroke-width="2.4"/>
    <path d="M 41.5 50 v 0.6 M 58.5 50 v 0.6" stroke-width="3.8"/>
    <path d={mouth(mood)} fill="#a8352c" stroke="#8d2a20" stroke-width="1.8"/>
  </g>
}

view Carpenter(children: view()) {
  <rect width="100" height="100" fill="#d9a95c"/>
  <path d="M 12 100 q 2 -24 38 -24 t 38 24" fill="#e9dfc8"/>
  <path d="M 30 100 v -21 h 7 v 11 h 26 v -11 h 7 v 21" fill="#3f6c96"/>
  <path d="M 68 50 l 17 -17" stroke="#b23a2c" stroke-width="4"/>
  <path d="M 28 52 h 44" stroke="#dc9c70" stroke-width="9" stroke-linecap="round"/>
  <rect x="29" y="26" width="42" height="54" rx="18" fill="#eab186"/>
  children()
  <path d="M 35 66 q 2 -10 15 -8 q 13 -2 15 8 q -8 -1 -15 -4 q -7 3 -15 4" fill="#8a4f26"/>
  <ellipse cx="50" cy="56" rx="4.5" ry="3.5" fill="#d98a62"/>
  <path d="M 26 35 q -2 -19 25 -19 q 25 0 23 19 q -24 -6 -48 0" fill="#5a5248"/>
  <path d="M 24 36 q 26 -11 52 0 q -26 -3 -52 0" fill="#3b352e" stroke="#3b352e" stroke-width="2"/>
}

view Cook(children: view()) {
  <rect width="100" height="100" fill="#d9806a"/>
  <path d="M 10 100 q 2 -24 40 -24 t 40 24" fill="#fbf6ea"/>
  <path d="M 34 78 h 32 l -12 10 l 6 9 l -10 -5 l -10 5 l 6 -9 Z" fill="#b23a2c"/>
  <path d="M 28 40 v 16 M 72 40 v 16" stroke="#2b2018" stroke-width="13" stroke-linecap="round"/>
  <ellipse cx="50" cy="55" rx="24" ry="25" fill="#b97a50"/>
  <path d="M 35 60 v 0.1 M 65 60 v 0.1" stroke="#c9654a" stroke-width="9" stroke-linecap="round"/>
  <path
    d="M 46.5 57 q 3.5 3.5 7 0"
    fill="none"
    stroke="#7d4a2c"
    stroke-width="2"
    stroke-linecap="round"
  />
  children()
  <path
    d="M 30 35 v -8 a 10 10 0 1 1 8 -16 a 14 12 0 0 1 24 0 a 10 10 0 1 1 8 16 v 8 q -20 -4 -40 0"
    fill="#fff"
  />
}

view Teacher(children: view()) {
  <rect width="100" height="100" fill="#8fb3a8"/>
  <path d="M 17 100 q 3 -21 33 -21 t 33 21" fill="#5d4370"/>
  <path d="M 41 72 h 18 v 10 l -9 7 l -9 -7 Z" fill="#fbf6ea"/>
  <circle cx="50" cy="88" r="3.5" fill="#e0a52f"/>
  <circle cx="50" cy="18" r="11" fill="#84808a"/>
  <ellipse cx="50" cy="44" rx="24" ry="21" fill="#9c98a2"/>
  <path d="M 31 44 q 13 -4 19 -14 q 6 10 19 14 q 1 32 -19 34 q -20 -2 -19 -34" fill="#f3c9a5"/>
  <path
    d="M 50 52 l 3 8 h -5"
    fill="none"
    stroke="#cf9670"
    stroke-width="1.8"
    stroke-linejoin="round"
  />
  children()
  <g fill="none" stroke="#8a6414" stroke-width="1.5">
    <circle cx="41.5" cy="51.5" r="6"/>
    <circle cx="58.5" cy="51.5" r="6"/>
    <path d="M 47.5 51 h 5"/>
  </g>
}
