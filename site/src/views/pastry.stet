// A small drawing of each kind of pastry. They all stand on the bottom edge of the same box.
import ../rules/tray { Picture }

pub view Pastry(picture: Picture, ...svg) {
  <svg class="pastry" viewBox="0 0 48 32" aria-hidden="true" ...>
    match picture {
      :baguette => <Baguette/>
      :loaf => <Loaf/>
      :croissant => <Croissant/>
      :brioche => <Brioche/>
      :swirl => <Swirl/>
      :eclair => <Eclair/>
      :macaron => <Macaron/>
      :tart => <Tart/>
      :souffle => <Souffle/>
      :madeleine => <Madeleine/>
    }
  </svg>
}

view Baguette() {
  <g transform="rotate(-18 24 19)">
    <rect class="golden" x="0" y="13" width="48" height="11" rx="5.5"/>
    <path class="cut" d="M8 20l6-4M17 20l6-4M26 20l6-4M35 20l6-4"/>
  </g>
}

view Loaf() {
  <path class="brown" d="M4 25C4 12 13 6 24 6s20 6 20 19c0 4-3 6-7 6H11c-4 0-7-2-7-6z"/>
  <path class="cut" d="M13 19q1-5 5-7M22 20q1-6 5-9M31 21q1-4 4-7"/>
}

view Croissant() {
  <path class="brown" d="M11 16C4 18 1 25 3 30c4 1 9-2 13-6zM37 16c7 2 10 9 8 14-4 1-9-2-13-6z"/>
  <path class="golden" d="M18 9c-6 1-10 5-10 9l9 9 5-3zM30 9c6 1 10 5 10 9l-9 9-5-3z"/>
  <path class="pale" d="M16 9q8-5 16 0l-3 17q-5 2-10 0z"/>
}

view Brioche() {
  <circle class="golden" cx="24" cy="8" r="6"/>
  <path class="brown" d="M8 20c0-7 7-10 16-10s16 3 16 10z"/>
  <path class="pale" d="M9 20h30l-5 11H14z"/>
  <path class="crease" d="M16 21l2 9M24 21v9M32 21l-2 9"/>
}

view Swirl() {
  <ellipse class="pale" cx="24" cy="18" rx="18" ry="13"/>
  <path
    class="filling"
    d="M24 18c3-1 4 3 0 4-6 1-9-6-2-8 9-2 15 7 7 11-9 4-21-3-16-11 3-5 12-7 19-3"
  />
}

view Eclair() {
  <rect class="pale" x="2" y="16" width="44" height="15" rx="7.5"/>
  <path class="cut" d="M6 24h36"/>
  <rect class="chocolate" x="3" y="11" width="42" height="10" rx="5"/>
  <path class="shine" d="M10 14.5h14"/>
}

view Macaron() {
  <rect class="cream" x="10" y="16" width="28" height="7" rx="3"/>
  <path class="rose" d="M8 17C8 10 14 7 24 7s16 3 16 10zM8 22c0 6 6 9 16 9s16-3 16-9z"/>
  <path class="shine" d="M15 12q4-2 9-2"/>
}

view Tart() {
  <path class="golden" d="M3 18l4 10q17 6 34 0l4-10z"/>
  <ellipse class="pale" cx="24" cy="17" rx="21" ry="7"/>
  <ellipse class="lemon" cx="24" cy="17" rx="17" ry="4.5"/>
  <circle class="rose" cx="27" cy="14.5" r="3"/>
}

view Souffle() {
  <path class="pale" d="M12 17V9h24v8z"/>
  <path class="brown" d="M10 9c0-5 6-7 14-7s14 2 14 7q-14 3-28 0z"/>
  <path class="cream" d="M10 16h28l-2 15H12z"/>
  <path class="crease" d="M16 19v9M21 19v9M27 19v9M32 19v9"/>
}

view Madeleine() {
  <path class="pale" d="M18 31L9 14C10 7 17 4 24 4s14 3 15 10l-9 17z"/>
  <path class="crease" d="M21 28l-6-17M24 28V8M27 28l6-17"/>
}
