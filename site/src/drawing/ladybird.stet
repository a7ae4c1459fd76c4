import ../rules/geometry { pane_height, pane_width }

// She faces the middle of the window, where her drink is expected from.
pub view Ladybird(x: Int, is_refreshed: Bool) {
  facing = if x > pane_width / 2 { 1 } else { -1 }

  <g transform="translate({x} {pane_height}) scale({facing} 1)">
    <g class="ladybird" class.refreshed={is_refreshed}>
      <path class="limbs" d="M-11 -6l-4 6h-3M1 -6l-1 6h-3M13 -6l4 6h3"/>
      <path class="limbs feelers" d="M-25 -16q-3 -9 -10 -9M-22 -18q0 -9 -5 -13"/>
      <ellipse class="wing" cx="14" cy="-17" rx="22" ry="7"/>
      <path class="body" d="M-14 -5a17 17 0 0 1 34 0z"/>
      <circle class="body" cx="-21" cy="-12" r="7.5"/>
      <circle class="eye" cx="-24" cy="-13.5" r="2"/>
      <g class="shell">
        <path d="M-18 -6a21 23 0 0 1 42 0z"/>
        <circle cx="-8" cy="-14" r="3.2"/>
        <circle cx="4" cy="-22" r="3.4"/>
        <circle cx="4" cy="-11" r="2.6"/>
        <circle cx="15" cy="-14" r="3.2"/>
        <path class="shine" d="M-11 -20q3 -5 9 -6"/>
      </g>
      <path class="coronet" d="M-25 -19l-1 -7l3.5 3l2 -5l2 5l3.5 -3l-1 7z"/>
    </g>
  </g>
}
