// The sky, the cliff's face and the valley, behind everything that matters to the puzzle.
import ./landscape { Landscape, Pine }

// The middle of each house's foot, across the picture and down from the valley floor.
pub const houses = [(70, 52), (112, 56), (262, 54), (452, 54), (494, 59), (590, 60)]

pub view Scenery(seed: Int, floor: F64) {
  live land = Landscape(seed, floor)

  <defs>
    <linearGradient id="sky" gradientUnits="userSpaceOnUse" x1="0" y1="-260" x2="0" y2="20">
      <stop class="zenith" offset="0"/>
      <stop class="horizon" offset="1"/>
    </linearGradient>
    <linearGradient id="haze" x1="0" y1="0" x2="0" y2="1">
      <stop class="peaks" offset="0.1"/>
      <stop class="horizon" offset="0.8"/>
    </linearGradient>
    <linearGradient id="stone" x1="0" y1="0" x2="0" y2="1">
      <stop class="lit-stone" offset="0"/>
      <stop class="shaded-stone" offset="1"/>
    </linearGradient>
    <clipPath id="face"><path d={@land.face}/></clipPath>
  </defs>
  <rect x="-1400" y="-1400" width="4200" height={1400.0 + floor} fill="url(#sky)"/>
  <path
    class="stars"
    d={@land.stars.map(star => "M{star.x.round()} {star.y.round()} h0").join(" ")}
  />
  <circle class="halo" cx="560" cy="-60" r="50"/>
  <circle class="sun" cx="560" cy="-60" r="30"/>
  <path d={@land.far_range} fill="url(#haze)"/>
  <Cloud x={-20} y={-64}/>
  <Cloud x={380} y={-112}/>
  <Cloud x={660} y={70}/>
  <path class="foothills" d={@land.near_range}/>
  <Pines pines={@land.summit_pines}/>
  <path d={@land.face} fill="url(#stone)"/>
  <g clip-path="url(#face)">
    <path class="shade" d={@land.strata}/>
    <path class="shade" d={@land.shadows}/>
    <path class="light" d={@land.highlights}/>
  </g>
  <path class="turf" d="M-1400 19 H677"/>
  <path class="waterfall" d="M-68 15 h20 L-42 {floor} h-36 Z"/>
  <path class="spray" d="M-64 18 L-70 {floor} M-58 50 V{floor} M-52 30 L-48 {floor}"/>
  <Valley floor={floor}/>
  <Pines pines={@land.valley_pines}/>
}

view Cloud(x: Int, y: Int) {
  <path
    class="cloud"
    d="M{x} {y} a11 11 0 0 1 12 -15 a19 19 0 0 1 35 -9 a15 15 0 0 1 25 9 a9 9 0 0 1 10 15 Z"
  />
}

view Pines(pines: [Pine]) {
  for i, pine in pines key i {
    <path
      class="pine"
      transform="{pine.foot.translation()} scale({pine.scale})"
      d="M-2 0 v-6 h-12 l8 -13 h-5 l7 -12 h-3 l7 -14 l7 14 h-3 l7 12 h-5 l8 13 h-12 v6 Z"
    />
  }
}

view Valley(floor: F64) {
  <g transform="translate(0 {floor})">
    <rect class="meadow" x="-1400" width="4200" height="1400"/>
    <path
      class="river"
      d="M-84 0 C-140 50 -40 84 130 80 S420 70 560 92 S900 110 2800 100 V80 C900 90 720 92 570 72 S300 56 130 60 S-66 40 -36 0 Z"
    />
    <path class="shade" d="M-1400 110 C-300 80 -100 150 200 128 S700 120 2800 190 V1400 H-1400 Z"/>
    for i, (x, y) in houses key i {
      <g transform="translate({x} {y})">
        <path class="wall" d="M-15 0 v-15 h30 v15 Z"/>
        <path class="roof" d="M-19 -14 l8 -13 h14 v-5 h5 v5 h3 l8 13 Z"/>
        <path class="panes" d="M-10 -10 h6 v6 h-6 Z M3 -10 h6 v10 h-6 Z"/>
      </g>
    }
  </g>
}
