// The parts of the picture that never change.
import ../rules/geometry { bridge_y, center_x, stage_height, stage_width }

pub view Body() {
  <defs>
    <radialGradient id="varnish" gradientUnits="userSpaceOnUse" cx="0" cy="210" r="420">
      <stop offset="0" stop-color="#a9541c"/>
      <stop offset="0.5" stop-color="#80350f"/>
      <stop offset="1" stop-color="#3d1507"/>
    </radialGradient>
    <pattern id="grain" width="23" height="10" patternUnits="userSpaceOnUse">
      <path class="grain" d="M 2 0 v 10 M 9 0 v 10 M 14 0 v 10 M 20 0 v 10"/>
    </pattern>
  </defs>
  <g transform="translate({center_x} 0)">
    <HalfOfTop/>
    <g transform="scale(-1 1)"><HalfOfTop/></g>
    <path class="shadow" d="M -76 0 H 88 L 94 84 Q 8 98 -80 84 Z"/>
    <path class="ebony" d="M -78 -2 H 78 L 82 70 Q 0 82 -82 70 Z"/>
    <g transform="translate(0 {bridge_y})">
      <path class="shadow" d="M -90 12 H 98 L 112 44 H -92 Z"/>
      <path
        class="maple"
        d="M -84 4 Q 0 -8 84 4 L 80 16 L 100 32 H 52 Q 0 12 -52 32 H -100 L -80 16 Z"
      />
      <path class="maple-edge" d="M -84 4 Q 0 -8 84 4"/>
    </g>
  </g>
}

const outline = "M 352 -10 C 336 6 330 22 342 40 L 330 54 C 270 36 246 90 248 160 C 250 250 296 330 368 304 L 382 318 C 366 350 384 384 412 410"

view HalfOfTop() {
  <path fill="url(#varnish)" d="{outline} H -1 V -10 Z"/>
  <path fill="url(#grain)" d="{outline} H -1 V -10 Z"/>
  <path class="rim" d={outline}/>
  <path class="purfling" d={outline} transform="translate(-11 0)"/>
  <g class="f-hole">
    <circle cx="122" cy="200" r="10"/>
    <circle cx="214" cy="358" r="14"/>
    <path d="M 114 194 C 124 168 158 172 164 226 C 167 256 178 296 180 330 C 182 384 218 388 227 362 C 222 398 168 398 160 334 C 156 300 150 262 151 226 C 150 182 128 178 114 194 Z"/>
    <path d="M 147 292 L 182 280 L 166 296 Z"/>
  </g>
}

// The hair runs from the frog, at the origin, to the tip, 600 units to the left.
pub view BowStick() {
  <path class="bow-shadow" d="M -610 0 H 80"/>
  <path class="hair" d="M -600 0 H 0"/>
  <path class="stick" d="M -606 -23 Q -300 -3 0 -25 H 74"/>
  <path class="shine" d="M -604 -25 Q -300 -5 0 -27 H 72"/>
  <path class="head" d="M -598 -25 L -610 -27 Q -614 -8 -628 1 H -600 Q -604 -12 -598 -25 Z"/>
  <path class="hair" d="M -628 1 H -600"/>
  <path class="winding" d="M -76 -20 L -30 -23"/>
  <path class="leather" d="M -30 -23 L -8 -24.5"/>
  <path class="ebony" d="M 0 3 V -6 Q 20 -8 12 -22 H 56 V 3 Z"/>
  <path class="silver" d="M -2 -6 h 10 v 9 h -10 Z M 72 -29 h 18 v 8 h -18 Z"/>
  <circle class="silver" cx="36" cy="-9" r="4"/>
}
