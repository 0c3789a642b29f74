// Draws a vessel in cross-section, with its wine.
import ../rules/cellar { Cellar }
import ../rules/vessel { Kind, Vessel }

// Both shapes are drawn 100 wide and 140 high, and their wine lies between these two heights.
const brim = 12.0
const bottom = 130.0

table outside(kind: Kind) -> Literal {
  :qvevri => "M33 6L35 14C14 22 3 40 3 60C3 92 30 121 46 134L47 140H53L54 134C70 121 97 92 97 60C97 40 86 22 65 14L67 6Z"
  :jar    => "M36 8V24C14 34 4 54 4 84C4 116 16 138 32 138H68C84 138 96 116 96 84C96 54 86 34 64 24V8Z"
}

table inside(kind: Kind) -> Literal {
  :qvevri => "M40 6L41 18C20 25 9 42 9 60C9 88 33 116 50 130C67 116 91 88 91 60C91 42 80 25 59 18L60 6Z"
  :jar    => "M42 8V28C20 38 11 56 11 84C11 112 21 130 34 130H66C79 130 89 112 89 84C89 56 80 38 58 28V8Z"
}

fn height_of(percent: Int) -> F64 { (bottom * 100.0 - (bottom - brim) * F64(percent)) / 100.0 }

// The outlines and shading that every drawing shares. The page draws this once.
pub view VesselShapes() {
  <svg class="shapes" aria-hidden="true">
    <defs>
      <clipPath id="inside-qvevri"><path d={inside(:qvevri)}/></clipPath>
      <clipPath id="inside-jar"><path d={inside(:jar)}/></clipPath>
      <linearGradient id="clay">
        <stop offset="0" stop-color="#e3a071"/>
        <stop offset="1" stop-color="#a9562f"/>
      </linearGradient>
      <radialGradient id="roundness" cx="0.36" cy="0.32" r="0.75">
        <stop offset="0" stop-color="#fff" stop-opacity="0.14"/>
        <stop offset="0.45" stop-color="#200" stop-opacity="0"/>
        <stop offset="1" stop-color="#200" stop-opacity="0.55"/>
      </radialGradient>
    </defs>
  </svg>
}

pub view VesselArt(cellar: Cellar, vessel: Vessel, ...svg) {
  live paint: Literal = if vessel.lot() is some(lot) {
    cellar.wines[lot.wine].color.paint
  } else {
    "#7d6a45"
  }

  <svg viewBox="0 0 100 140" class={vessel.kind.name} aria-hidden="true" ...>
    <path class="wall" d={outside(vessel.kind)} fill="url(#clay)"/>
    <g clip-path={if vessel.kind == :jar { "url(#inside-jar)" } else { "url(#inside-qvevri)" }}>
      <rect class="air" width="100" height="140"/>
      <g class="wine" style.transform="translateY({height_of(vessel.percent())}px)">
        <rect width="100" height="140" style.fill={@paint}/>
        if vessel.is_at(:fermenting) { <Bubbles/> }
      </g>
      if vessel.is_at(:settling) { <path class="lees" d="M0 114Q30 106 50 112T100 110V140H0Z"/> }
      if vessel.contents == :unwashed { <Stains/> }
      <path d={inside(vessel.kind)} fill="url(#roundness)"/>
    </g>
    <rect class="rim" x="29" y="3" width="42" height="6" rx="3"/>
    if vessel.is_at(:aging) {
      mark = height_of(cellar.level)
      <rect class="lid" x="25" y="-2" width="50" height="6" rx="2"/>
      <line class="mark" x1="14" x2="86" y1={mark} y2={mark}/>
    }
  </svg>
}

view Bubbles() {
  <path class="froth" d="M0 0H100"/>
  for i, x in [30, 44, 58, 70, 50] key i {
    <circle
      class="bubble"
      cx={x}
      cy={12 + i * 17 % 40}
      r={1 + i % 2}
      style.animation-delay="{i * -700}ms"
    />
  }
}

view Stains() {
  <path class="lees" d="M0 122Q40 114 100 122V140H0Z"/>
  <path class="stain" d="M8 46Q50 58 92 46M10 74Q50 86 90 74M24 98Q50 107 76 98"/>
}
