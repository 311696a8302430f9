// The hillside under the comet, which is where the story begins and ends.
import random

data Star { x: F64, y: F64, radius: F64 }

const stars = scatter(130)

fn scatter(count: Size) -> List<Star> {
  var rng = random.new(1760)
  List.filled_by(count, _ => Star {
    x: rng.float(),
    y: rng.float(),
    radius: 0.4 + 1.2 * rng.float() * rng.float(),
  })
}

// The children are drawn on the hill, in a picture of 1200 by 460 whose ground is at about 400.
pub view Night(label: Str, has_comet: Bool = true, children: view()) {
  <svg
    class="night"
    viewBox="0 0 1200 460"
    preserveAspectRatio="xMidYMax slice"
    role="img"
    aria-label={label}
  >
    <linearGradient id="dusk" x2="0" y2="1">
      <stop stop-color="#080b1e"/>
      <stop offset="0.5" stop-color="#232c62"/>
      <stop offset="0.8" stop-color="#6a5588"/>
    </linearGradient>
    <radialGradient id="lamplight">
      <stop stop-color="#ffcf7a" stop-opacity="0.5"/>
      <stop offset="1" stop-color="#ffcf7a" stop-opacity="0"/>
    </radialGradient>
    <rect width="1200" height="460" fill="url(#dusk)"/>
    <Stars/>
    if has_comet {
      <g transform="translate(500 150) rotate(-14) scale(4.6)"><Comet/></g>
    }
    <path d="M0 300Q140 250 300 305T620 315T930 290T1200 300V460H0Z" fill="#262b57"/>
    <path d="M0 350Q200 310 420 350T850 340T1200 330V460H0Z" fill="#191f42"/>
    for x in [150, 250, 900, 1010] {
      <g transform="translate({x} {if x < 600 { 342 } else { 334 }})">
        <path d="M-16 0V-16L-8 -27H6V-32H10V-24L16 -16V0Z" fill="#0e1329"/>
        <path
          d="M-9 -13h5v6h-5zM4 -13h5v6h-5z"
          fill={if has_comet { "#ffcf7a" } else { "#262b57" }}
        />
      </g>
    }
    <path d="M0 430Q300 372 600 372T1200 430V461H0Z" fill="#0e1329"/>
    if has_comet {
      <ellipse cx="600" cy="400" rx="340" ry="58" fill="url(#lamplight)"/>
    }
    children()
  </svg>
}

pub view Stars() {
  for i, star in stars key i {
    <circle class="star" cx={star.x * 1200.0} cy={star.y * 320.0} r={star.radius}/>
  }
}

// Its head is at the origin, and its tail streams 100 units to the right.
pub view Comet() {
  <linearGradient id="tail">
    <stop stop-color="#f2fbff" stop-opacity="0.85"/>
    <stop offset="0.35" stop-color="#a8dcff" stop-opacity="0.35"/>
    <stop offset="1" stop-color="#a8dcff" stop-opacity="0"/>
  </linearGradient>
  <radialGradient id="coma">
    <stop offset="0.15" stop-color="#ffffff"/>
    <stop offset="0.35" stop-color="#cdeeff" stop-opacity="0.4"/>
    <stop offset="1" stop-color="#a8dcff" stop-opacity="0"/>
  </radialGradient>
  <path d="M-2 0Q0 -7 100 -17V9Q0 6 -2 0Z" fill="url(#tail)" opacity="0.35"/>
  <path d="M-1 0Q0 -4 100 -8V4Q0 3 -1 0Z" fill="url(#tail)" opacity="0.6"/>
  <path d="M0 -0.8L100 -1.5V0L0 0.8Z" fill="url(#tail)"/>
  <circle r="9" fill="url(#coma)"/>
}

// The origin is the middle of its base.
pub view Box(is_open: Bool = false) {
  if is_open {
    <ellipse class="open" cy="-40" rx="110" ry="90" fill="url(#lamplight)"/>
    <path d="M-32 -28L-28 -58H28L32 -28Z" fill="#ffe6a6" stroke="#6d4423" stroke-width="4"/>
  } else {
    <path d="M-33 -27Q-33 -44 -20 -44H20Q33 -44 33 -27Z" fill="#8a5830"/>
  }
  <rect x="-33" y="-28" width="66" height="28" rx="2" fill="#6d4423"/>
  <path d="M-22 -28V0M22 -28V0M-33 -28H33" stroke="#d9ab4e" stroke-width="3"/>
  <circle cy="-15" r="7" fill="#f0c468"/>
  <path d="M0 -15L3 -20" stroke="#35240f" stroke-width="1.5"/>
}
