// The sky and the land. None of it has a bearing on the game.
import random
import ./perspective { Perspective, Spot }

// A star's place is a fraction of the picture's width and height.
data Star { x: F64, y: F64, radius: F64 }

const stars = scatter_stars()

fn scatter_stars() -> List<Star> {
  var rng = random.new(1924), scattered = List<Star>()
  for _ in 0..130 {
    scattered.push(Star {
      x: rng.float(),
      y: rng.float(),
      radius: 0.4 + rng.float() * rng.float() * 1.2,
    })
  }

  scattered
}

type SightKind = cloud | moon | planet

// A sight is at `x` and `y` when the camera is at its altitude.
data Sight { kind: SightKind, altitude: F64, x: F64, y: F64 }

const sights = [
  Sight { kind: :cloud, altitude: 1.8, x: 0.5, y: 0.8 },
  Sight { kind: :cloud, altitude: 3.0, x: 0.48, y: 0.18 },
  Sight { kind: :cloud, altitude: 3.0, x: 0.72, y: 0.68 },
  Sight { kind: :moon, altitude: 6.0, x: 0.68, y: 0.72 },
  Sight { kind: :planet, altitude: 12.0, x: 0.66, y: 0.73 },
]

pub view Backdrop(perspective: Perspective) {
  // This is the number of zeros in the nearest step's number.
  live altitude = perspective.camera.log10()

  <defs>
    // The sunset sinks out of the picture as the camera rises.
    <linearGradient id="dusk" x2="0" y1={@altitude / 9.0 - 1.0} y2={@altitude / 9.0 + 1.0}>
      <stop offset="0" stop-color="#07071c"/>
      <stop offset="0.5" stop-color="#15163f"/>
      <stop offset="0.68" stop-color="#35296b"/>
      <stop offset="0.79" stop-color="#7b4585"/>
      <stop offset="0.88" stop-color="#e58a7b"/>
    </linearGradient>
    <radialGradient id="glow">
      <stop offset="0" stop-color="#fff8e0"/>
      <stop offset="0.1" stop-color="#ffe9b0" stop-opacity="0.85"/>
      <stop offset="0.35" stop-color="#ffc98a" stop-opacity="0.2"/>
      <stop offset="1" stop-color="#ffc98a" stop-opacity="0"/>
    </radialGradient>
  </defs>
  <rect width="100%" height="100%" fill="url(#dusk)"/>
  <Stars/>
  for i, sight in sights key i {
    // Each sight slides by as the camera passes its altitude.
    passed = (@altitude - sight.altitude) * 0.5
    if passed.abs() > 1.2 or @altitude == 0.0 { continue }
    spot = Spot {
      x: perspective.width * (sight.x - passed * 0.6),
      y: perspective.height * (sight.y + passed),
      scale: perspective.step_width() / 70.0,
    }
    <g transform={spot.transform()} opacity={min(@altitude, 1.0)}><Drawing kind={sight.kind}/></g>
  }
  <g transform={perspective.ground().transform()}>
    <Land width={perspective.width} height={perspective.height} horizon={perspective.horizon()}/>
  </g>
}

view Stars() {
  for i, star in stars key i {
    <circle
      class="star"
      cx="{(star.x * 100.0).to_fixed(1)}%"
      cy="{(star.y * 100.0).to_fixed(1)}%"
      r={star.radius}
      opacity={max(0.85 - star.y * 1.2, 0.25)}
    />
  }
}

view Drawing(kind: SightKind) {
  match kind {
    :cloud => <path
      class="cloud"
      d="M-90 20a20 20 0 0 1 8-39 32 32 0 0 1 56-14 40 40 0 0 1 72 8 24 24 0 1 1 16 45Z"
    />
    :moon => {
      <circle class="moon" r="62"/>
      <circle class="crater" cx="-22" cy="-18" r="13"/>
      <circle class="crater" cx="24" cy="14" r="17"/>
      <circle class="crater" cx="-16" cy="32" r="8"/>
    }
    :planet => <g transform="rotate(-16)">
      <ellipse class="ring" rx="112" ry="24"/>
      <circle class="planet" r="56"/>
      <path class="band" d="M-50-22q50 14 100 0M-55 2q55 15 110 0"/>
      <path class="ring" d="M-112 0a112 24 0 0 0 224 0"/>
    </g>
  }
}

view Land(width: F64, height: F64, horizon: F64) {
  <g transform="translate(0 {horizon}) scale({width / 1000.0} 1)">
    <path class="far-hills" d="M0-12Q70-44 170-20T360-24 560-14 760-30 1000-12V9H0Z"/>
    <path class="near-hills" d="M0-4Q120-22 260-6T520-8 800-9 1000-3V9H0Z"/>
  </g>
  <rect class="lawn" y={horizon} width={width} height={height}/>
}

// The light at the point that the stairs never reach.
pub view Summit(perspective: Perspective) {
  live summit = perspective.summit()

  <circle class="glow" cx={@summit.x} cy={@summit.y} r="110" fill="url(#glow)"/>
}
