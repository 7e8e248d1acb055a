// The sky and the land. None of it has a bearing on the game.
import random
import ./perspective { Perspective }

// A star's place is a fraction of the picture's width and height.
data Star { x: F64, y: F64, radius: F64 }

const stars = scatter_stars()

fn scatter_stars() -> List<Star> {
  var rng = random.new(1924), scattered = List<Star>()
  for _ in 0..130 {
    scattered.push(Star {
      x: rng.float(),
      y: rng.float(),
      radius: 0.4 + rng.float() * rng.float() * 1.2,
    })
  }

  scattered
}

pub view Backdrop(perspective: Perspective) {
  <defs>
    <linearGradient id="dusk" x2="0" y2="1">
      <stop offset="0" stop-color="#15163f"/>
      <stop offset="0.36" stop-color="#35296b"/>
      <stop offset="0.58" stop-color="#7b4585"/>
      <stop offset="0.76" stop-color="#e58a7b"/>
    </linearGradient>
    <radialGradient id="glow">
      <stop offset="0" stop-color="#fff8e0"/>
      <stop offset="0.1" stop-color="#ffe9b0" stop-opacity="0.85"/>
      <stop offset="0.35" stop-color="#ffc98a" stop-opacity="0.2"/>
      <stop offset="1" stop-color="#ffc98a" stop-opacity="0"/>
    </radialGradient>
  </defs>
  <rect width="100%" height="100%" fill="url(#dusk)"/>
  <Stars/>
  <g transform={perspective.ground().transform()}>
    <Land width={perspective.width} height={perspective.height} horizon={perspective.horizon()}/>
  </g>
}

view Stars() {
  for i, star in stars key i {
    <circle
      class="star"
      cx="{(star.x * 100.0).to_fixed(1)}%"
      cy="{(star.y * 100.0).to_fixed(1)}%"
      r={star.radius}
      opacity={max(0.85 - star.y * 1.2, 0.12)}
    />
  }
}

view Land(width: F64, height: F64, horizon: F64) {
  <g transform="translate(0 {horizon}) scale({width / 1000.0} 1)">
    <path class="far-hills" d="M0-12Q70-44 170-20T360-24 560-14 760-30 1000-12V9H0Z"/>
    <path class="near-hills" d="M0-4Q120-22 260-6T520-8 800-9 1000-3V9H0Z"/>
  </g>
  <rect class="lawn" y={horizon} width={width} height={height}/>
}

// The light at the point that the stairs never reach.
pub view Summit(perspective: Perspective) {
  live summit = perspective.summit()

  <circle cx={@summit.x} cy={@summit.y} r="110" fill="url(#glow)"/>
}
