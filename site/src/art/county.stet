// The sky, the ground and the landmarks, as the camera sees them. The sky and the ground run well
// past the picture's edges, to fill a frame of any shape.
import ../rules/camera { Camera, ground }
import ../rules/flight { Point }
import ../rules/landmarks { Place, Target }
import ./place_art
import ./target_art

// A transform that puts a drawing's origin at this point of the county.
pub fn standing_at(camera: Camera, point: Point, feet_per_unit: F64) -> Text {
  placed = camera.place(point)
  "translate({placed.x.to_fixed(1)} {placed.y.to_fixed(1)}) scale({feet_per_unit * camera.scale()})"
}

pub view Backdrop(camera: Camera) {
  <defs>
    <linearGradient id="sky" gradientUnits="userSpaceOnUse" x2="0" y2={ground}>
      <stop
        offset="0"
        stop-color="hsl({196.0 + 22.0 * camera.loftiness()} 62% {72.0 - 24.0 * camera.loftiness()}%)"
      />
      <stop offset="0.65" stop-color="#c4e4e6"/>
      <stop offset="1" stop-color="#fdeec0"/>
    </linearGradient>
  </defs>
  <rect x="-2000" y="-2000" width="5000" height="3000" fill="url(#sky)"/>
  <g transform="translate(600 {120.0 + 260.0 * camera.loftiness()})" fill="#fff3b8">
    for ray in 0..12 {
      <path d="M0 0-170-1600H170Z" opacity="0.13" transform="rotate({ray * 30})"/>
    }
    <circle r="54" opacity="0.5"/>
    <circle r="40" fill="#ffdf70"/>
  </g>
  <g transform="translate(350 {ground}) scale({1.0 - 0.5 * camera.loftiness()} {1.0 - 0.8 * camera.loftiness()})">
    <path d="M-2400 0V-90q200-90 400 0{"t400 0".repeat(11)}V0Z" fill="#b5d3a4"/>
    <path d="M-2520 0V-42q280-60 560 0{"t560 0".repeat(8)}V0Z" fill="#9cc37c"/>
  </g>
  <rect x="-2000" y={ground} width="5000" height="200" fill="#74a64a"/>
  <path d="M-2000 {ground + 48.0}q100-18 200 0{"t200 0".repeat(24)}v200H-2000Z" fill="#62953f"/>
}

pub view Landmarks(camera: Camera) {
  // The tall ones are drawn first, so that they stand behind.
  for target in Target.all.reversed() {
    top = Point { x: target.east, y: F64(target.height) }
    if top.y > camera.span * 4.0 { continue }
    <g transform={standing_at(camera, top, top.y / 100.0)}><target_art.Drawing target={target}/></g>
  }

  for place in Place.all {
    if place.east.abs() > camera.span * 4.0 { continue }
    foot = Point { x: place.east, y: 0.0 }
    <g transform={standing_at(camera, foot, place_art.feet_per_unit(place))}>
      <place_art.Drawing place={place}/>
    </g>
  }
}

// The stepladder with its trapdoor, and the millstone, which tips with the stack.
pub view Rig(camera: Camera, degrees: F64, is_sprung: Bool) {
  <g transform={standing_at(camera, Point { x: 0.0, y: 0.0 }, 0.1)}>
    <path d="M-62 0H62Q50 13 0 13T-62 0" fill="#c9a66b"/>
    <path d="M20 0 29-60H35L46 0M22-14H43M24-29H40M27-44H38" stroke="#8a5a33" stroke-width="2.4"/>
    <path d="M13-59H38" stroke="#5d3a1e" stroke-width="2.6"/>
    <g transform="translate(13 -59)">
      <path
        class="trapdoor"
        class.sprung={is_sprung}
        d="M0 0H-24"
        stroke="#b23a26"
        stroke-width="2.6"
      />
    </g>
    <rect
      x="-17"
      width="34"
      height="7"
      rx="2"
      fill="#a3a39c"
      stroke="#5f5f5a"
      stroke-width="0.7"
      transform="rotate({degrees})"
    />
  </g>
}
