import ../art/shapes { Point }
import ../state/viewpoint

// Draws its children in the street's coordinates, as the camera sees them.
pub view Layer(pace: F64 = 1.0, children: view()) {
  live origin = viewpoint.seen_from.at_pace(pace).project(viewpoint.frame, Point { x: 0.0, y: 0.0 })

  <g transform="translate({@origin.x} {@origin.y}) scale({1.0 / viewpoint.seen_from.pixel})">
    children()
  </g>
}
