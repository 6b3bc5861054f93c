// One side of a highway, drawn to scale, with the traffic going from left to right.
import icons { Icon }
import ../../share/road { Direction, Km, Landmark, Route, Stretch, progress }
import ./layout { KindIcon }

// How far along the drawing a kilometer is. A closed request's stretch may lie beyond a highway
// that has been shortened since, so this stops at the ends.
pub fn percent_along(extent: Stretch, direction: Direction, km: Km) -> F64 {
  driven = progress(km, direction) - progress(extent.start(direction), direction)
  length = extent.length().units
  F64(driven.clamp(0, length) * 1000 / length) / 10.0
}

expect percent_along(Stretch { low: 20, high: 60 }, :up, 30) == 25.0
expect percent_along(Stretch { low: 20, high: 60 }, :down, 30) == 75.0
expect percent_along(Stretch { low: 20, high: 60 }, :up, 70) == 100.0

pub view Strip(
  route: Route,
  direction: Direction,
  landmarks: [Landmark] = [],
  stretch: Stretch? = none,
  entrance: Landmark? = none,
  searched: [Stretch] = [],
) {
  extent = route.extent

  <div class="strip">
    if not landmarks.is_empty() {
      <div class="marks" aria-hidden="true">
        for landmark in landmarks if landmark.sides.serves(direction) {
          <span
            style.left="{percent_along(extent, direction, landmark.km)}%"
            data-tip="{landmark.name}, km {landmark.km}"
          >
            <KindIcon kind={landmark.kind}/>
          </span>
        }
      </div>
    }
    <div class="asphalt" aria-hidden="true">
      if stretch is some(shaded) {
        <Band class="shade" extent={extent} direction={direction} stretch={shaded}/>
      }
      if entrance is some(way_in) {
        <span class="way-in" style.left="{percent_along(extent, direction, way_in.km)}%">
          <Icon name={icons.corner_up_right}/>
        </span>
      }
    </div>
    if not searched.is_empty() {
      <div class="searches">
        for i, covered in searched key i {
          <Band class="searched" extent={extent} direction={direction} stretch={covered}/>
        }
      </div>
    }
    <div class="ends">
      <span>"{route.toward(direction.opposite())} · km {extent.start(direction)}"</span>
      if not searched.is_empty() { <span class="danger">"Searched in vain"</span> }
      <span>"km {extent.end(direction)} · {route.toward(direction)} →"</span>
    </div>
  </div>
}

view Band(extent: Stretch, direction: Direction, stretch: Stretch, ...span) {
  from = percent_along(extent, direction, stretch.start(direction))
  to = percent_along(extent, direction, stretch.end(direction))
  <span style.left="{from}%" style.right="{(100.0 - to).round_to(1)}%" ...></span>
}
