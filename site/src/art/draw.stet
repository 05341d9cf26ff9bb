// Puts drawings on the page.
import ../things { Thing }
import ./pictures { picture_of }
import ./shapes { Shape }

// This goes inside an <svg>.
pub view Paths(drawing: [Shape]) {
  for i, shape in drawing key i {
    <path
      d={shape.path}
      fill={shape.fill?.hex else "none"}
      stroke={shape.stroke?.hex else "none"}
      stroke-width={shape.width}
    />
  }
}

pub view Picture(thing: Thing) {
  <svg class="picture" viewBox="0 0 100 100" role="img" aria-label={thing.name}>
    <Paths drawing={picture_of(thing)}/>
  </svg>
}
