// The pictures on the submission.
import ../model/camera { Pixel }
import ../model/dimensions { Dimension, baseline_above, baseline_under }
import ../model/drawings { Drawing, Framing }
import ../model/elevations { elevations }
import ../model/portrait { portrait_camera, portrait_height, portrait_width }
import ../model/scene { Scene }
import ../model/site_plan { site_plan }
import ../model/space
import ../rules/property { Property }
import ../state/design
import ./shapes { Legend, Model, Shapes }

pub view Portrait() {
  live scene = Scene(design.property, design.addition, design.findings, [])

  camera = portrait_camera(design.property, design.addition)

  <figure class="portrait">
    <svg
      viewBox="{-portrait_width / 2.0} {-portrait_height / 2.0} {portrait_width} {portrait_height}"
      role="img"
      aria-label="The house with its addition"
    >
      <Model scene={@scene} camera={camera} lot={design.property.lot()}/>
    </svg>
    <Legend paints={@scene.breach_paints}/>
  </figure>
}

pub view Drawings() {
  live setbacks = design.project.guidelines.filter(rule => rule.kind == :setback)
  live whole = Scene(design.property, design.addition, design.findings, @setbacks)

  // A shed in the foreground would hide the wing.
  live house_alone =
    Scene(Property { ..design.property, structures: [] }, design.addition, design.findings, [])

  plan = site_plan(design.property, design.addition)

  <div class="drawings">
    <Figure drawing={plan}>
      <Model scene={@whole} camera={plan.framing.camera} lot={design.property.lot()}/>
    </Figure>
    for index, drawing in elevations(design.property, design.addition, design.project.guidelines)
        key index {
      <Figure drawing={drawing}>
        Framing { camera, width, .. } = drawing.framing
        ground = camera.project(space.point(0, 0, 0)).y
        <Shapes shapes={@house_alone.standing_shapes(camera)}/>
        <line class="ground" x1={-width} x2={width} y1={ground} y2={ground}/>
      </Figure>
    }
  </div>
}

view Figure(drawing: Drawing, children: view()) {
  Framing { width, height, .. } = drawing.framing

  <figure class="drawing">
    <svg
      viewBox="{-width / 2.0} {-height / 2.0} {width} {drawing.height_with_key()}"
      role="img"
      aria-label={drawing.title}
    >
      children()
      for index, limit in drawing.limit_lines key index {
        <Line purpose={limit.kind.name} from={limit.from} to={limit.to}>
          if limit.label is some(label) { <text y={baseline_above}>{label}</text> }
        </Line>
      }
      for index, dimension in drawing.dimensions key index {
        <DimensionLine dimension={dimension}/>
      }
      for line in drawing.key_lines { <text y={line.baseline}>{line.text}</text> }
    </svg>
    <figcaption>{drawing.title}</figcaption>
  </figure>
}

view DimensionLine(dimension: Dimension) {
  half = dimension.length() / 2.0

  <Line purpose="dimension" from={dimension.from} to={dimension.to}>
    // There's a tick across each end.
    <path d="M{-half} -4v8M{half} -4v8"/>
    match dimension.place {
      :above => <text y={baseline_above}>{dimension.figure}</text>
      :under => <text y={baseline_under}>{dimension.figure}</text>
      :in_key => {}
    }
  </Line>
}

// A line and its children are laid along the x axis and then turned into place, so that its
// lettering runs along it.
view Line(purpose: Str, from: Pixel, to: Pixel, children: view()) {
  half = from.distance_to(to) / 2.0
  angle = ((to.y - from.y).atan2(to.x - from.x).to_degrees() + 90.5).floor_mod(180.0) - 90.5

  <g
    data-purpose={purpose}
    transform="translate({(from.x + to.x) / 2.0} {(from.y + to.y) / 2.0}) rotate({angle})"
  >
    <path d="M{-half} 0H{half}"/>
    children()
  </g>
}
