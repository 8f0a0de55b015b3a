// Draws a scene in SVG, and says what its colors mean.
import ../model/camera { Camera }
import ../model/paint { Paint }
import ../model/scene { Scene, Shape }
import ../model/signs { signs_round }
import ../rules/ground { Rect }

pub view Model(scene: Scene, camera: Camera, lot: Rect) {
  <Shapes shapes={scene.ground_shapes(camera)}/>
  for sign in signs_round(lot, camera) {
    <text class="sign" transform="matrix({sign.matrix})">{sign.text}</text>
  }
  <Shapes shapes={scene.standing_shapes(camera)}/>
}

pub view Shapes(shapes: [Shape]) {
  <g stroke-linejoin="round">
    for index, shape in shapes key index {
      (red, green, blue) = shape.color
      <path
        d={shape.path}
        data-paint={shape.paint.name}
        fill="rgb({red} {green} {blue} / {shape.paint.opacity})"
        stroke="rgb({red} {green} {blue})"
        stroke-width={shape.paint.bleed}
      />
    }
  </g>
}

pub view Swatch(paint: Paint) {
  (red, green, blue) = paint.channels()

  <svg class="swatch" viewBox="0 0 10 10" aria-hidden="true">
    <rect width="10" height="10" rx="2.5" fill="rgb({red} {green} {blue})"/>
  </svg>
}

// Names the warning colors among `paints`.
pub view Legend(paints: [Paint]) {
  <ul class="legend" aria-label="What the colors mean">
    <li><Swatch paint={:new_roof}/>"Addition"</li>
    for paint in paints {
      meaning = paint.meaning() else continue
      <li><Swatch paint={paint}/>{meaning}</li>
    }
  </ul>
}
