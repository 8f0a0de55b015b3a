import ../model/scene { Shape }

pub view Shapes(shapes: [Shape]) {
  <g stroke-linejoin="round">
    for index, shape in shapes key index {
      (red, green, blue) = shape.color
      <path
        d={shape.path}
        data-paint={shape.paint.name}
        fill="rgb({red} {green} {blue} / {shape.paint.opacity})"
        stroke="rgb({red} {green} {blue})"
        stroke-width={shape.paint.bleed}
      />
    }
  </g>
}
