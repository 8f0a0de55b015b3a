import ../rules/measurements { measurements }
import ../rules/project { Project }
import ../rules/review { review }
import ../rules/wording { outcome_of, requirement_of }
import ./drawings { elevations, site_plan }
import ./orbit { Orbit }

// A file can hold any project at all, however odd.
test "any project can be reviewed, worded and drawn" (project: Project, bearing: u8) {
  set_time_limit(120s)
  proposal = project.proposal()
  (property, guidelines) = (proposal.property, proposal.guidelines)
  addition = Addition(property.house, proposal.wing)
  findings = review(property, addition, guidelines)
  for finding in findings {
    expect not requirement_of(finding.guideline).is_empty()
    expect not outcome_of(finding, property, addition).is_empty()
  }

  removed_rows = if property.structures.any(it => it.is_to_be_removed) { 2 } else { 0 }
  expect measurements(property, addition).sum(group => group.rows.size) == 20 + removed_rows

  scene = Scene(property, addition, findings, guidelines)
  drawings = [site_plan(property, addition)] + elevations(property, addition, guidelines)
  cameras = drawings.map(it => it.camera) + [Orbit { bearing: F64(bearing) }.camera(property)]
  for camera in cameras {
    shapes = scene.ground_shapes(camera) + scene.standing_shapes(camera)
    expect shapes.any(shape => shape.paint == :old_roof or shape.paint == :trim)

    // That rules out NaN and inf.
    expect shapes.all(shape => not shape.path.lower_ascii().contains("n"))
  }
}
