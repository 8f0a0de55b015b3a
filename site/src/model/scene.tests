import ../rules/fixtures { garage, garden_shed, ranch, ranch_wing, to_remove }
import ../rules/measurements { measurements }
import ../rules/project { Project }
import ../rules/property { Structure }
import ../rules/review { review }
import ../rules/wording { outcome_of, requirement_of }
import ./elevations { elevations }
import ./orbit { Orbit }
import ./site_plan { site_plan }
import ./space { point }

// A file can hold any project at all, however odd.
test "any project can be reviewed, worded and drawn" (project: Project, bearing: u8) {
  set_time_limit(120s)
  proposal = project.proposal()
  (property, guidelines) = (proposal.property, proposal.guidelines)
  addition = Addition(property.house, proposal.wing)
  findings = review(property, addition, guidelines)
  for finding in findings {
    expect not requirement_of(finding.guideline).is_empty()
    expect not outcome_of(finding, property, addition).is_empty()
  }

  removed_rows = if property.structures.any(it => it.is_to_be_removed) { 2 } else { 0 }
  expect measurements(property, addition).sum(group => group.rows.size) == 20 + removed_rows

  scene = Scene(property, addition, findings, guidelines)
  drawings = [site_plan(property, addition)] + elevations(property, addition, guidelines)
  cameras =
    drawings.map(it => it.framing.camera) + [Orbit { bearing: F64(bearing) }.camera(property)]
  for camera in cameras {
    shapes = scene.ground_shapes(camera) + scene.standing_shapes(camera)
    expect shapes.any(shape => shape.paint == :old_roof or shape.paint == :trim)

    // That rules out NaN and inf.
    expect shapes.all(shape => not shape.path.lower_ascii().contains("n"))
  }
}

fn picture(structures: List<Structure>, camera: Camera) -> List<Shape> {
  scene = Scene(Property { ..ranch, structures }, Addition(ranch.house, ranch_wing), [], [])
  scene.ground_shapes(camera) + scene.standing_shapes(camera)
}

test "a structure that's to be removed leaves its outline on the ground, and not even a shadow" {
  camera = Orbit { tilt: each(5.0, 26.0, 90.0) }.camera(ranch)
  shapes = picture([to_remove(garden_shed), garage], camera)
  walls = [point(24, 1020, 0), point(144, 1020, 0), point(144, 1164, 0), point(24, 1164, 0)]
  expect shapes.filter(it => it.paint == :removed).map(it => it.path) == [camera.path_round(walls)]
  expect shapes.filter(it => it.paint != :removed) == picture([garage], camera)
}

test "the wing hides an outline in the model, but not on the site plan" {
  plan = site_plan(ranch, Addition(ranch.house, ranch_wing))
  expect picture([to_remove(garage)], plan.framing.camera).last()?.paint == :removed
  shapes = picture([to_remove(garage)], Orbit {}.camera(ranch))
  expect shapes.first_where(it => it.paint is :removed | :new_wall | :old_wall)?.paint == :removed
}
