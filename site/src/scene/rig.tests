import vectors { vec2 }
import ../rules/samples { doorstep }
import ./camera { Lens }

fn is_near(a: Vector, b: Vector) -> Bool { (a - b).length() < 0.00001 }

test "a pivot stays put while the parcel turns, and the parcel comes back to the middle after" {
  home = Camera.facing(doorstep())
  (pivot, size) = (vec3(2.0, 0.5, 1.0), vec2(600.0, 400.0))
  var rig = Rig(home)
  rig.spin(1.0)
  for _ in 0..20 { rig.advance(0.02, pivot: pivot) }
  expect (Lens(rig.camera, size).project(pivot) - Lens(home, size).project(pivot)).length() < 0.001
  expect not is_near(rig.camera.focus, home.focus)
  rig.advance(5.0)
  expect is_near(rig.camera.focus, home.focus)
}

test "straightening stands the parcel up, and shows the same sides" (across: i8, down: i8) {
  var rig = Rig(Camera.facing(doorstep()))
  rig.roll(vec2(F64(across), F64(down)) / 20.0)
  rig.straighten()
  expect rig.upright_axis().x.abs() < 0.00001
  expect is_near(rig.goal.toward_viewer(), rig.camera.toward_viewer())
}

test "a parcel that's straight isn't straightened again" {
  var rig = Rig(Camera.facing(doorstep()))
  rig.roll(vec2(0.1, 0.35))
  rig.straighten()
  once = rig.goal.rotation.rotate(direction(:top))
  rig.straighten()
  expect is_near(rig.goal.rotation.rotate(direction(:top)), once)
}

test "a place that's kept in frame stays put as the camera zooms in" {
  home = Camera.facing(doorstep())
  (place, size) = (vec3(2.0, 0.5, 1.0), vec2(600.0, 400.0))
  var rig = Rig(home)
  rig.zoom_by(2.0)
  rig.reframe(home, place)
  rig.advance(5.0)
  (before, after) = (Lens(home, size), Lens(rig.camera, size))
  expect after.scale.is_near(2.0 * before.scale, 0.001)
  expect (after.project(place) - before.project(place)).length() < 0.001
}

test "turning the parcel over looks at it from the opposite side" {
  var rig = Rig(Camera.facing(doorstep()))
  rig.flip()
  expect is_near(rig.goal.toward_viewer(), -rig.camera.toward_viewer())
}
