// Moves the camera. The player's hand moves it at once, and anything else sets a goal to ease to.
import math { pi }
import vectors { vec2, vec3 }
import ../rules/grid { Side }
import ./camera { Camera }
import ./pose { Point, Rotation, Vector, about, direction, quarter_turn }

// Each second, the gap to the goal shrinks by e to this power.
const easing_rate = 6.5
const closest_zoom = 2.5

// `home` is the goal before any zooming.
pub type Rig {
  pub readonly camera: Camera,
  pub readonly goal: Camera,
  home: Camera,
  zoom: F64 = 1.0,
}

pub fn Rig.new(home: Camera) -> Rig { Rig { camera: home, goal: home, home } }

// Eases to another home, and forgets any zoom.
pub fn Rig.aim(edit self, home: Camera) { self = Rig { camera: @camera, goal: home, home } }

// A `pivot` stays where it is on the canvas, so that the parcel can turn under the player's finger.
pub fn Rig.advance(edit self, seconds: F64, pivot: Vector? = none) {
  share = 1.0 - (-easing_rate * seconds).exp()
  before = @camera.rotation
  @camera.rotation = before.slerp(@goal.rotation, share)
  if pivot is some(place) {
    @camera.focus = place - @camera.rotation.inverse().rotate(before.rotate(place - @camera.focus))
  } else {
    @camera.focus = @camera.focus.mix(@goal.focus, share)
    @camera.extent = @camera.extent.mix(@goal.extent, share)
  }
}

// Rolls the parcel by an angle across the canvas and an angle down it.
pub fn Rig.roll(edit self, angles: Point) {
  axis = vec3(angles.y, angles.x, 0.0).normalize() else return
  @goal.rotation = @camera.rotation
  @turn(about(axis, angles.length()))
  @camera.rotation = @goal.rotation
}

// Slides what's shown by some squares across and down, but never right off the canvas.
pub fn Rig.slide(edit self, squares: Point) {
  offset = @goal.rotation.rotate(@goal.focus - @home.focus).xy() + vec2(-squares.x, squares.y)
  limit = (@home.extent - @goal.extent) / 2.0 + 1.0
  kept = offset.min(limit).max(-limit)
  @goal.focus = @home.focus + @goal.rotation.inverse().rotate(vec3(kept.x, kept.y, 0.0))
  @camera.focus = @goal.focus
}

// Adds a rotation to the goal, about the viewer's own axes.
pub fn Rig.turn(edit self, rotation: Rotation) {
  @goal.rotation = rotation.times(@goal.rotation).normalize() else @home.rotation
}

// Stands the parcel on whichever side is lowest, without changing which squares show.
pub fn Rig.straighten(edit self) {
  up = @upright_axis()
  @turn(about(direction(:front), up.x.atan2(up.y)))
}

pub fn Rig.spin(edit self, quarters: F64) { @turn(about(@upright_axis(), quarters * quarter_turn)) }

// Shows just the sides that were hidden.
pub fn Rig.flip(edit self) { @turn(about(direction(:right), pi)) }

pub fn Rig.zoom_by(edit self, factor: F64) {
  @zoom = (@zoom * factor).clamp(1.0, closest_zoom)
  @goal.extent = @home.extent / @zoom
}

// Takes another home but keeps the zoom, which closes in on `place`.
pub fn Rig.reframe(edit self, home: Camera, place: Vector) {
  @home = home
  @goal.extent = home.extent / @zoom
  @goal.focus = @home.focus.mix(place, 1.0 - 1.0 / @zoom)
}

// The parcel's axis that points most nearly up the canvas, as the viewer sees it. One that's seen
// nearly end-on doesn't count.
fn Rig.upright_axis(self) -> Vector {
  axes = Side.all.map(side => @goal.rotation.rotate(direction(side)))
  across = axes.filter(axis => axis.xy().length() > 0.55)
  across.min_by(axis => axis.x.atan2(axis.y).abs()) else panic("only one axis can be end-on")
}
