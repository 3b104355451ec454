// The marks that a cartoonist adds. They're placed on the screen, in front of everything else.
import shading { Vec3, vec3 }
import ./canvas { Canvas, Ink }
import ./space { Place }

pub type Mark = exclamation | question | sparkle | shaking

// Draws a thin line through points that are relative to `at`.
pub fn stroke(edit frame: Canvas, at: Vec3, points: [Vec3], ink: Ink, radius: F32 = 0.4) {
  middle = vec3(at.x.floor() + 0.5, at.y.floor() + 0.5, 60)
  frame.line(frame.screen().times(Place { ..Place.identity(), at: middle }), points, ink, radius)
}

pub fn draw(edit frame: Canvas, mark: Mark, at: Vec3) {
  match mark {
    :exclamation => {
      stroke(edit frame, at, [vec3(0, 0, 0), vec3(0, 7, 0)], :yellow, radius: 1.1)
      stroke(edit frame, at, [vec3(0, -4, 0), vec3(0, -4, 0)], :yellow, radius: 1.1)
    }
    :question => {
      hook = [
        vec3(-3, 5, 0),
        vec3(-1, 7, 0),
        vec3(2, 7, 0),
        vec3(3, 4, 0),
        vec3(0, 2, 0),
        vec3(0, 0, 0),
      ]
      stroke(edit frame, at, hook, :yellow, radius: 0.9)
      stroke(edit frame, at, [vec3(0, -4, 0), vec3(0, -4, 0)], :yellow, radius: 1.1)
    }
    :shaking => for x in [F32(11), 14] {
      stroke(
        edit frame,
        at,
        [vec3(x - 2, x / 2, 0), vec3(x, 0, 0), vec3(x - 1, -x / 2, 0)],
        :yellow,
      )
    }
    :sparkle => {
      stroke(edit frame, at, [vec3(-3, 0, 0), vec3(3, 0, 0)], :yellow)
      stroke(edit frame, at, [vec3(0, -4, 0), vec3(0, 4, 0)], :yellow)
      stroke(edit frame, at, [vec3(0, 0, 0), vec3(0, 0, 0)], :white, radius: 1.5)
    }
  }
}
