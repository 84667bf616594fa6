// Where things go in the portrait, which is 1000 units wide and 570 high.
import ./coats { Coat }
import ./scene { Spot }
import ./wardrobe { Children, Rank }

pub const attic_floor_y = 140.0

const floor_y = 528.0

// A body is drawn this long, from the neck to the soles, and then scaled.
const body_length = 200.0

pub data Point { x: F64, y: F64 }

pub fn Point.moved(self, dx: F64, dy: F64) -> Point { Point { x: @x + dx, y: @y + dy } }

// A drawing's origin and its scale. The origin of a body or a coat is the neck.
pub data Pose { x: F64, y: F64, scale: F64 }

fn scale_for(size: Int) -> F64 { 0.52 + 0.054 * F64(size) }

pub fn body_pose(rank: Rank, size: Int) -> Pose {
  scale = scale_for(size)
  Pose { x: 108.0 + 196.0 * F64(rank), y: floor_y - body_length * scale, scale }
}

// Heads grow more slowly than bodies, which is what makes the little ones look little.
pub fn head_pose(rank: Rank, size: Int) -> Pose {
  Pose { ..body_pose(rank, size), scale: 0.86 + 0.018 * F64(size) }
}

pub fn above_head(rank: Rank, size: Int) -> Point {
  head = head_pose(rank, size)
  Point { x: head.x, y: head.y - 76.0 * head.scale - 16.0 }
}

pub fn coat_pose(children: Children, coat: Coat, spot: Spot) -> Pose {
  match spot {
    :on(rank) => {
      body = body_pose(rank, children[rank].size)

      // A poor fit is exaggerated, so that it shows at a glance.
      room = children[rank].room_in(coat).clamp(-2, 2)
      Pose { ..body, scale: body.scale * (1.0 + F64(room) * if room < 0 { 0.13 } else { 0.09 }) }
    }
    :above(rank) => {
      body = body_pose(rank, children[rank].size)
      Pose { x: body.x, y: body.y - 170.0, scale: 0.7 }
    }
    :wash => Pose { x: 162.0, y: 34.0, scale: 0.22 + 0.04 * F64(coat.size) }
    :attic(hook, hooks) => {
      gap = min(88.0, 640.0 / F64(hooks))
      Pose { x: 304.0 + gap * F64(hook), y: 46.0, scale: 0.4 + 0.017 * F64(coat.size) }
    }
  }
}
