// A board, laid out for painting. It's worked out again whenever a trail changes.
import ../rules/board { Board }
import ../rules/grid { Square }
import ./patches { Patch, patches_of }
import ./track { Bend, bends_of }

// One square of a trail. `patch` is a position in the scene's patches.
pub data Stretch { patch: Int, bend: Bend }

pub data Scene { patches: List<Patch>, address: List<Square>, tracks: List<List<Stretch>> }

pub fn Scene.of(board: Board) -> Scene {
  patches = patches_of(board.parcel)
  tracks = board.trails.map(trail => {
    bends = bends_of(board.parcel.shape, trail)
    List.filled_by(trail.size, i => Stretch { patch: patch_at(patches, trail[i]), bend: bends[i] })
  })

  Scene { patches, address: board.parcel.address, tracks }
}

pub fn Scene.squares(self) -> List<Square> { @patches.map(patch => patch.square) }

fn patch_at(patches: [Patch], square: Square) -> Int {
  patches.find_where(patch => patch.square == square) else panic("trails stay on the paper")
}

// Where a snail is when it has crawled `distance` squares from the middle of its first. This gives
// the stretch, and how far along that it is.
pub fn Scene.place_of(self, snail: Int, distance: F64) -> (Stretch, F64) {
  index = distance.round().to_int_clamped(0, @tracks[snail].size - 1)
  (@tracks[snail][index], distance - F64(index) + 0.5)
}
