// Someone in a space, and the room that they're in.

import ./geometry/basics { Point }
import ./layout { Layout, RoomId }

// Use a viewer only with the space that it came from.
pub type Viewer { pub readonly room: RoomId, pub readonly position: Point }

// Places a viewer in whichever of these rooms the position is deepest inside.
internal fn Viewer.place(layout: Layout, rooms: [RoomId], position: Point) -> Viewer? {
  Viewer { room: try layout.best_room(rooms, position), position }
}
