# doorways

A Stet package that works out which rooms of a 3D space may be visible, by narrowing the view
through each opening, and follows a viewer from room to room.
