// Holds something over a place in the desert, as the map is moved.
import shading { Vec2 }
import ./picture

pub view Pinned(at: Vec2, children: view()) {
  live pixel = picture.camera.to_window(at)

  <div class="pinned" style.left="{@pixel.x}px" style.top="{@pixel.y}px">children()</div>
}
