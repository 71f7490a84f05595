// The large picture of the vase.
import browser
import ./glazed { draw_glazed }
import ./scene
import ./surface
import ./workshop

pub view Stage() {
  var size = (0, 0)

  task repaint {
    restart on @size, workshop.design

    await next_draw()
    paint(document.element("canvas#stage"))
  }

  <div class="stage">
    <canvas
      id="stage"
      role="img"
      aria-label="The vase"
      on.mount={ResizeObserver(_ => @size = (element.client_width, element.client_height))
        .observe(element)}
    ></canvas>
  </div>
}

fn paint(canvas: HTMLCanvasElement) {
  picture = surface.prepare(canvas) else return
  (design, vase) = (workshop.design, workshop.vase)
  camera = scene.camera_for(picture, vase, 0.0, 0.0)
  scene.draw_room(picture)
  scene.draw_faces(picture.pen, camera, vase, :first, design.first.face, 1.0)
  scene.draw_wheel(picture.pen, camera, vase)
  draw_glazed(picture.pen, camera, vase, design.glaze)
}
