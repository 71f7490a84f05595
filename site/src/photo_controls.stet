// The controls that put a photo behind a silhouette, and line it up.
import icons { Icon }
import uploads
import ./design { Side }
import ./photos
import ./slider { Slider }

pub view PhotoButton(side: Side) {
  if photos.by_side.has(side) {
    <button class="small" on.click={photos.remove(side)}>
      <Icon name={icons.x}/>"Remove the photo"
    </button>
  } else {
    <uploads.FileButton
      class="small"
      accept="image/*"
      multiple={false}
      on.files={for file in value { photos.open(side, file) }}
    >
      <Icon name={icons.camera}/>"Trace a photo"
    </uploads.FileButton>
  }
}

pub view PhotoDials(side: Side) {
  photo = photos.by_side.get(side) else return

  <div role="group" aria-label="Photo">
    <h2>"Photo"</h2>
    <small class="muted">
      "Drag it, or use the arrow keys on it, until its eye and chin line up with the outline. "
      "It stays on this device."
    </small>
    <Slider
      label="Zoom"
      amount={photo.zoom}
      low={50}
      high={500}
      reading="{photo.zoom}"
      on.slide={photos.change(side, it => it.zoom = value)}
    />
    <Slider
      label="Straighten"
      amount={photo.degrees}
      low={-30}
      high={30}
      reading="{photo.degrees}°"
      on.slide={photos.change(side, it => it.degrees = value)}
    />
    <label>
      <input
        type="checkbox"
        checked={photo.is_flipped}
        on.change={photos.change(side, it => it.is_flipped = checked)}
      />
      "Flip it to face left"
    </label>
  </div>
}
