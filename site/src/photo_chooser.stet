// The control with which a painter adds a photo of their painting.
import browser
import uploads

// This is enough to see the brushwork, and small enough for a wall of them to load on a phone.
const longest_side = 2_000.0

pub view PhotoChooser(edit photo: File?, edit is_preparing: Bool) {
  var is_unreadable = false

  action choose(files: List<File>) {
    restart if running

    file = copy (files.first() else return)
    @is_preparing = true
    prepared = await redrawn(file) catch _ { none }
    (@is_preparing, @is_unreadable) = (false, prepared is none)
    if prepared is not none { @photo = prepared }
  }

  <uploads.DropZone class="empty" on.files={choose(value)}>
    if @photo is some(file) {
      <img file={file} alt="The photo that you chose"/>
      <button type="button" class="small" on.click={@photo = none}>"Remove the photo"</button>
    } else {
      <p>"Drop a photo here, if you have one."</p>
      <uploads.FileButton class="small" accept="image/*" multiple={false} on.files={choose(value)}>
        "Choose a photo"
      </uploads.FileButton>
    }
    if @is_unreadable {
      <p class="danger" role="alert">"That file isn't a picture that this browser can read."</p>
    }
  </uploads.DropZone>
}

// Drawing it afresh makes it smaller, and leaves behind its name and where it was taken.
fn redrawn(original: File) -> File? {
  bitmap = await window.create_image_bitmap(original)
  scale = min(1.0, longest_side / F64(max(bitmap.width, bitmap.height)))
  width = max(1.0, (F64(bitmap.width) * scale).round())
  height = max(1.0, (F64(bitmap.height) * scale).round())

  canvas = OffscreenCanvas(width, height)
  pen = try canvas.get_context("2d")
  pen.image_smoothing_quality = :high
  pen.fill_style = "white"  // A JPEG can't be transparent.
  pen.fill_rect(0, 0, width, height)
  pen.draw_image(bitmap, 0, 0, width, height)
  jpeg = await canvas.convert_to_blob(quality: 0.88, type: "image/jpeg")
  browser.File([jpeg], "painting.jpg", type: "image/jpeg")
}
