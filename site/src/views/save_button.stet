// Saves a drawing that's on the page as a PNG, which is easier to send to a friend than an SVG.
import browser
import icons { Icon }
import widgets/toasts

// How many pixels the file has for each unit of the drawing.
const sharpness = 2

// Saves the <svg> whose id is "print".
pub view SaveButton(file_name: Str) {
  <button
    class="primary"
    on.click={await save_png(file_name) catch _ {
      toasts.show("This browser couldn't make the picture.", kind: :error)
    }}
  >
    <Icon name={icons.download}/>"Save picture"
  </button>
}

fn save_png(file_name: Str) {
  image = await print_as_image()
  (width, height) = (image.natural_width * sharpness, image.natural_height * sharpness)
  canvas = OffscreenCanvas(width, height)
  pen = canvas.get_context("2d") else panic("a new canvas has a 2D context")
  pen.draw_image(image, 0, 0, width, height)
  png = await canvas.convert_to_blob(type: "image/png")
  Files.download(File([png], file_name, type: "image/png"))
}

fn print_as_image() -> HTMLImageElement {
  source = XMLSerializer().serialize_to_string(document.element("svg#print"))
  address = address_of(source)
  image = Image()
  image.src = address
  await image.decode()
  URL.revoke_object_url(address)
  image
}

// An address for an SVG is an opt-out, since one could hold a script. This one has only numbers
// and the page's own words, and is only loaded as an image, where no script runs.
fn address_of(source: Str) -> browser.ObjectUrl {
  URL.any_create_object_url(Blob([source], type: "image/svg+xml"))
}
