// The patterns of finished sheets, to look at again or to keep as pictures.
import browser
import ./level { SheetName }
import ./opening
import ./paint_frost { paint_pattern }
import ./sheet { Sheet }

// Each pattern takes a moment to draw, so only the latest are shown.
const shelf_size = 10

const thumbnail_pixels = 160
const picture_pixels = 2000

pub view Shelf() {
  live finished = opening.finished

  if not @finished.is_empty() {
    <section id="shelf">
      <h2>"{@finished.size.with_noun("sheet", "sheets")} frozen"</h2>
      <div>
        for done in @finished[..min(@finished.size, shelf_size)] key done.name.code() {
          <button
            class="plain"
            aria-label={done.name.title()}
            title={done.name.title()}
            on.click={opening.open(done.name)}
          >
            <canvas on.mount={paint_pattern(element, done.ice, thumbnail_pixels)}></canvas>
          </button>
        }
      </div>
    </section>
  }
}

pub action save_picture(name: SheetName, ice: Sheet) {
  skip if running

  canvas = document.create_element("canvas")
  paint_pattern(canvas, ice, picture_pixels)
  picture = await canvas.blob("image/png") else panic("the browser made no picture")
  Files.download(File([picture], "square-ice-{name.code()}.png", type: "image/png"))
}
