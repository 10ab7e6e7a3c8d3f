// A bather's face, name and strength.
import browser
import ./paint/portrait
import ./rules/bathers { Bather }

pub view Tag(bather: Bather) {
  <span class="tag">
    <Portrait bather={bather}/>
    <span class="name">{bather.title}</span>
    <span class="strength" title="Strength {bather.strength} of 10">{bather.strength}</span>
  </span>
}

view Portrait(bather: Bather) {
  <canvas
    class="portrait"
    key={bather.name}
    width="96"
    height="96"
    aria-hidden="true"
    on.mount={paint(element, bather)}
  ></canvas>
}

fn paint(canvas: HTMLCanvasElement, bather: Bather) {
  if canvas.get_context("2d") is some(pen) { portrait.paint(pen, bather, F64(canvas.width)) }
}
