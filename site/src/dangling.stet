// Whoever is dragged dangles from the pointer, above everything else on the page.
import browser
import ./holding
import ./name_tag { Tag }
import ./paint/portrait

pub view Dangling() {
  if holding.dragged is some(bather) {
    <div
      class="dangling by-{holding.part.name}"
      aria-hidden="true"
      style.left="{holding.pointer().x}px"
      style.top="{holding.pointer().y}px"
    >
      match holding.part {
        :body => <canvas
          width="200"
          height="260"
          on.mount={
            if element.get_context("2d") is some(pen) { portrait.paint_dangling(pen, bather) }
          }
        ></canvas>
        :tag => <Tag bather={bather}/>
      }
    </div>
  }
}
