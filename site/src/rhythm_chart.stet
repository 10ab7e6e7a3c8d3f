// The chart of one line, and the key to it.
import browser
import ./game
import ./paint/chart
import ./paint/looks { look_of }

// The chart's width stands for this many seconds.
pub view RhythmChart(room: Size, seconds: Int) {
  <canvas
    class="chart"
    role="img"
    aria-label="Chart of the {game.shift.plans[room].room.title} line"
    on.mount={await keep_painted(element, room, seconds)}
  ></canvas>
}

// A chart has thousands of points, so it's painted only when it has changed.
fn keep_painted(canvas: HTMLCanvasElement, room: Size, seconds: Int) {
  pen = canvas.get_context("2d") else return
  var painted = (-1, 0, 0)
  loop {
    _ = await Window.next_frame()
    wanted =
      (Int(game.shift.logs[room].samples.size), Int(canvas.client_width), Int(canvas.client_height))
    if wanted != painted { chart.paint(pen, game.shift.logs[room], seconds) }

    painted = wanted
  }
}

pub view ChartKey() {
  <ul class="chart-key" aria-label="Key to the chart">
    for bather in game.shift.house.crew key bather.name {
      <li><i class="trail" style.background-color={look_of(bather).towel}></i>{bather.title}</li>
    }
    <li><i class="handover"></i>"handover"</li>
    <li><i class="bunching"></i>"bunching"</li>
    <li><b aria-hidden="true">"✕"</b>"fall"</li>
    <li><i class="change"></i>"line changed"</li>
    <li><i class="band mood-settling"></i>"settling"</li>
    <li><i class="band mood-rhythm"></i>"rhythm"</li>
    <li><i class="band mood-chaos"></i>"chaos"</li>
    <li><i class="band idle"></i>"idle or alone"</li>
  </ul>
}
