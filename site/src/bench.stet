// The panel beside the rooms, with whoever isn't in a line.
import ./game
import ./holding
import ./lineup
import ./name_tag { Tag }

pub view Bench() {
  <section
    class="bench"
    class.aimed-at={
      holding.hold == :dragged and holding.landing is some(move) and move.to == :bench
    }
    aria-label="The bench"
  >
    <h2>"The bench"</h2>
    <lineup.Tags spot={:bench} label="On the bench"/>
    for latecomer in game.shift.latecomers() key latecomer.bather.name {
      <p class="latecomer">
        <Tag bather={latecomer.bather}/>
        <small>"here in {latecomer.arrives - game.shift.seconds()} s"</small>
      </p>
    }
  </section>
}
