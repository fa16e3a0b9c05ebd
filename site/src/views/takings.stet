// Over the map, this counts the rain as it falls, and then floats each rent up from its plot.
import ../land/lattice { map_size }
import ../land/plots
import ../news { Rent }
import ../session
import ../words { money }

// How long a rent takes to float up and fade.
const float_time = 2400ms

pub view Takings() {
  if session.storm is some(storm) {
    <span class="gauge">"{storm.rainfall - session.game.board.rainfall} cm"</span>
  } else if session.news is some(news) {
    <Payouts rents={news.rents}/>
  }
}

view Payouts(rents: [Rent]) {
  var has_faded = false

  task fade {
    await sleep(float_time)
    @has_faded = true
  }

  if not @has_faded {
    for rent in rents {
      center = plots.all[rent.plot].center * (100.0 / map_size)
      <span
        class="payout"
        style.left="{50.0 + center.x}%"
        style.top="{48.0 + center.y}%"
        style.animation-duration="{float_time.ms()}ms"
      >
        "+{money(rent.amount)}"
      </span>
    }
  }
}
