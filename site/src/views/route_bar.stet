// The bar above the form, which sums up the sample interview and maps its route.
import icons { Icon }
import ../paper/layout { lay_out, number }
import ../state/sample
import ../text/questionnaire { Questionnaire }
import ../trace/standing { progress, standing_of }

pub view RouteBar(questionnaire: Questionnaire) {
  live stops = lay_out(questionnaire).map(block => block.stop)

  <div class="route-bar">
    <p class="progress" role="status">{progress(sample.route)}</p>
    <button class="small" on.click={sample.choose_at_random()}>
      <Icon name={icons.dices}/>"Random"
    </button>
    <button class="small ghost" disabled={sample.route.stops.is_empty()} on.click={sample.clear()}>
      "Clear"
    </button>
    <nav aria-label="Route">
      for stop in @stops key stop {
        standing = standing_of(sample.route, stop)
        <button
          id="station-{number(stop)}"
          class="plain station {standing.name}"
          class.check={stop is :check(_)}
          aria-label="Show {number(stop)}, {standing.name}"
          on.click={sample.scroll_to(stop)}
        >
          {number(stop)}
        </button>
      }
    </nav>
  </div>
}
