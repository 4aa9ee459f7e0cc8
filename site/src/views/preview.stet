// The form on its desk.
import ./route_bar { RouteBar }
import ./sheet { Sheet }
import ../state/script
import ../text/questionnaire { Questionnaire }

pub view Preview() {
  // A condition is refused for as long as it's half typed. The last form stays in place meanwhile,
  // faded and never printed, so that the author doesn't lose their place.
  var last_accepted: Questionnaire? = none

  task remember {
    restart on script.text

    if script.accepted is some(questionnaire) { @last_accepted = questionnaire }
  }

  <div class="preview">
    if script.accepted is some(questionnaire) {
      <RouteBar questionnaire={questionnaire}/>
    } else {
      <p class="refusal">
        <strong class="danger">"This text is refused. "</strong>
        "Fix {script.problems.size.with_noun("problem", "problems")} in it to get a form that you can print."
      </p>
    }
    <div class="desk">
      if (script.accepted else @last_accepted) is some(questionnaire) {
        <div class.stale={script.is_refused} inert={script.is_refused}>
          <Sheet questionnaire={questionnaire}/>
        </div>
      }
    </div>
  </div>
}
