import ./text/example
import ./text/questionnaire { read_questionnaire }
import ./views/sheet { Sheet }

view Page() {
  <main>
    if read_questionnaire(example.water_and_nets) is :accepted(questionnaire) {
      <Sheet questionnaire={questionnaire}/>
    }
  </main>
}
