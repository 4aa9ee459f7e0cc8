import icons { Icon }
import extra/panes { Pane, Panes }
import widgets/toasts
import ./views/editor { Editor }
import ./views/preview { Preview }

const side_by_side = [Pane { label: "Text", least: 320 }, Pane { label: "Form", least: 400 }]

view Page() {
  <div class="app">
    <header class="masthead">
      <h1><Icon name={icons.clipboard_list}/>"Paper Questionnaire Writer"</h1>
    </header>
    <main>
      <Panes panes={side_by_side}>
        view pane(index) {
          if index == 0 { <Editor/> } else { <Preview/> }
        }
      </Panes>
    </main>
    <toasts.ToastList/>
  </div>
}
