import icons { Icon }
import widgets/toasts
import ./views/workbench { Workbench }

view Page() {
  <div class="app">
    <header class="masthead">
      <h1><Icon name={icons.clipboard_list}/>"Paper Questionnaire Writer"</h1>
    </header>
    <Workbench/>
    <toasts.ToastList/>
  </div>
}
