// The bar along the top of the page.
import icons { Icon }
import ../state/commands
import ../state/script

pub view Toolbar() {
  <header class="masthead">
    <h1><Icon name={icons.clipboard_list}/>"Paper Questionnaire Writer"</h1>
    <button
      class="ghost icon"
      aria-label="Undo"
      data-tip="Undo"
      disabled={not script.can_undo}
      on.click={commands.run(:undo)}
    >
      <Icon name={icons.undo_2}/>
    </button>
    <button
      class="ghost icon"
      aria-label="Redo"
      data-tip="Redo"
      disabled={not script.can_redo}
      on.click={commands.run(:redo)}
    >
      <Icon name={icons.redo_2}/>
    </button>
  </header>
}
