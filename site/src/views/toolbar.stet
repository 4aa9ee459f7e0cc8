// The bar along the top of the page.
import icons { Icon }
import uploads
import widgets/menus
import ../state/commands
import ../state/files
import ../state/script
import ../text/example

pub view Toolbar() {
  <header class="masthead">
    <h1><Icon name={icons.clipboard_list}/>"Paper Questionnaire Writer"</h1>
    <button
      class="ghost icon"
      aria-label="Undo"
      data-tip="Undo"
      disabled={not script.can_undo}
      on.click={commands.run(:undo)}
    >
      <Icon name={icons.undo_2}/>
    </button>
    <button
      class="ghost icon"
      aria-label="Redo"
      data-tip="Redo"
      disabled={not script.can_redo}
      on.click={commands.run(:redo)}
    >
      <Icon name={icons.redo_2}/>
    </button>
    <FileButtons/>
    <button class="print" aria-label="Print" disabled={script.is_refused} on.click={Window.print()}>
      <Icon name={icons.printer}/>
      <span class="wide-only">"Print"</span>
    </button>
  </header>
}

view FileButtons() {
  <menus.Menu class="ghost" aria-label="New">
    view label() {
      <Icon name={icons.file_plus}/> <span class="wide-only">"New"</span>
    }
    <menus.MenuItem on.click={files.start_from(example.starter)}>"A short start"</menus.MenuItem>
    <menus.MenuItem on.click={files.start_from(example.water_and_nets)}>
      "The water and nets example"
    </menus.MenuItem>
  </menus.Menu>
  <uploads.FileButton
    class="ghost"
    aria-label="Open"
    data-tip="Open a text file"
    accept=".txt,text/plain"
    multiple={false}
    on.files={for file in value { files.open_file(file) }}
  >
    <Icon name={icons.folder_open}/>
    <span class="wide-only">"Open"</span>
  </uploads.FileButton>
  <button
    class="ghost"
    aria-label="Download"
    data-tip="Download the text"
    on.click={commands.run(:download)}
  >
    <Icon name={icons.download}/>
    <span class="wide-only">"Download"</span>
  </button>
}
