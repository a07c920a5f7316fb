import icons { Icon }
import uploads
import widgets/menus
import ../examples { Example }
import ../state/library
import ../state/workspace
import ./help { Help }

pub view Toolbar() {
  var shows_help = false

  <div class="row toolbar">
    <button
      class="ghost icon"
      aria-label="Undo"
      data-tip="Undo"
      disabled={not workspace.can_undo}
      on.click={workspace.step_back()}
    >
      <Icon name={icons.undo_2}/>
    </button>
    <button
      class="ghost icon"
      aria-label="Redo"
      data-tip="Redo"
      disabled={not workspace.can_redo}
      on.click={workspace.step_forward()}
    >
      <Icon name={icons.redo_2}/>
    </button>
    <NewMenu/>
    <uploads.FileButton
      class="ghost"
      aria-label="Open CSV"
      accept=".csv,text/csv"
      multiple={false}
      on.files={for file in value { library.open_file(file) }}
    >
      <Icon name={icons.folder_open}/>
      <span class="wide-only">"Open CSV"</span>
    </uploads.FileButton>
    <button class="ghost" aria-label="Download CSV" on.click={library.download()}>
      <Icon name={icons.download}/>
      <span class="wide-only">"Download CSV"</span>
    </button>
    <button
      class="ghost icon"
      aria-label="How it works"
      data-tip="How it works"
      on.click={@shows_help = true}
    >
      <Icon name={icons.info}/>
    </button>
  </div>
  if @shows_help { <Help on.close={@shows_help = false}/> }
}

view NewMenu() {
  <menus.Menu class="ghost">
    view label() { <Icon name={icons.file_plus}/> "New" }
    <menus.MenuItem on.click={library.start_from(examples.empty())}>"An empty tree"</menus.MenuItem>
    <hr/>
    for example in Example.all {
      <menus.MenuItem on.click={library.start_from(example.network())}>
        {example.title}
      </menus.MenuItem>
    }
  </menus.Menu>
}
