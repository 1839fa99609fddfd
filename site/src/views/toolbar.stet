// The buttons in the top bar, which act on the whole project.
import icons { Icon }
import uploads
import widgets/menus { Menu, MenuItem }
import ../commands
import ../project
import ../rules/economy { Economy }
import ../rules/sample
import ../game_commands

pub view Toolbar() {
  <div class="row toolbar">
    <button
      class="ghost icon wide-only"
      aria-label="Commands"
      data-tip="Commands and shortcuts"
      on.click={commands.open_palette()}
    >
      <Icon name={icons.command}/>
    </button>
    <button
      class="ghost icon"
      aria-label="Undo"
      data-tip="Undo"
      disabled={not project.can_undo}
      on.click={project.undo_change()}
    >
      <Icon name={icons.undo_2}/>
    </button>
    <button
      class="ghost icon"
      aria-label="Redo"
      data-tip="Redo"
      disabled={not project.can_redo}
      on.click={project.redo_change()}
    >
      <Icon name={icons.redo_2}/>
    </button>
    <uploads.FileButton
      class="ghost icon"
      aria-label="Open a file"
      data-tip="Open a file"
      accept=".json"
      multiple={false}
      on.files={for file in value { game_commands.open_file(file) }}
    >
      <Icon name={icons.folder_open}/>
    </uploads.FileButton>
    <button
      class="ghost icon"
      aria-label="Download"
      data-tip="Download"
      on.click={game_commands.download()}
    >
      <Icon name={icons.download}/>
    </button>
    <Menu class="ghost icon" aria-label="Economy">
      view label() { <Icon name={icons.ellipsis}/> }
      <MenuItem on.click={game_commands.replace_with(Economy())}>"Start an empty economy"</MenuItem>
      <MenuItem on.click={game_commands.replace_with(sample.economy())}>
        "Load the sample game"
      </MenuItem>
      <MenuItem on.click={game_commands.mark_shipped()}>"Mark the update as shipped"</MenuItem>
    </Menu>
  </div>
}
