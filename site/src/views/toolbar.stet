// The buttons in the top bar, which act on the whole project.
import icons { Icon }
import ../project

pub view Toolbar() {
  <div class="row toolbar">
    <button
      class="ghost icon"
      aria-label="Undo"
      data-tip="Undo"
      disabled={not project.can_undo}
      on.click={project.undo_change()}
    >
      <Icon name={icons.undo_2}/>
    </button>
    <button
      class="ghost icon"
      aria-label="Redo"
      data-tip="Redo"
      disabled={not project.can_redo}
      on.click={project.redo_change()}
    >
      <Icon name={icons.redo_2}/>
    </button>
  </div>
}
