import icons { Icon }
import widgets/menus

import ../rules/recipes { Recipe }
import ../state/pad
import ./reference { Reference }
import ./tune_all { TuneAllButton }

pub view Toolbar() {
  <div class="toolbar">
    <h2 class="caption">"Formula"</h2>
    <TuneAllButton/>
    <Reference/>
    <menus.Menu class="ghost small" disabled={pad.has_own_data}>
      view label() { "Examples" <Icon name={icons.chevron_down}/> }
      for recipe in Recipe.all {
        <menus.MenuItem on.click={pad.replace_text(recipe.formula)}>{recipe.title}</menus.MenuItem>
      }
    </menus.Menu>
    <button
      class="ghost small icon"
      aria-label="Undo"
      data-tip="Undo"
      disabled={not pad.can_undo}
      on.click={pad.step_back()}
    >
      <Icon name={icons.undo_2}/>
    </button>
    <button
      class="ghost small icon"
      aria-label="Redo"
      data-tip="Redo"
      disabled={not pad.can_redo}
      on.click={pad.step_forward()}
    >
      <Icon name={icons.redo_2}/>
    </button>
  </div>
}
