import icons { Icon }
import widgets/menus
import ./document
import ./rules/job { Example, Job }

pub view TopBar() {
  <header class="top-bar">
    <h1><Icon name={icons.locate_fixed}/><span>"Fixture Stops"</span></h1>
    <input
      class="job-name"
      aria-label="Part name"
      placeholder="Name this part"
      maxlength="60"
      value={document.current.name}
      on.change={document.replace_with(Job { ..document.current, name: value.trim() })}
    />
    <div class="actions">
      <button
        class="ghost icon"
        aria-label="Undo"
        data-tip="Undo"
        disabled={not document.can_undo}
        on.click={document.step_back()}
      >
        <Icon name={icons.undo_2}/>
      </button>
      <button
        class="ghost icon"
        aria-label="Redo"
        data-tip="Redo"
        disabled={not document.can_redo}
        on.click={document.step_forward()}
      >
        <Icon name={icons.redo_2}/>
      </button>
      <menus.Menu class="ghost">
        view label() { "Examples" <Icon name={icons.chevron_down}/> }
        for example in Example.all {
          <menus.MenuItem on.click={document.replace_with(example.job())}>
            "{example.title}, which {example.fault}"
          </menus.MenuItem>
        }
      </menus.Menu>
    </div>
  </header>
}
