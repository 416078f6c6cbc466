import icons { Icon }
import widgets/menus
import ./commands
import ./document
import ./rules/job { Example, Job }
import ./sheet { SetupSheet }
import ./sketch

pub view TopBar() {
  var shows_sheet = false

  <header class="top-bar">
    <h1><Icon name={icons.locate_fixed}/><span>"Fixture Stops"</span></h1>
    <input
      class="job-name"
      aria-label="Part name"
      placeholder="Name this part"
      maxlength="60"
      disabled={sketch.is_open}
      value={document.current.name}
      on.change={document.replace_with(Job { ..document.current, name: value.trim() })}
    />
    <div class="actions">
      <button
        class="ghost icon"
        aria-label="Undo"
        data-tip="Undo"
        disabled={not commands.can_undo}
        on.click={commands.run(:undo)}
      >
        <Icon name={icons.undo_2}/>
      </button>
      <button
        class="ghost icon"
        aria-label="Redo"
        data-tip="Redo"
        disabled={not commands.can_redo}
        on.click={commands.run(:redo)}
      >
        <Icon name={icons.redo_2}/>
      </button>
      <menus.Menu class="ghost">
        view label() { "Examples" <Icon name={icons.chevron_down}/> }
        for example in Example.all {
          <menus.MenuItem on.click={commands.open(example.job())}>
            "{example.title}, which {example.fault}"
          </menus.MenuItem>
        }
      </menus.Menu>
      <button disabled={sketch.is_open} on.click={sketch.begin()}>
        <Icon name={icons.pen_tool}/>"Draw a part"
      </button>
      <button class="primary" disabled={sketch.is_open} on.click={@shows_sheet = true}>
        <Icon name={icons.printer}/>"Setup sheet"
      </button>
    </div>
  </header>
  if @shows_sheet {
    <SetupSheet job={document.current} on.close={@shows_sheet = false}/>
  }
}
