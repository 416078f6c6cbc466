// The bar along the top, with the part's name and whatever acts on the job as a whole.
import icons { Icon }
import uploads
import widgets/menus
import ./commands
import ./document
import ./help { Help }
import ./job_files
import ./rules/job { Example, Job }
import ./sheet { SetupSheet }
import ./sketch

pub view TopBar() {
  var shows_help = false

  <header class="top-bar">
    <h1><Icon name={icons.locate_fixed}/><span>"Fixture Stops"</span></h1>
    <input
      class="job-name"
      aria-label="Part name"
      placeholder="Name this part"
      maxlength="60"
      disabled={sketch.is_open}
      value={document.current.name}
      on.change={document.replace_with(Job { ..document.current, name: value.trim() })}
    />
    <div class="actions">
      <IconButton label="Undo" disabled={not commands.can_undo} on.click={commands.run(:undo)}>
        <Icon name={icons.undo_2}/>
      </IconButton>
      <IconButton label="Redo" disabled={not commands.can_redo} on.click={commands.run(:redo)}>
        <Icon name={icons.redo_2}/>
      </IconButton>
      <uploads.FileButton
        class="ghost icon"
        aria-label="Open a file"
        data-tip="Open a file"
        accept=".json"
        multiple={false}
        on.files={for file in value { job_files.open(file) }}
      >
        <Icon name={icons.folder_open}/>
      </uploads.FileButton>
      <IconButton label="Save as a file" disabled={sketch.is_open} on.click={job_files.download()}>
        <Icon name={icons.download}/>
      </IconButton>
      <EarlierMenu/>
      <IconButton label="Help" on.click={@shows_help = true}>
        <Icon name={icons.circle_question_mark}/>
      </IconButton>
    </div>
    <div class="actions main">
      <ExampleMenu/>
      <button disabled={sketch.is_open} on.click={sketch.begin()}>
        <Icon name={icons.pen_tool}/>"Draw a part"
      </button>
      <button class="primary" disabled={sketch.is_open} on.click={commands.run(:print)}>
        <Icon name={icons.printer}/>"Setup sheet"
      </button>
    </div>
  </header>
  if commands.shows_sheet {
    <SetupSheet job={document.current} on.close={commands.close_sheet()}/>
  }
  if @shows_help { <Help on.close={@shows_help = false}/> }
}

view IconButton(label: Str, children: view(), ...button) {
  <button class="ghost icon" aria-label={label} data-tip={label} ...>children()</button>
}

view EarlierMenu() {
  <menus.Menu
    class="ghost icon"
    aria-label="Earlier jobs"
    data-tip="Earlier jobs"
    disabled={document.earlier_jobs.is_empty()}
  >
    view label() { <Icon name={icons.history}/> }
    for index, job in document.earlier_jobs key index {
      <menus.MenuItem on.click={commands.open(job)}>{job.title()}</menus.MenuItem>
    }
  </menus.Menu>
}

view ExampleMenu() {
  <menus.Menu class="ghost">
    view label() { "Examples" <Icon name={icons.chevron_down}/> }
    for example in Example.all {
      <menus.MenuItem on.click={commands.open(example.job())}>
        "{example.title}, which {example.fault}"
      </menus.MenuItem>
    }
  </menus.Menu>
}
