// Saving a job as a file, and opening one.
import browser
import json
import widgets/toasts
import ./commands
import ./document
import ./rules/job { Job }

pub fn download() {
  Files.download(File([json.encode(document.current)], "{document.current.title()}.fixture.json"))
}

pub action open(file: File) {
  queue if running

  text = await Files.read_text(file) else ""
  if json.try_decode<Job>(text) is some(job) {
    commands.open(job)
  } else {
    toasts.show(
      "That file isn't a fixture that this page can open. Nothing was changed.",
      kind: :error,
    )
  }
}
