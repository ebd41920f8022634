// Opens examples and files, and saves the plan as a file.
import browser
import json
import widgets/toasts
import ../rules/plan { Plan }
import ./camera
import ./playback
import ./work

pub fn open(plan: Plan) {
  work.open(plan)
  camera.show_all()
  playback.show_worst()
  toasts.show("Opened “{plan.name}”. Undo brings back what you had.")
}

pub action open_file(file: File) {
  queue if running

  text = (await Files.read_text(file)) else ""
  match json.try_decode<Plan>(text) {
    some(plan) => open(plan)
    none => toasts.show("That file isn't a plan that this page can read.", kind: :error)
  }
}

pub fn download() {
  Files.download(File([json.encode(work.plan)], "{work.plan.name}.json"))
}

task warn_of_lost_plan {
  run while work.is_unreadable

  toasts.show(
    "The plan saved in this browser couldn't be read, so this is an example.",
    kind: :error,
    duration: 0s,
  )
}
