// Loads examples and files, and saves the plan as a file.
import browser
import json
import storage
import widgets/toasts
import ../rules/plan { Plan }
import ../rules/shelf { Shelf, is_worth_keeping }
import ./camera
import ./playback
import ./work

live store = storage.slot("shelf", Shelf {})

pub live replaced_plans = @store.value.plans

pub fn load(take plan: Plan) {
  replaced = copy work.plan
  is_kept = is_worth_keeping(replaced)
  if is_kept { @store.change(it => it.add(replaced)) }

  work.load(plan)
  camera.show_all()
  playback.show_worst()
  way_back = if is_kept {
    "What you had is kept under Examples."
  } else {
    "Undo brings back what you had."
  }

  toasts.show("Opened “{plan.name}”. {way_back}")
}

pub action load_file(file: File) {
  queue if running

  text = (await Files.read_text(file)) else ""
  match json.try_decode<Plan>(text) {
    some(plan) => load(plan)
    none => toasts.show("That file isn't a plan that this page can read.", kind: :error)
  }
}

pub fn download() {
  Files.download(File([json.encode(work.plan)], "{work.plan.name}.json"))
}

task warn_of_lost_plan {
  run while work.is_unreadable

  toasts.show(
    "The plan saved in this browser couldn't be read, so this is an example.",
    kind: :error,
    duration: 0s,
  )
}
