// Saves and opens jobs as files, and exports the lists.
import browser
import csv
import json
import widgets/dialog
import widgets/toasts
import ./rules/job { Job }
import ./rules/listing { plugging_list }
import ./rules/sample { sample_job }
import ./rules/wear { Loss }
import ./viewpoint
import ./workspace

pub fn save_job() { download(json.encode(workspace.saved_job), "job.json") }

pub action open_file(file: File) {
  queue if running

  text = await Files.read_text(file)
  if json.try_decode<Job>(text else "") is some(job) {
    await open(job)
  } else {
    toasts.show("{Files.name(file)} isn’t a job that this page can read.", kind: :error)
  }
}

pub action open_sample() {
  skip if running

  await open(sample_job())
}

// The browser keeps only one job, so this asks before it replaces someone's own work.
fn open(job: Job) {
  seen = workspace.saved_job
  if seen != sample_job() {
    is_agreed = await dialog.confirm(
      "Replace {seen.tag} with {job.tag}?",
      detail: "This browser keeps one job at a time. To keep both, save this one to a file first.",
      accept: "Replace",
    )
    if not is_agreed { return }
  }

  workspace.replace_job(seen, job) catch refusal {
    toasts.show(refusal.message, kind: :error)
    return
  }

  viewpoint.start_afresh(:forecast)
}

// The row and the tube get a column each, since a spreadsheet would turn 3-4 into a date.
pub fn export_list() {
  var sheet = csv.Writer.for_people(',')
  sheet.write_row(["Row", "Tube", "Pass", "Earlier loss %", "Latest loss %", "Loss at shutdown %"])
  for entry in plugging_list(workspace.saved_job) {
    for number in [entry.id.row, entry.id.tube, entry.pass] { sheet.write_cell("{number}") }
    for loss in [entry.earlier, entry.latest, entry.at_shutdown] {
      sheet.write_cell(loss_cell(loss))
    }

    sheet.end_row()
  }

  download(sheet.take_text(), "plugging list{standing()}.csv")
}

fn standing() -> Str {
  if workspace.saved_accepter is not none { return " (sampled)" }
  if workspace.saved_review.is_ready() { "" } else { " (not ready)" }
}

// The headings are ones that the import takes, so the file can come back once it's filled in.
pub fn export_tubes_to_probe() {
  var sheet = csv.Writer.for_people(',')
  sheet.write_row(["Row", "Tube", "Wall loss %"])
  for probe in workspace.saved_review.to_probe {
    sheet.write_row(["{probe.id.row}", "{probe.id.tube}", ""])
  }

  download(sheet.take_text(), "tubes to probe.csv")
}

fn loss_cell(loss: Loss?) -> Text { "{loss else return ""}" }

fn download(text: Str, ending: Str) {
  Files.download(File([text], "{workspace.saved_job.tag} {ending}"))
}
