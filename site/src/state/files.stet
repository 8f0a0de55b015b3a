// Starting over, and passing a project or a neighborhood's guidelines to someone else as a file.
import json { Json }
import storage
import widgets/toasts

import ../rules/example { blank, example }
import ../rules/guideline { Guideline }
import ../rules/project { Project }
import ./saving { change }

data GuidelinesFile { guidelines: List<Guideline> }

GuidelinesFile is Json { is_saved = true }

// This is more than a browser will keep of a project, so whatever was saved can be opened.
const largest_file = 20_000_000

// Undo doesn't outlast the page, so the last project that was replaced is saved too.
live replaced = storage.slot("replaced project", blank)

pub live can_bring_back = @replaced.found is not none

fn replace_project(project: Project, notice: Str) {
  // The example and the blank project are nobody's work.
  if not [project, example, blank].has(saving.project) { @replaced.set(saving.project) }
  change(it => it = project)
  toasts.show("{notice} Undo brings back what you had.")
}

pub fn start_blank(keeps_guidelines: Bool) {
  guidelines = if keeps_guidelines { saving.project.guidelines } else { blank.guidelines }
  replace_project(Project { ..blank, guidelines }, "Started a new project.")
}

pub fn load_example() { replace_project(example, "Loaded the example.") }

pub fn bring_back_replaced() {
  // This is a copy, since the project that it replaces takes its place in the slot.
  project = copy @replaced.value
  replace_project(project, "Brought back the project.")
}

pub fn save_project() { download(json.encode(saving.project), "house-addition.json") }

pub fn save_guidelines() {
  download(json.encode(GuidelinesFile { guidelines: saving.project.guidelines }), "guidelines.json")
}

fn download(text: Str, name: Str) {
  Files.download(Files.from_bytes(name, "application/json", text))
}

// Opens a whole project, or a file of guidelines.
pub action open_file(file: File) {
  queue if running

  text = await text_of(file)
  project = project_in(text) else return use_guidelines_in(text)
  replace_project(project, "Opened the project.")
}

// Takes only the guidelines, even from someone's whole project.
pub action open_guidelines(file: File) {
  queue if running

  use_guidelines_in(await text_of(file))
}

fn text_of(file: File) -> Text {
  if Files.size(file) <= largest_file { await Files.read_text(file) else "" } else { "" }
}

fn use_guidelines_in(text: Str) {
  guidelines = guidelines_in(text) else return toasts.show(
    "That isn't a project or guidelines saved from this page.",
    kind: :error,
  )

  count = guidelines.size.with_noun("guideline", "guidelines")
  replace_project(Project { ..saving.project, guidelines }, "Opened {count}.")
}

fn project_in(text: Str) -> Project? {
  project = try json.try_decode<Project>(text)
  if project.guidelines.any(rule => rule.is_too_long()) { none } else { project }
}

pub fn guidelines_in(text: Str) -> List<Guideline>? {
  if project_in(text) is some(project) { return project.guidelines }

  // This is strict, or a damaged project would be taken for a file of guidelines.
  found = json.decode_strict<GuidelinesFile>(text) catch _ { return none }
  if found.guidelines.any(rule => rule.is_too_long()) { none } else { found.guidelines }
}
