// Replacing the whole network with an example or a file, and downloading it.
import browser
import widgets/dialog
import widgets/toasts
import ../examples { Example }
import ../rules/network { Network }
import ../rules/sheet
import ./focus
import ./workspace

// A full network takes a small part of this.
const largest_file = 1_000_000

pub live is_example = Example.all.any(it => it.network() == workspace.network)

pub action start_from(next: Network, skipped_columns: List<Text> = []) {
  skip if running

  if not @is_example and not workspace.network.mirrors.is_empty() {
    detail = "Undo can bring it back for a while, but not once you close or reload this page, or make a change in another tab. To keep it for good, download it first."
    if not await dialog.confirm("Replace your tree?", detail: detail, accept: "Replace") { return }
  }

  workspace.change_to(next)
  focus.start_over()
  if not skipped_columns.is_empty() { tell_of(skipped_columns) }
}

pub action open_file(file: File) {
  skip if running

  if Files.size(file) > largest_file { return refuse("It's too large to be a list of mirrors.") }
  text = await Files.read_text(file) else return refuse("It isn't UTF-8 text.")
  contents = sheet.read(text) catch problem { return refuse(problem.reason) }
  start_from(contents.network, skipped_columns: contents.skipped_columns)
}

fn tell_of(skipped_columns: [Text]) {
  count = skipped_columns.size.with_noun("column", "columns")
  notice = "Opened the file, but skipped {count}: {skipped_columns.join(", ")}."
  toasts.show(notice, kind: :warning, duration: 20s)
}

fn refuse(reason: Str) {
  toasts.show("That file wasn't opened. {reason}", kind: :error, duration: 20s)
}

pub fn download() {
  Files.download(File([sheet.write(workspace.network)], "mirrors.csv"))
}
