import browser
import json
import uploads
import widgets/dialog
import widgets/toasts
import ../desk
import ../rules/changes { Change }
import ../rules/directory { Directory }
import ../rules/problems
import ../rules/workspace { Workspace }
import ../sample { sample_workspace }

const empty_workspace = Workspace { directory: Directory {}, changes: [Change { id: 0 }] }

action replace_all(question: Text, workspace: Workspace) {
  skip if running

  detail =
    "This replaces all the volunteers, rules and changes that are saved here, and the register."
  if await dialog.confirm(question, detail: detail, accept: "Replace", is_destructive: true) {
    desk.replace_workspace(workspace)
    toasts.show(
      "The directory now has {desk.directory.people.size.with_noun("volunteer", "volunteers")}."
    )
  }
}

action open_file(file: File) {
  queue if running

  text = await Files.read_text(file)
  match problems.read_workspace(text else "") {
    some(workspace) => replace_all("Open this backup?", workspace)
    none =>
      toasts.show("That file is damaged, or isn’t a backup. Nothing has changed.", kind: :error)
  }
}

fn download() {
  Files.download(File([json.encode(desk.workspace)], "reviewers-{desk.today}.json"))
}

fn download_unreadable() {
  for at, text in desk.unreadable_texts() {
    Files.download(File([text], "reviewers-unreadable-{at + 1}.json"))
  }
}

pub view Backup() {
  var has_unreadable = not desk.unreadable_texts().is_empty()

  task notice_unreadable {
    run while desk.is_unreadable

    @has_unreadable = true
  }

  <section class="paper">
    <hgroup class="section-title">
      <h2>"Your records"</h2>
      <p>"They’re kept in this browser alone. Everyone in the sample is invented."</p>
    </hgroup>
    <div class="row">
      <button on.click={download()}>"Download a backup"</button>
      <uploads.FileButton
        accept=".json"
        multiple={false}
        on.files={for file in value { open_file(file) }}
      >
        "Open a backup"
      </uploads.FileButton>
      <button class="ghost" on.click={replace_all("Start empty?", empty_workspace)}>
        "Start empty"
      </button>
      <button class="ghost" on.click={replace_all("Restore the sample?", sample_workspace)}>
        "Restore the sample"
      </button>
    </div>
    if @has_unreadable {
      <p class="notice">
        "Some earlier records couldn’t be read. Once they’re mended, they can be opened as a backup. "
        <button class="link" on.click={download_unreadable()}>
          "Download the unreadable records"
        </button>
      </p>
    }
  </section>
}
