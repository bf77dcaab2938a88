import icons { Icon }
import widgets/dialog
import widgets/menus
import ../desk
import ../rules/changes { Change }
import ../rules/days { Days }
import ../rules/panels { Brief }
import ../wording
import ./fields { SubjectsField }
import ./typed_author { AuthorsField }

action ask_to_delete(change: Change) {
  skip if running

  if await dialog.confirm(
    "Delete “{change.name()}” and its picks?",
    accept: "Delete",
    is_destructive: true,
  ) {
    desk.remove_change(change)
  }
}

pub view ChangeForm() {
  <section class="paper change" aria-label="The change">
    <Docket/>
    if desk.sitting.appointment is some(appointment) {
      <Gist change={desk.change} days={appointment.days}/>
      <p class="muted locked">
        "Its panel has been appointed, so this change can’t be edited. "
        if appointment.is_in_force(desk.today) {
          "It can be deleted once its last day has gone by."
        }
      </p>
    } else {
      <Folder key={desk.change.id} change={desk.change}/>
      <DateNotices change={desk.change}/>
    }
  </section>
}

live finished_ids = desk.register.finished_changes(desk.today)

view Docket() {
  <div class="docket" role="group" aria-label="Changes">
    for change in desk.changes if change.id == desk.change.id or not @finished_ids.has(change.id) {
      <button
        class="ghost small entry"
        aria-pressed={change.id == desk.change.id}
        on.click={desk.open_change(change.id)}
      >
        {change.name()}
      </button>
    }
    <Finished/>
    <button
      class="small end"
      on.click={
        desk.start_change()
        Window.focus("title")
      }
    >
      <Icon name={icons.plus}/>"New change"
    </button>
    <button
      class="ghost icon small"
      aria-label="Delete this change"
      disabled={desk.register.holds_change(desk.change.id, desk.today)}
      on.click={ask_to_delete(desk.change)}
    >
      <Icon name={icons.trash}/>
    </button>
  </div>
}

view Finished() {
  live finished = desk.changes.filter(it => @finished_ids.has(it.id))

  if @finished.is_empty() { return }
  <menus.Menu class="ghost small finished">
    view label() {
      {@finished.size.with_noun("finished change")}
      <Icon name={icons.chevron_down}/>
    }
    for change in @finished {
      <menus.RadioItem
        class="finished-entry"
        checked={change.id == desk.change.id}
        on.click={desk.open_change(change.id)}
      >
        {change.name()}
      </menus.RadioItem>
    }
  </menus.Menu>
}

view Gist(change: Change, days: Days) {
  <p class="gist">
    "By {wording.names(desk.directory, change.brief.authors)}, on {wording.subjects(change.brief.subjects)}. "
    "The review is {wording.when(days)}."
  </p>
}

// On a phone the fields would fill the screen, so they start folded unless there's more to enter.
view Folder(change: Change) {
  var is_open = not desk.is_ready

  <div id="fields" class="fields" class.folded={desk.is_ready and not @is_open}>
    <Fields change={change}/>
  </div>

  // This is below the fields, so that they stay still as its words change.
  if desk.is_ready {
    <div class="cover">
      <Gist change={change} days={desk.days}/>
      <button
        class="small"
        aria-expanded={@is_open}
        aria-controls="fields"
        on.click={@is_open = not @is_open}
      >
        if @is_open { "Done" } else { "Edit" }
      </button>
    </div>
  }
}

view Fields(change: Change) {
  brief = change.brief

  <div class="particulars">
    <label>
      "Change"
      <input
        id="title"
        placeholder="What it’s called"
        value={change.title}
        on.input={desk.revise(Change { ..desk.change, title: value })}
      />
    </label>
    <label>
      "Review date"
      <input
        type="date"
        value={change.review_date else desk.today}
        on.change={desk.revise(Change { ..desk.change, review_date: value })}
      />
    </label>
    <label>
      "Last day"
      <input
        type="date"
        value={change.last_day}
        on.change={desk.revise(Change { ..desk.change, last_day: value })}
      />
    </label>
  </div>
  <AuthorsField brief={brief}/>
  <SubjectsField
    label="Subjects"
    chosen={brief.subjects}
    on.change={desk.set_brief(Brief { ..brief, subjects: value })}
  />
  <label class="muted">
    <input
      type="checkbox"
      checked={brief.allows_generalists}
      on.change={desk.set_brief(Brief { ..brief, allows_generalists: checked })}
    />
    "Allow reviewers who know none of these subjects"
  </label>
}

view DateNotices(change: Change) {
  if change.last_day is some(day) and not change.has_last_day(desk.today) {
    <p class="notice ignored" role="status">
      "The last day, {wording.day(day)}, is before the first, so it’s ignored. The review takes one day."
    </p>
  }
  if change.review_date is not none {
    <p class="notice dated">
      if change.has_gone_by(desk.today) and desk.days.count() > 1 {
        "The review date has gone by, so ties are judged from today to {wording.day(desk.days.last)}. "
      } else if change.has_gone_by(desk.today) {
        "The review date has gone by, so ties are judged as of today, {wording.day(desk.today)}. "
      } else {
        "Ties are judged {wording.judged(desk.days)}. "
      }
      <button class="link" on.click={desk.revise(Change { ..desk.change, review_date: none })}>
        "Follow today’s date"
      </button>
    </p>
  }
}
