import time { Date }
import widgets/dialog
import ../desk
import ../refusals
import ../rules/declarations { Declaration }
import ../rules/directory { Job, JointWork, Mentorship, PersonId }
import ../rules/edits { Edit }
import ../rules/period { Period }
import ../rules/spelling
import ../rules/ties { Kind }
import ../rules/workspace { Choice }
import ../wording
import ./fields { CompanyField, FormDialog, PeopleField }

// What the form holds for any kind of declaration. `name` is the company or the work.
data Answers {
  person: Choice,
  name: Text = "",
  partners: List<Choice> = [],
  typed_partner: Text = "",
  other: Choice? = none,
  role: Role = :mentee,
  from: Date? = none,
  until: Date? = none,
}

type Role = mentee | mentor

table Omission    | message: Str {
  no_start        | "Enter the first day."
  backwards       | "The last day can’t be before the first."
  no_other_person | "Choose the other person."
  unchosen_name   | "Choose the name that you typed from the list, or clear it."
}

fn choose(id: PersonId) -> Choice { desk.workspace.choose(id) }

fn answers_for(declared: Declaration, id: PersonId) -> Answers {
  dates = Answers {
    person: choose(id),
    from: declared.period().from,
    until: declared.period().until,
  }

  match declared {
    :employer(job) => Answers { ..dates, name: job.employer }
    :joint_work(work) => Answers {
      ..dates,
      name: work.title,
      partners: work.members.filter(it => it != id).map(it => choose(it)),
    }
    :mentoring(pair) if pair.mentor == id => Answers {
      ..dates,
      other: choose(pair.mentee),
      role: :mentor,
    }
    :mentoring(pair) => Answers { ..dates, other: choose(pair.mentor) }
  }
}

// Choosing another partner doesn't renew the earlier choices.
fn choose_all(ids: [PersonId], earlier: [Choice]) -> List<Choice> {
  ids.map(id => earlier.first_where(it => it.id == id) else choose(id))
}

fn Answers.chosen(self) -> List<Choice> {
  [@person] + if @other is some(other) { [other] } else { @partners }
}

fn Answers.declaration(self, kind: Kind) -> Declaration {
  id = @person.id
  from = @from else fail Omission.no_start
  if (@until else from) < from { fail Omission.backwards }
  if not spelling.looks_empty(@typed_partner) { fail Omission.unchosen_name }
  period = Period { from, until: @until }
  match kind {
    :employer => :employer(Job { person: id, employer: @name, period })
    :joint_work => :joint_work(JointWork {
      title: spelling.tidy(@name),
      members: (@partners.map(it => it.id) + [id]).sorted(),
      period,
    })
    :mentoring => {
      other = @other?.id else fail Omission.no_other_person
      (mentor, mentee) = if @role == :mentor { (id, other) } else { (other, id) }
      :mentoring(Mentorship { mentor, mentee, period })
    }
  }
}

// Adds a declaration for this person, or corrects the `original`.
pub view DeclarationForm(id: PersonId, kind: Kind, original: Declaration? = none, on.close) {
  var answers = original.map(it => answers_for(it, id)) else Answers { person: choose(id) }
  var problem: Text? = none
  live name = desk.directory.name(id)

  // Work that would still have two people without this one.
  live shared_work: JointWork? = if original is some(:joint_work(work)) and work.members.size >= 3 {
    work
  } else {
    none
  }

  fn finish(wanted: Edit) {
    @problem = desk.amend(wanted).map(refusals.not_saved)
    if @problem is none { on.close() }
  }

  fn save() {
    declared = @answers.declaration(kind) catch omission {
      @problem = omission.message
      return
    }

    chosen = @answers.chosen()
    finish(
      if original is some(was) {
        :correct(was, declared, chosen)
      } else {
        :declare(declared, chosen)
      }
    )
  }

  action withdraw() {
    skip if running

    was = original else return
    var detail =
      "Any tie that rests on it goes at once. If it has only ended, give it a last day instead."
    if was is :joint_work(work) {
      everyone = wording.names(desk.directory, work.members)
      detail = "“{work.title}” goes for everyone on it: {everyone}. {detail}"
    }

    if @shared_work is not none { detail += " Or cancel, and take just {@name} off it." }
    if await dialog.confirm(
      "Withdraw this declaration?",
      detail: detail,
      accept: "Withdraw",
      is_destructive: true,
    ) {
      finish(:withdraw(was))
    }
  }

  action take_off() {
    skip if running

    work = copy (@shared_work else return)
    others = wording.names(desk.directory, work.members.filter(it => it != id))
    if await dialog.confirm(
      "Take {@name} off “{work.title}”?",
      detail: "Their ties through it go at once. It keeps its title and dates, and {others} stay on it.",
      accept: "Take off",
      is_destructive: true,
    ) {
      finish(:take_off(work, @answers.person))
    }
  }

  <FormDialog
    title="{kind.label}: {@name}"
    problem={@problem}
    removal={if original is none { none } else { "Withdraw it" }}
    on.save={save()}
    on.remove={withdraw()}
    on.close={on.close()}
  >
    <Particulars id={id} kind={kind} answers={edit @answers}/>
    <div class="pair">
      <label>"First day" <input type="date" value={edit @answers.from}/></label>
      <label>"Last day, if any" <input type="date" value={edit @answers.until}/></label>
    </div>
    if kind == :joint_work {
      <small class="muted">"These dates apply to everyone on the work."</small>
    }
    if @shared_work is not none {
      <button type="button" class="take-off" on.click={take_off()}>
        "Take just {@name} off it"
      </button>
    }
  </FormDialog>
}

view Particulars(id: PersonId, kind: Kind, edit answers: Answers) {
  match kind {
    :employer => <CompanyField id="company" label="Company" name={edit @answers.name}/>
    :joint_work => {
      <label>"The work" <input autocomplete="off" value={edit @answers.name}/></label>
      <PeopleField
        id="partners"
        label="With"
        except={id}
        chosen={@answers.partners.map(it => it.id)}
        typed={@answers.typed_partner}
        on.type={@answers.typed_partner = value}
        on.change={@answers.partners = choose_all(value, @answers.partners)}
      />
    }
    :mentoring => <div class="pair">
      <label>
        "Role"
        <select value={edit @answers.role}>
          <option value="mentee">"Mentored by"</option>
          <option value="mentor">"Mentor to"</option>
        </select>
      </label>
      <label>
        "The other person"
        <select value={@answers.other?.id} on.change={@answers.other = value.map(it => choose(it))}>
          <option value="">"Choose…"</option>
          if @answers.other is some(gone) and not desk.directory.people.has(gone.id) {
            <option value={gone.id}>{desk.directory.name(gone.id)}</option>
          }
          for other in desk.everyone if other != id {
            <option value={other}>{desk.directory.name(other)}</option>
          }
        </select>
      </label>
    </div>
  }
}
