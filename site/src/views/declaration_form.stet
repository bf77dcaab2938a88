import time { Date }
import widgets/dialog
import ../desk
import ../refusals
import ../rules/declarations { Declaration }
import ../rules/directory { Job, JointWork, Mentorship, PersonId }
import ../rules/edits { Edit, Refusal }
import ../rules/period { Period }
import ../rules/spelling
import ../rules/ties { Kind }
import ../rules/workspace { Choice }
import ../wording
import ./fields { CompanyField, FormDialog, PeopleField }
import ./joint_work { TakeOffButton }

// What the form holds for any kind of declaration. `name` is the company or the work.
data Answers {
  person: Choice,
  name: Text = "",
  partners: List<Choice> = [],
  typed_partner: Text = "",
  other: Choice? = none,
  role: Role = :mentee,
  from: Date? = none,
  until: Date? = none,
}

type Role = mentee | mentor

table Omission    | message: Str {
  no_start        | "Enter the first day."
  backwards       | "The last day can’t be before the first."
  no_other_person | "Choose the other person."
  unchosen_name   | "Choose the name that you typed from the list, or clear it."
}

fn choose(id: PersonId) -> Choice { desk.workspace.choose(id) }

fn answers_for(declared: Declaration, id: PersonId) -> Answers {
  dates = Answers {
    person: choose(id),
    from: declared.period().from,
    until: declared.period().until,
  }

  match declared {
    :employer(job) => Answers { ..dates, name: job.employer }
    :joint_work(work) => Answers {
      ..dates,
      name: work.title,
      partners: work.members.filter(it => it != id).map(it => choose(it)),
    }
    :mentoring(pair) if pair.mentor == id => Answers {
      ..dates,
      other: choose(pair.mentee),
      role: :mentor,
    }
    :mentoring(pair) => Answers { ..dates, other: choose(pair.mentor) }
  }
}

// Choosing another partner doesn't renew the earlier choices.
fn choose_all(ids: [PersonId], earlier: [Choice]) -> List<Choice> {
  ids.map(id => earlier.first_where(it => it.id == id) else choose(id))
}

fn Answers.chosen(self) -> List<Choice> {
  [@person] + if @other is some(other) { [other] } else { @partners }
}

fn Answers.declaration(self, kind: Kind) -> Declaration {
  id = @person.id
  from = @from else fail Omission.no_start
  if (@until else from) < from { fail Omission.backwards }
  if not spelling.looks_empty(@typed_partner) { fail Omission.unchosen_name }
  period = Period { from, until: @until }
  match kind {
    :employer => :employer(Job { person: id, employer: @name, period })
    :joint_work => :joint_work(JointWork {
      title: spelling.tidy(@name),
      members: (@partners.map(it => it.id) + [id]).sorted(),
      period,
    })
    :mentoring => {
      other = @other?.id else fail Omission.no_other_person
      (mentor, mentee) = if @role == :mentor { (id, other) } else { (other, id) }
      :mentoring(Mentorship { mentor, mentee, period })
    }
  }
}

// Adds a declaration for this person, or corrects the `original`.
pub view DeclarationForm(id: PersonId, kind: Kind, original: Declaration? = none, on.close) {
  var answers = original.map(it => answers_for(it, id)) else Answers { person: choose(id) }
  var problem: Text? = none

  fn finish(refusal: Refusal?) {
    @problem = refusal.map(refusals.not_saved)
    if refusal is none { on.close() }
  }

  fn save() {
    declared = @answers.declaration(kind) catch omission {
      @problem = omission.message
      return
    }

    chosen = @answers.chosen()
    wanted: Edit = match original {
      some(was) => :correct(was, declared, chosen)
      none => :declare(declared, chosen)
    }

    finish(desk.amend(wanted))
  }

  action withdraw() {
    skip if running

    was = original else return
    if await dialog.confirm(
      "Withdraw this declaration?",
      detail: wording.withdrawal(desk.directory, was, id),
      accept: "Withdraw",
      is_destructive: true,
    ) {
      finish(desk.amend(:withdraw(was)))
    }
  }

  <FormDialog
    title="{kind.label}: {desk.directory.name(id)}"
    problem={@problem}
    removal={if original is none { none } else { "Withdraw it" }}
    on.save={save()}
    on.remove={withdraw()}
    on.close={on.close()}
  >
    <Particulars
      id={id}
      kind={kind}
      original={original}
      answers={edit @answers}
      on.outcome={finish(value)}
    />
  </FormDialog>
}

// All that differs by kind. `on.outcome` tells of an edit that was made from here.
view Particulars(
  id: PersonId,
  kind: Kind,
  original: Declaration?,
  edit answers: Answers,
  on.outcome: Refusal?,
) {
  match kind {
    :employer => {
      <CompanyField id="company" label="Company" name={edit @answers.name}/>
      <Dates answers={edit @answers}/>
    }
    :joint_work => {
      <WorkFields id={id} answers={edit @answers}/>
      <Dates answers={edit @answers}/>
      <small class="muted">"These dates apply to everyone on the work."</small>
      if original is some(:joint_work(work)) and work.can_spare_one() {
        <TakeOffButton work={work} who={@answers.person} on.outcome={on.outcome(value)}/>
      }
    }
    :mentoring => {
      <MentoringFields id={id} answers={edit @answers}/>
      <Dates answers={edit @answers}/>
    }
  }
}

view Dates(edit answers: Answers) {
  <div class="pair">
    <label>"First day" <input type="date" value={edit @answers.from}/></label>
    <label>"Last day, if any" <input type="date" value={edit @answers.until}/></label>
  </div>
}

view WorkFields(id: PersonId, edit answers: Answers) {
  <label>"The work" <input autocomplete="off" value={edit @answers.name}/></label>
  <PeopleField
    id="partners"
    label="With"
    except={id}
    chosen={@answers.partners.map(it => it.id)}
    typed={@answers.typed_partner}
    on.type={@answers.typed_partner = value}
    on.change={@answers.partners = choose_all(value, @answers.partners)}
  />
}

view MentoringFields(id: PersonId, edit answers: Answers) {
  <div class="pair">
    <label>
      "Role"
      <select value={edit @answers.role}>
        <option value="mentee">"Mentored by"</option>
        <option value="mentor">"Mentor to"</option>
      </select>
    </label>
    <label>
      "The other person"
      <select value={@answers.other?.id} on.change={@answers.other = value.map(it => choose(it))}>
        <option value="">"Choose…"</option>
        if @answers.other is some(gone) and not desk.directory.people.has(gone.id) {
          <option value={gone.id}>{desk.directory.name(gone.id)}</option>
        }
        for other in desk.everyone if other != id {
          <option value={other}>{desk.directory.name(other)}</option>
        }
      </select>
    </label>
  </div>
}
