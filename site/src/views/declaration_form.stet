import time { Date }
import widgets/dialog
import ../desk
import ../rules/declarations { Declaration }
import ../rules/directory { Job, JointWork, Mentorship, PersonId }
import ../rules/edits { Edit }
import ../rules/period { Period }
import ../rules/spelling
import ../rules/ties { Kind }
import ./fields { CompanyField, FormDialog, PeopleField }

// What the form holds for any kind of declaration. `name` is the company or the work.
data Answers {
  name: Text = "",
  partners: List<PersonId> = [],
  typed_partner: Text = "",
  other: PersonId? = none,
  role: Role = :mentee,
  from: Date? = none,
  until: Date? = none,
}

type Role = mentee | mentor

table Omission    | message: Str {
  no_start        | "Enter the first day."
  backwards       | "The last day can’t be before the first."
  no_other_person | "Choose the other person."
  unchosen_name   | "Choose the name that you typed from the list, or clear it."
}

fn answers_for(declared: Declaration, id: PersonId) -> Answers {
  dates = Answers { from: declared.period().from, until: declared.period().until }
  match declared {
    :employer(job) => Answers { ..dates, name: job.employer }
    :joint_work(work) => Answers {
      ..dates,
      name: work.title,
      partners: work.members.filter(it => it != id),
    }
    :mentoring(pair) if pair.mentor == id => Answers { ..dates, other: pair.mentee, role: :mentor }
    :mentoring(pair) => Answers { ..dates, other: pair.mentor }
  }
}

fn Answers.declaration(self, kind: Kind, id: PersonId) -> Declaration {
  from = @from else fail Omission.no_start
  if (@until else from) < from { fail Omission.backwards }
  if not @typed_partner.is_blank() { fail Omission.unchosen_name }
  period = Period { from, until: @until }
  match kind {
    :employer => :employer(Job { person: id, employer: @name, period })
    :joint_work => :joint_work(JointWork {
      title: spelling.tidy(@name),
      members: (@partners + [id]).sorted(),
      period,
    })
    :mentoring => {
      other = @other else fail Omission.no_other_person
      (mentor, mentee) = if @role == :mentor { (id, other) } else { (other, id) }
      :mentoring(Mentorship { mentor, mentee, period })
    }
  }
}

// Adds a declaration for this person, or corrects the `original`.
pub view DeclarationForm(id: PersonId, kind: Kind, original: Declaration? = none, on.close) {
  var answers = original.map(it => answers_for(it, id)) else Answers {}
  var problem: Text? = none

  fn finish(wanted: Edit) {
    @problem = desk.amend(wanted)?.message
    if @problem is none { on.close() }
  }

  fn save() {
    declared = @answers.declaration(kind, id) catch omission {
      @problem = omission.message
      return
    }

    finish(if original is some(was) { :correct(was, declared) } else { :declare(declared) })
  }

  action withdraw() {
    skip if running

    was = original else return
    detail =
      "Any tie that rests on it goes at once. If it has only ended, give it a last day instead."
    if await dialog.confirm(
      "Withdraw this declaration?",
      detail: detail,
      accept: "Withdraw",
      is_destructive: true,
    ) {
      finish(:withdraw(was))
    }
  }

  <FormDialog
    title="{kind.label}: {desk.directory.name(id)}"
    problem={@problem}
    removal={if original is none { none } else { "Withdraw it" }}
    on.save={save()}
    on.remove={withdraw()}
    on.close={on.close()}
  >
    <Particulars id={id} kind={kind} answers={edit @answers}/>
    <div class="pair">
      <label>"First day" <input type="date" value={edit @answers.from}/></label>
      <label>"Last day, if any" <input type="date" value={edit @answers.until}/></label>
    </div>
  </FormDialog>
}

view Particulars(id: PersonId, kind: Kind, edit answers: Answers) {
  match kind {
    :employer => <CompanyField id="company" label="Company" name={edit @answers.name}/>
    :joint_work => {
      <label>"The work" <input autocomplete="off" value={edit @answers.name}/></label>
      <PeopleField
        id="partners"
        label="With"
        except={id}
        chosen={@answers.partners}
        typed={edit @answers.typed_partner}
        on.change={@answers.partners = value}
      />
    }
    :mentoring => <div class="pair">
      <label>
        "Role"
        <select value={edit @answers.role}>
          <option value="mentee">"Mentored by"</option>
          <option value="mentor">"Mentor to"</option>
        </select>
      </label>
      <label>
        "The other person"
        <select value={edit @answers.other}>
          <option value="">"Choose…"</option>
          for other in desk.everyone if other != id {
            <option value={other}>{desk.directory.name(other)}</option>
          }
        </select>
      </label>
    </div>
  }
}
