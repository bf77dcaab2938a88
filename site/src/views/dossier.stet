// One person's declarations, and the ties that follow from them.
import avatar { Avatar }
import icons { Icon }
import widgets/dialog
import ../axis { Axis }
import ../desk
import ../reasons
import ../rules/declarations { Declaration }
import ../rules/directory { PersonId }
import ../rules/lineage
import ../rules/near_misses { near_misses }
import ../rules/ties { Kind, Tie }
import ../spotlight
import ../wording
import ./declaration_form { DeclarationForm }
import ./late_warning { LateWarning }
import ./parts { Evidence, Expertise, Name }
import ./person_form { PersonForm }
import ./timeline { Track, Years }

pub view Dossier(id: PersonId) {
  live name = desk.directory.name(id)
  live ties = desk.review.ties_of(id)
  live counting = @ties.filter(tie => tie.counts(desk.directory.policy, desk.days))
  live lapsed = @ties.filter(tie => tie.has_lapsed(desk.directory.policy, desk.today))
  live axis = Axis.around(
    desk.days.first,
    declarations.naming(desk.directory, id).map(it => it.period().from)
      + @ties.filter_map(tie => tie.counts_through(desk.directory.policy)),
  )

  line = if desk.change.has_gone_by(desk.today) { "today" } else { "the review date" }

  <dialog.Sheet side={:right} class="dossier" aria-label={@name} on.close={spotlight.open(none)}>
    <div class="pages">
      <Title id={id}/>
      <Verdict id={id}/>
      <LateWarning about={id}/>
      <Declared id={id} axis={@axis}/>
      <Ties title="Ties that count" id={id} axis={@axis} ties={@counting}/>
      <Ties
        title="Ties that will lapse before the review"
        id={id}
        axis={@axis}
        ties={@ties.filter(tie => not @counting.has(tie) and not @lapsed.has(tie))}
      />
      <Ties title="Ties that have lapsed" id={id} axis={@axis} ties={@lapsed}/>
      <NearMisses id={id}/>
      <small class="muted">
        "Hatching is the time that a tie takes to lapse. The upright line is {line}, {wording.day(desk.days.first)}."
      </small>
    </div>
  </dialog.Sheet>
}

view Title(id: PersonId) {
  var is_editing = false

  person = desk.directory.people.get(id) else return

  <div class="title">
    <Avatar name={person.name}/>
    <div><h2>{person.name}</h2><Expertise id={id}/></div>
    <button class="ghost" on.click={@is_editing = true}>"Edit details"</button>
    <button class="ghost icon" aria-label="Close" autofocus on.click={spotlight.open(none)}>
      <Icon name={icons.x}/>
    </button>
  </div>
  if @is_editing {
    <PersonForm id={id} initial={person} on.close={@is_editing = false}/>
  }
}

view Verdict(id: PersonId) {
  fn pick() {
    desk.pick(id)
    spotlight.open(none)
  }

  <div class="standing" class.out={desk.sitting.standing(id) is :excluded(_)}>
    <p><b>"{desk.change.name()}: "</b>{reasons.verdict_in(desk.sitting, id)}</p>
    if desk.sitting.standing(id) == :offered {
      <button class="primary small" on.click={pick()}>"Pick for the panel"</button>
    }
  </div>
}

view Declared(id: PersonId, axis: Axis) {
  var adding: Kind? = none
  var correcting: Declaration? = none
  live declared = declarations.naming(desk.directory, id)

  <section class="declared">
    <h3>"Declarations"</h3>
    if @declared.is_empty() {
      <p class="notice">"Nothing has been declared, so no ties can be found."</p>
    } else {
      <Years axis={axis}/>
    }
    for at, declaration in @declared key at {
      period = declaration.period()
      title = wording.declaration(desk.directory, declaration, id, desk.today)
      <div class="entry tie-{declaration.kind().name}">
        <div class="line">
          <p>
            <b>{title}</b>" "
            <span class="muted">{wording.span(period, desk.today)}</span>
          </p>
          <button
            class="ghost icon small"
            aria-label="Correct {title}"
            on.click={@correcting = declaration}
          >
            <Icon name={icons.pencil}/>
          </button>
        </div>
        <Track axis={axis} from={period.from} until={period.until}/>
      </div>
    }
    <div class="row">
      for kind in Kind.all {
        <button class="small" on.click={@adding = kind}>"Add {kind.label.lower_ascii()}"</button>
      }
    </div>
  </section>
  if @adding is some(kind) {
    <DeclarationForm id={id} kind={kind} on.close={@adding = none}/>
  }
  if @correcting is some(original) {
    <DeclarationForm
      id={id}
      kind={original.kind()}
      original={original}
      on.close={@correcting = none}
    />
  }
}

view Ties(title: Str, id: PersonId, axis: Axis, ties: List<Tie>) {
  if ties.is_empty() { return }
  <section aria-label={title}>
    <h3>{title}</h3>
    <Years axis={axis}/>
    for at, tie in ties key at {
      <div class="entry tie-{tie.kind().name}">
        <div class="row">
          for other in tie.people() if other != id { <Name id={other}/> }
        </div>
        <Evidence tie={tie}/>
        <Track
          axis={axis}
          from={lineage.origin(tie, desk.directory.takeovers).first_day}
          until={tie.period.until}
          counts_through={tie.counts_through(desk.directory.policy)}
        />
      </div>
    }
  </section>
}

view NearMisses(id: PersonId) {
  live misses = near_misses(desk.review, id)

  if @misses.is_empty() { return }
  <section class="misses">
    <h3>"Close, but not a tie"</h3>
    for at, miss in @misses key at {
      <div>
        <Name id={miss.other.person}/>
        <p class="muted">{wording.near_miss(desk.directory, miss, desk.today)}</p>
      </div>
    }
  </section>
}
