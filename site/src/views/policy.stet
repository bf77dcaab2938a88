import ../desk
import ../rules/ties { Kind }
import ./backup { Backup }
import ./takeover_list { TakeoverList }

table meaning(kind: Kind) -> Str {
  :employer   => "Their dates at one employer overlapped, or both work there now."
  :joint_work => "Both are named on one piece of work."
  :mentoring  => "One of them mentored the other."
}

pub view PolicyScreen() {
  <div class="policy">
    <div class="stack"><LapsePeriods/><Backup/></div>
    <TakeoverList/>
  </div>
}

view LapsePeriods() {
  <section class="paper">
    <hgroup class="section-title">
      <h2>"When ties lapse"</h2>
      <p>"A tie counts while it lasts, and for this long afterward."</p>
    </hgroup>
    for kind in Kind.all {
      <div class="period tie-{kind.name}">
        <div><b>{kind.label}</b><p class="muted">{meaning(kind)}</p></div>
        <input
          inputmode="numeric"
          aria-label="Months after {kind.label.lower_ascii()}"
          value={kind.months(desk.directory.policy)}
          on.change={_ = desk.amend(:set_months(kind, value))}
        />
        <span>"months"</span>
      </div>
    }
  </section>
}
