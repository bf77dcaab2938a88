import unicode
import widgets/toasts
import ../desk
import ../rules/directory { Months }
import ../rules/ties { Kind }
import ./backup { Backup }
import ./takeover_list { TakeoverList }

table meaning(kind: Kind) -> Str {
  :employer   => "Their dates at one employer overlapped, or both work there now."
  :joint_work => "Both are named on one piece of work."
  :mentoring  => "One of them mentored the other."
}

pub view PolicyScreen() {
  <div class="policy">
    <div class="stack"><LapsePeriods/><Workload/><Backup/></div>
    <TakeoverList/>
  </div>
}

view LapsePeriods() {
  <section class="paper">
    <hgroup class="section-title">
      <h2>"When ties lapse"</h2>
      <p>"A tie counts while it lasts, and for this long afterward."</p>
    </hgroup>
    for kind in Kind.all { <LapsePeriod kind={kind}/> }
  </section>
}

// A field that's given a number refuses bad text without saying what's allowed, so this reads it.
// Like such a field, it takes the digits of any language, and "1,200".
fn read_months(typed: Str) -> Months? {
  var plain = ""
  for c in unicode.trim(typed).chars {
    plain += if unicode.digit_value(c) is some(digit) { "{digit}" } else { "{c}" }
  }

  months = try Months.of(try plain.replace(",", "").to_int())
  if plain.has(',') and plain != months.with_commas() { none } else { months }
}

// A message in the page would move the button that's being pressed as the field loses the focus.
fn save_months(kind: Kind, typed: Str) {
  match read_months(typed) {
    some(months) => _ = desk.amend(:set_months(kind, months))
    none =>
      toasts.show("{kind.label}: enter a whole number of months from 0 to 1200.", kind: :error)
  }
}

view LapsePeriod(kind: Kind) {
  <div class="period tie-{kind.name}">
    <div><b>{kind.label}</b><p class="muted">{meaning(kind)}</p></div>
    <input
      inputmode="numeric"
      aria-label="Months after {kind.label.lower_ascii()}"
      value="{kind.months(desk.directory.policy)}"
      on.change={save_months(kind, value)}
    />
    <span>"months"</span>
  </div>
}

view Workload() {
  <section class="paper">
    <hgroup class="section-title">
      <h2>"Workload"</h2>
      <p>"Picks don’t count, and lowering the limit undoes no appointment."</p>
    </hgroup>
    <label class="limit">
      "Most panels for one person on any one day"
      <select value={desk.register.limit} on.change={_ = desk.amend(:set_limit(value))}>
        for limit in 1..=9 { <option value="{limit}">{limit}</option> }
      </select>
    </label>
  </section>
}
