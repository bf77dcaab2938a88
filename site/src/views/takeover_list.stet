import icons { Icon }
import time { Date }
import widgets/dialog
import ../desk
import ../refusals
import ../rules/takeovers { Takeover, owner_on }
import ../wording
import ./fields { CompanyField, FormDialog }

action ask_to_remove(sale: Takeover) {
  skip if running

  detail = "{wording.takeover(sale, desk.today)}. Any tie that rests on it goes at once."
  if await dialog.confirm(
    "Remove this takeover?",
    detail: detail,
    accept: "Remove",
    is_destructive: true,
  ) {
    _ = desk.amend(:remove_takeover(sale))
  }
}

pub view TakeoverList() {
  var is_adding = false

  <section class="paper">
    <hgroup class="section-title">
      <h2>"Takeovers"</h2>
      <p>
        "From the day of a takeover, the staff of both companies are colleagues. Anyone who left before it isn’t tied by it."
      </p>
    </hgroup>
    if desk.directory.takeovers.is_empty() { <p class="empty">"No takeovers are recorded."</p> }
    <ol class="takeovers" tabindex="-1">
      for sale in desk.directory.takeovers.sorted_by(it => it.date) key sale.bought {
        <Sale sale={sale}/>
      }
    </ol>
    <button on.click={@is_adding = true}>"Record a takeover"</button>
  </section>
  if @is_adding { <TakeoverForm on.close={@is_adding = false}/> }
}

view Sale(sale: Takeover) {
  owner = owner_on(desk.directory.takeovers, sale.bought, desk.days.first)

  <li>
    <span class="muted">{wording.day(sale.date)}</span>
    <p>
      <b>{sale.buyer}</b>" {wording.buying_verb(sale, desk.today)} "<b>{sale.bought}</b>" "
      if desk.days.last < sale.date {
        <span class="badge warning">"After the review date"</span>
      } else if desk.days.first < sale.date {
        <span class="badge warning">"During the review"</span>
      } else if owner != sale.buyer {
        <span class="badge">
          {wording.part_of(desk.directory.takeovers, sale.bought, owner, desk.today)}
        </span>
      }
    </p>
    <button
      class="ghost icon small"
      aria-label="Remove the sale of {sale.bought}"
      on.click={ask_to_remove(sale)}
    >
      <Icon name={icons.trash}/>
    </button>
  </li>
}

view TakeoverForm(on.close) {
  var buyer = ""
  var bought = ""
  var day: Date? = none
  var problem: Text? = none

  fn save() {
    date = @day else {
      @problem = "Enter the day of the takeover."
      return
    }

    sale = Takeover { bought: @bought, buyer: @buyer, date }
    @problem = desk.amend(:add_takeover(sale)).map(refusals.not_saved)
    if @problem is none { on.close() }
  }

  <FormDialog title="New takeover" problem={@problem} on.save={save()} on.close={on.close()}>
    <CompanyField id="buyer" label="Buyer" name={edit @buyer}/>
    <CompanyField id="bought" label="Company bought" name={edit @bought}/>
    <label>"Day of the takeover" <input type="date" value={edit @day}/></label>
  </FormDialog>
}
