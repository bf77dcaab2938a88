import ./candidates { Offered, RuledOut }
import ./seats { Seats }

pub view Finder() {
  <div class="finder">
    <aside class="paper" aria-label="The panel"><Seats/></aside>
    <div class="people">
      <Offered/>
      <RuledOut/>
    </div>
  </div>
}
