// The screen on which the season is planned.
import ./comparison { Comparison }
import ./crowd { Crowd }
import ./headline { Headline, RunningTotal }
import ./outing_bars { OutingBars }
import ./outing_editor { OutingEditor }
import ./reasons { Reasons }
import ./suggestions { Suggestions }
import ./tickets { Tickets }

pub view Dashboard() {
  <section class="overview dark" aria-label="The season">
    <div class="standing"><Headline/><Comparison/></div>
    <Tickets/>
  </section>
  <div class="dashboard">
    <OutingBars/>
    <div class="people-and-advice">
      <Crowd/>
      <div class="advice"><Reasons/><Suggestions/></div>
    </div>
  </div>
  <RunningTotal/>
  <OutingEditor/>
}
