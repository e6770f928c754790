import icons { Icon }
import widgets/toasts
import widgets/tooltips
import ./views/comparison { Comparison }
import ./views/crowd { Crowd }
import ./views/headline { Headline }
import ./views/outing_bars { OutingBars }
import ./views/reasons { Reasons }
import ./views/suggestions { Suggestions }
import ./views/tickets { Tickets }

view Page() {
  <div class="app">
    <header class="masthead dark">
      <h1><Icon name={icons.bus}/>"An Outing for Everyone"</h1>
    </header>
    <main>
      <section class="overview dark" aria-label="The season">
        <div class="standing"><Headline/><Comparison/></div>
        <Tickets/>
      </section>
      <div class="dashboard">
        <OutingBars/>
        <Crowd/>
        <div class="advice"><Reasons/><Suggestions/></div>
      </div>
    </main>
    <toasts.ToastList/>
    <tooltips.Tooltips/>
  </div>
}
