// Who's going on each outing, who's waiting and who's left out, to hand round.
import browser
import icons { Icon }
import ../handout { Handout, Sheet }
import ../state
import ../words

pub view ListsPage() {
  live handout = Handout(state.members, state.on_offer, state.lists, state.left_out)

  <div class="lists">
    <header>
      <p>
        if @handout.sheets.is_empty() { "There are no outings in the season yet. " }
        "These lists are for handing round, so they only give people’s names."
      </p>
      <div class="row">
        <button on.click={Files.download(File([@handout.csv_text()], "lists.csv"))}>
          <Icon name={icons.download}/>"Download"
        </button>
        <button class="primary" on.click={Window.print()}>
          <Icon name={icons.printer}/>"Print"
        </button>
      </div>
    </header>
    for sheet in @handout.sheets key sheet.outing.id { <OutingSheet sheet={sheet}/> }
    <section class="panel sheet" aria-label="Left out">
      <h2>"Left out ({@handout.left_out.size})"</h2>
      if @handout.left_out.is_empty() {
        <p class="muted">"Nobody is left out."</p>
      } else {
        <ul class="names">
          for name in @handout.left_out { <li>{name}</li> }
        </ul>
      }
    </section>
  </div>
}

view OutingSheet(sheet: Sheet) {
  <section class="panel sheet" aria-label={sheet.outing.name}>
    <header>
      <h2>{sheet.outing.name}</h2>
      <p>"{sheet.outing.interest.label} · {words.particulars(sheet.outing)}"</p>
    </header>
    if sheet.going.is_empty() {
      <p class="muted">"Nobody is going."</p>
    } else {
      <h3>"Going ({sheet.going.size})"</h3>
      <ul class="names">
        for name in sheet.going { <li>{name}</li> }
      </ul>
      if sheet.waiting.is_empty() {
        <p class="muted">"Nobody is waiting."</p>
      } else {
        <h3>"Waiting list ({sheet.waiting.size})"</h3>
        <ol class="names">
          for name in sheet.waiting { <li>{name}</li> }
        </ol>
      }
    }
  </section>
}
