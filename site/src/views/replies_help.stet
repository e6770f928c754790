// How to lay out a file of replies, and the ways to hand one to the page.
import ../reach { Interest }
import ../walks
import ../words

pub view RepliesHelp(is_open: Bool) {
  <details open={is_open}>
    <summary>"How to lay out your own replies"</summary>
    <p>
      "Download these, change them in a spreadsheet, and save them as CSV. Each member has one "
      "line, with a name, interests, free days from Monday to Friday, a budget for one outing in "
      "pounds, and a longest walk. The interests are "
      "{words.listed(Interest.all.map(interest => Text(interest.name)))}."
    </p>
    <p>
      "A walk is in whole metres, such as 800 or 1,250 m, or in km or miles with up to three "
      "decimal places, such as 2.5 km or 2 miles. Those are rounded down to a metre. A number "
      "from 1 to {walks.max_unclear_walk} needs “metres”, “km” or “miles” after it, since “2” or "
      "“2m” could mean metres or miles."
    </p>
    <p>
      "“Add late replies” keeps your replies, and puts the file’s after them. So does dropping "
      "the file on that button, or pasting it while the button has the focus. That file has the "
      "same headings, and only those who haven’t replied yet."
    </p>
    <p>
      "“Open your own” replaces all the replies, and so does dropping or pasting a file anywhere "
      "else on this tab. Either way, several files at once are refused."
    </p>
  </details>
}
