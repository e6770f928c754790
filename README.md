# An Outing for Everyone

A dashboard for a club's outings secretary. It shows which mix of outings gives the most members
something that they want and can attend, and who is still left out. It runs in the browser, with no
server, and opens on a made-up club of 96. Its five most popular outings reach 30 people. The best
five reach 74.

- **Click an outing** into the season, and every other bar shrinks to the new people it would
  reach. Point at one first to see who they are.
- **Click the people left out,** or one of the reasons, to see what stops them. The suggested
  addition and swap then aim at those people.
- **Pin** an outing that has to stay, or take the **best mix** for as many outings as you have room for.
- **Change an outing** with its pencil, or add your own. The form shows the new people it would
  reach on each day, and what a lower price or a shorter walk would do. If it's in the season, each
  day shows how saving the form on that day would change the total.
- **Give an outing seats** in the same form, if it can't take everyone.
- **Lists** gives who's going on each outing, its waiting list, and who's left out. Print them, each
  starting a sheet, or download them as CSV.
- **Replies** lists the answers, and opens your own club's from a CSV file. Download the made-up ones
  to see the layout. **Add late replies** puts a file's replies after those that you have.

The plan is saved in the browser. Undo (Ctrl+Z) goes back up to 100 changes, until a reload or a
change in another tab.

It's written in Stet, whose pages are experimental. It has only been tried in Chromium.

    stet run --watch    # serves it at http://127.0.0.1:8080
    stet test           # runs the tests, and with --scripts those in test/ too
    stet prove          # proves the claims
    stet release        # writes the site to site/dist

## Seats

- An outing has from 1 to 1,000 seats, or no limit, which is how every outing starts.
- **A member has an outing** only with a seat on one that suits them. As many as possible get one,
  even if others have to move. Where that leaves a choice, each in the order of the replies gets one
  if that can be done without an earlier member losing theirs.
- **Each outing ranks everyone it suits:** fewest seats on other outings first, and then the earlier
  reply. The top of that fills the seats, and the rest are its waiting list. The same replies and
  outings always give the same lists, whatever's pinned and in whatever order they were typed or
  clicked in. Correcting an outing's name moves nobody, unless another in the season is the same in
  everything else.
- Every figure counts seats, except popularity, which goes by how many an outing suits. So adding an
  outing may bring in someone it doesn't suit, by freeing a seat elsewhere.
- Someone who's left out, though an outing in the season suits them, has "No seat left".
- The lists are for handing round, and show nobody's budget, walk or reasons.

## Late replies

- "Add late replies" takes one CSV file, laid out like any other. It can be chosen there, dropped on
  the button, or pasted while the button has the focus. Several at once are refused. "Open your own"
  replaces all the replies, and so does dropping or pasting a file anywhere else on the tab.
- Its replies go after those already there, in the file's order, so they're the later ones when seats
  are shared. The outings, the season and the pins stay as they are. One Undo takes back the batch.
- **A latecomer never leaves an earlier member without an outing,** though they may move someone
  between outings.
- **A file that's refused changes nothing.** It's refused whole if it has a fault, or would take the
  club past 1,000 replies.
- **A late reply from someone who has already replied refuses the whole file,** and their first reply
  stays. The page gives the name and its line.
- **The download of all the replies has to stay within 1 MB,** so that it opens again. A batch that
  would take it past that is refused.

## Names

- **No two members may have the same name, and nor may two outings.** In comparing them, these make
  no difference: case, spaces, accents on Latin and Greek letters, the dot on an i, the style of an
  apostrophe or a hyphen, and marks that can't be seen. A name is still shown with its own spelling.
- So two people called "Jo Ann Lee" and "Joann Lee", or "René" and "Rene", have to be told apart in
  the file, as by an initial.
- Marks in other scripts still count. Near matches aren't queried, so "Pat Lee" and "Patricia Lee"
  are two members.
- A saved plan with two names that now count as the same still opens, with both. Such an outing may
  keep its name when it's changed.

## The rules, and what's proved

These are proved for any members and outings, in the named files in site/src. A proof is about what's
worked out, or how a change is made. None says what's drawn, or that the page never hits an error.

They share one gap: **it's only tested that the page makes the change that you asked for.** That
includes saving just what's typed in a form, and taking in every reply from a file that's accepted.

- **An outing suits a member exactly when they want it, can afford it, are free for it and can
  manage it on foot** (reach.stet). Nobody else is on its lists (lists.stet).
- **Each member counts once.** The total is the number of members who have an outing, and everyone
  else is left out (reach.stet). No two members have exactly the same name (club.stet).
- **No other way of sharing the seats gives more members an outing,** and whoever is left out could
  only have one if an earlier member lost theirs (reach.stet). The seats are checked on every call
  for this, as described below.
- **No outing has more going than it has seats. Nobody waits while a seat is empty, or is held by
  someone who ranks below them.** Everyone it suits is either going, in the order of the replies, or
  waiting, in the order of the ranking (lists.stet).
- **With no limits on seats, a member has an outing exactly when one in the season suits them**
  (reach.stet).
- **A suggested swap always reaches more people, and keeps every pinned outing.** It changes only
  the two outings that it names. A suggested addition also reaches more people and keeps the pins.
  If people are selected, either kind gets at least one of them a seat (advice.stet).
- **The best such swap is the one suggested,** and so is the best such addition. The best reaches
  the most of the selected people, then the most members, and then takes the fewest people's only
  outing away. The lists of who gains and who loses are exact (advice.stet).
- **No press on the page takes a pinned outing out of the season.** Only a pin button can unpin it,
  and only the outing form can change it. This covers any control that's added later. It leaves out
  Undo, Redo, Start again and another tab's saves, which bring a whole plan with its own pins. Start
  again always asks first (app.stet).
- **A bar's "+" figure is exactly what adding that outing would add to the total.** A ticket gives
  exactly how far the total would fall without it (bars.stet).
- **If the search finishes, no other way of filling the season around its pins reaches more people
  than the best mix** (mixes.stet, search.stet). It can stop early with dozens of outings on offer,
  or with a long season of outings that have limits on seats. The page then says "Best mix found",
  and there may be a better one.
- **The most popular mix** only passes over an outing if the season is full of pins, or of outings
  with at least as many fans (mixes.stet).
- **Everyone who's left out has a reason, and no reason is made up.** That holds for the people who
  are counted beside each reason, and for what's listed against one person and one outing. A day, a
  price or a walk only counts if it's in the way of an outing that they want, and "No seat left"
  only if one suits them. The top interest and the best day are those that the most of them share
  (barriers.stet). That reasons are only asked for those who are left out is only tested.
- **For an outing in the season, each day in its form gives exactly what saving on that day would
  do to the total,** unless another tab changes the plan first (tailoring.stet, club.stet).
- **The form's hint is the smallest cut in the price or the walk that brings more people in,**
  counting seats. It changes nothing else, and there is one whenever such a cut would help
  (tailoring.stet).
- **A season never has more outings than it has room for, or the same one twice** (season.stet).
- **Adding, changing or deleting an outing leaves the other outings, and the replies, alone**
  (club.stet).
- **A file that's accepted leaves the club with 1 to 1,000 replies, and no name twice,** whether it's
  opened or added late (replies.stet). It's only tested which spellings count as the same name, and
  that a file with no fault is accepted.
- **Replies that are opened take the place of all the old ones, and leave the outings and the season
  alone.** This is proved of the step that replaces them (club.stet). That opening a file does
  nothing more is only tested.
- **Late replies that are added go after the others, and leave the outings, the season and the pins
  alone. No earlier member is left out because of them,** and none who was left out gets in
  (club.stet, app.stet). An earlier member can still be moved, or lose one of several seats.
- **The replies only change once a file has been accepted,** apart from Undo, Redo, Start again and
  another tab's saves (app.stet). That a refused file also leaves the rest of the plan alone, and
  Undo and Redo, is only tested.
- **A walk from a file is never longer than what was written, nor a whole metre shorter.** A number
  from 1 to 19, with no unit or just "m", is refused. **A walk that Download writes reads back the
  same** (walks.stet). These are proved for the text of one cell. Getting that into and out of the
  file is only tested, and so is which other spellings are accepted or refused.

## What's checked as it runs

- The code that finds the seats isn't proved. Each answer comes with the outings that are too full
  to take anyone else, and is checked against them. It's proved that an answer which passes seats as
  many as can be, and the right ones (seating.stet). Every figure with a limit in it rests on this.
  The finished lists are checked to give a seat to just those members. If either check failed, that
  part of the page would be blank and not wrong. That they pass is only tested.
- Whenever the season is replaced, as by a suggestion or a mix, the club checks that the pinned
  outings are all there, unchanged, and that every outing is on offer. If not, the press fails and
  nothing changes. The proof about presses rests on this check. It's proved that every suggestion,
  mix and way to make room passes it, for the plan that it was worked out from.
- Save checks that the change in the total on the chosen day is still right for the latest plan.
- An outing is only changed or deleted if it's still just as its form had it. It's proved that no
  other outing is touched. That the form passes the outing that it showed is only tested.
- A form knows its outing by an id. A new outing's is one of 2^53, drawn at random, and is checked
  against those on offer. Only those odds keep it from being a deleted outing's. It's only tested that
  a form never takes another outing for its own.
- A file is only opened if it and its download are both within 1 MB, so that the download opens too.
  For a late file, that's the download of all the replies.
- Names are checked for repeats whenever replies are opened or added. A saved plan is checked against
  the rules for a club and a season whenever it's read, and isn't used if it breaks one.

## What's only tested

- All that's drawn, and that each control gives the right rule the right people and outings. That
  includes passing the selection to the suggestions, and a pin button naming its own outing. Page
  tests compare the made-up club's figures with answers that were worked out separately. On random
  clubs, with and without limits, they press bars, pins, people, reasons, suggestions and mixes, and
  compare the figures, reasons and suggestions with a plain model after each press
  (views/plain_plan.tests, plain_seats.tests).
- That the lists are always finished, and don't depend on pins, or on the order of typing or of
  clicks. So is that correcting an outing's name moves nobody.
- What the Lists tab and its download hold, and their order, and that a printout has nothing else.
  That each list starts a sheet was only tried by hand.
- Which seats the form accepts, and that a plan from before there were seats opens with no limits.
- That the search for the best mix finishes within its limit for the made-up club, with no limits,
  or with limits and five outings.
- The first draft of a new outing, the form's other figures, and the wording and amounts in a reason.
- That each row of a CSV file becomes a member with just what it says, up to a file of 1,000 on the
  page, and that a download reads back. So is what counts as the same name.
- That ditto marks in a column of notes never lose a reply, and which notes are refused.
- Saving, undo, and two tabs at once, including that the plan whose pins are kept is the latest one,
  and that an open form keeps its typing and the other tab's changes.
- That a late file is read just as if it were opened, the line and the counts that the page gives,
  and that one Undo takes back the batch. So is that it's checked against the latest replies, if
  another tab has changed them.
- Whether a drop or a paste adds to the replies or replaces them. test/late_files.py does the pasting,
  and needs Python and Chromium.
- That the top of the page takes two rows on a phone, from 360 pixels wide. Undo and Redo have no
  icons there.
- That no two outings are given the same name, which the form checks.

## Where the brief was silent

- A season has room for 1 to 10 outings, and starts with 5. An outing has one of ten interests, and
  one day from Monday to Friday.
- A budget is for each outing, and not for the season. A price or a walk that's exactly at someone's
  limit is fine. Outings fall on different dates.
- Seats are typed as plain digits, or as "1,000".
- The lists are worked out afresh from the plan, so a change to the replies, the season or an
  outing's details may move people between outings, or take a seat from someone. Equally popular
  outings are listed in the order of their bars.
- A story only says "Could go on" of an outing that would get its member a seat if it were added. It
  names any others that suit them as having too few seats.
- In the lists' download, a name that a spreadsheet would take for a formula starts with an
  apostrophe.
- A suggested swap may take someone's only outing away, so long as the total rises. The page says
  so, and names them if there are three or fewer. Between equal swaps it picks the one where the
  fewest lose out.
- Clicking an outing into a full season lists every way to make room, including any that would lower
  the total. Those are choices and not suggestions, and each shows its gain or loss.
- A pin keeps an outing in the season, and doesn't stop the secretary from changing its details.
- Delete, and opening or adding a file, don't ask first, since Undo takes them back.
- A saved plan that can't be read isn't offered back. The page warns, and shows the made-up club.
- Two tabs that save within a few milliseconds of each other may lose a change, with no notice.
- A tab that missed another's save catches up at the next change. If that was a change to the season
  or a pin, Undo, Redo or Start again, it isn't made, and the page says so. A form or a file is
  saved on top of the newer plan. But if the form's day showed a change in the total that's no longer
  right, Save first says so, and shows the new figures.
- If another tab changes an outing while its form is open, Save or Delete first says so and does
  nothing. The form takes in the new details, and keeps what was typed. If the outing was deleted,
  or went with Undo or Start again, the form says so and offers to put it back as a new one, whatever
  has been added since.
- The bars stay in order of popularity, so that none moves from under the pointer.
- A file may have up to 1,000 replies. One with any fault is refused whole, with the line, since a
  skipped row would leave someone out unseen. So are several files that are dropped together.
- A file is refused if a cell, even a heading, runs over several lines and holds at least as many of
  the file's separators as there are between its headings. Two ditto marks make such a cell, out of
  the replies between them. The page gives the line where that row starts, and says to check its quote
  marks. It can't tell this from a long note, so with six headings, a note of several lines may have
  four commas and not five. A note on one line may have any number. Stray quote marks with fewer
  separators between them still pass for a note.
- A walk in a file is a number with no sign, and may have a unit, in any case and after any space.
  With no unit, "m", "metre" or "metres", it's whole metres, and may have commas between groups of
  three digits. With "km", "mile" or "miles", it has no commas and up to three digits after a point,
  and is rounded down to a metre. A mile is 1,609.344 m. The outing form takes plain metres.
- A number from 1 to 19, with no unit or just "m", could be metres or miles, so its file is refused.
  Download writes such a walk as "2 metres", and a saved plan that has one opens as it is.
- A download opens again with the same walks. The exception is an old saved plan with names that no
  file may have, such as both "J. R. Lee" and "J.R. Lee", which have to be told apart first.

## Limits

- The letters ø, ł and æ are letters of their own, so "Søren" and "Soren" are two members.
- Between equally good mixes or suggestions, the choice may follow the order in which the outings
  were typed.
- In a file whose lines end in CR alone, a fault's line doesn't count the breaks inside earlier notes.

## The code

The files in site/src with no views hold the rules. state.stet holds the plan, and views/ draws it.
Tests sit beside what they test.

The page uses Stet's look, data table, tabs, dialogs, toasts, tooltips, shortcuts, list keys, undo,
icons, and the file button and drop zone from uploads. It leaves out these parts:

- `avatar`, since each portrait also has to show whether its member has an outing.
- `sortable`, since the order of a season's outings changes nothing.
- `combobox`, since a plain select is enough for ten interests.
- `panes`, since the columns have to stack on a phone, and there's nothing to resize.
