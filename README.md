# An Outing for Everyone

This is a dashboard for a club's outings secretary. The most popular trips tend to please the same
people, so it shows which mix of outings gives the most members something that they want and can
attend, and who is still left out. It runs in the browser, with no server.

It opens on a made-up club of 96, whose five most popular outings reach 30 people. The best five
reach 74.

## Planning a season

Run `stet run --watch` in this folder, and open http://127.0.0.1:8080. Save these replies as
club.csv.

    Name,Interests,Free days,Budget,Longest walk
    Ann,gardens theatre history,Tue Wed,50,3 km
    Bob,gardens theatre history,Tue Wed,60,2 miles
    Cyd,music,Mon,10,500
    Dot,music gardens,Mon,12,400
    Eve,theatre,Wed Fri,20,800

1. Go to the **Replies** tab, and press **Start again** if you've used the page before. Press **Open
   your own**, and choose club.csv. The page says "Opened 5 replies."
2. Go to **Plan the season**. With its three made-up favourites, "2 of 5 members have an
   outing". The other bars show the new people that they'd reach, and pointing at one shows who. The
   brass band has "+2 of 2", and the walled garden has "+1 of 1".
3. Click **Brass band in the park** into the season. The total is now 4. The walled garden drops to
   "+0 of 1", since Dot has an outing already.
4. Click **Eve**, who is still left out. Her story says "West End matinée: £28 over budget." The
   page suggests "Add Village players’ comedy". Press **Add**, and "5 of 5 members have an outing".
5. Press the pencil beside the brass band, type 1 for **Seats**, and press **Save**. Its bar has "1
   going" and "1 waiting", and the total is back to 4. The page suggests "Swap Harcombe House
   gardens for Walled garden by minibus".
6. Press the pin on Harcombe's ticket, so that it has to stay. The suggestion now gives up the
   matinée instead. Press **Swap**, and the total is 5 again.
7. Go to **Lists**. Cyd is going to the brass band, and Dot is on its waiting list and going to the
   walled garden. You can print the lists, or download them as CSV.

You can also add outings of your own, or take the **Best mix** for as many outings as you have room
for.

## The rules

Each rule is given with how sure you can be of it.

- **Proved** means that it holds for any members and outings. The claims are in the named files in
  site/src. A proof is about what's worked out, or how a change is made. None says what's drawn, or
  that the page never hits an error.
- **Checked as it runs** means that the page tests it each time, and stops if it doesn't hold.
- **Only tested** means that it has been tried on examples.

It's only tested that the page draws the right figures, and that each control makes the change that
you asked for, to the right people and outings. The tests compare the made-up club's figures with
answers that were worked out separately. They also press the controls on random clubs, with and
without seats, and compare the page with a plain model after each press.

### Who has an outing

An outing has one of ten interests, one day from Monday to Friday, a price and a walk. It has from 1
to 1,000 seats, or no limit, which is how every outing starts. Outings are taken to fall on
different dates, and a member's budget is for each outing and not for the season.

**Proved** (reach.stet):

- An outing suits a member exactly when they want it, can afford it, are free for it and can manage
  it on foot. A price or a walk that's exactly at their limit is fine.
- A member only has an outing with a seat on one that suits them. With no limits on seats, they have
  one exactly when one in the season suits them.
- Each member counts once. The total is the number who have an outing, and everyone else is left
  out.
- As many members as possible get an outing, even if others have to move. Whoever is left out could
  only have one if a member who replied earlier lost theirs. So adding an outing may bring in
  someone it doesn't suit, by freeing a seat elsewhere.

**Checked as it runs:** The code that finds the seats isn't proved, so each of its answers is
checked. It's proved that an answer which passes seats as many as can be, and the right ones
(seating.stet). Every figure with a limit on seats rests on this. The finished lists are checked to
give a seat to just those members. If either check failed, that part of the page would be blank and
not wrong. It's only tested that they pass.

### Seats and lists

**Proved** (lists.stet):

- Each outing ranks everyone it suits, and nobody else is on its lists. Those with the fewest seats
  on other outings come first, and then the earlier reply.
- The top of the ranking fills the seats, and is listed in the order of the replies. The rest are
  the waiting list, in the order of the ranking. So no outing has more going than it has seats, and
  nobody waits while a seat is empty.

**Only tested:**

- The lists are always finished. They're worked out afresh from the plan, so a change to the
  replies, the season or an outing's details may move people, or take a seat from someone.
- The same replies and outings always give the same lists, whatever's pinned and in whatever order
  the outings were typed or clicked in. Correcting an outing's name moves nobody, unless another in
  the season is the same in everything else.
- The Lists tab and its download give the outings in the order of their bars, and then those who are
  left out. They're for handing round, and show nobody's budget, walk or reasons.
- In that download, a name that a spreadsheet would take for a formula starts with an apostrophe.
- A printout has nothing but the lists. Each starts a sheet, which was only tried by hand.

### The season and its pins

A season has room for 1 to 10 outings, and starts with room for 5. Every figure counts seats, except
popularity, which is how many members an outing suits.

**Proved** (season.stet, bars.stet, app.stet):

- A season never has more outings than it has room for, or the same one twice.
- A bar's "+" figure is exactly what adding that outing would add to the total. A ticket gives
  exactly how far the total would fall without it.
- No press takes a pinned outing out of the season, even on a control that's added later. Only a pin
  button can unpin it, and only the outing form can change it. This leaves out Undo, Redo, Start
  again and another tab's saves, which bring a whole plan with its own pins.

**Checked as it runs:** Whenever the season is replaced, the pinned outings have to be there,
unchanged, and every outing has to be on offer. If not, the press fails and nothing changes. The
proof about pins rests on this check. It's proved that every suggestion, mix and way to make room
passes it, for the plan that it was worked out from.

**Only tested:**

- The bars stay in order of popularity, so that none moves from under the pointer.
- Clicking an outing into a full season lists every way to make room, each with its gain or loss.
  Those are choices and not suggestions, so some may lower the total.

### Reasons, suggestions and mixes

Click people who are left out, or one of the reasons, to select them. The suggestions then aim at
those people.

**Proved** (barriers.stet, advice.stet, mixes.stet, search.stet):

- Everyone who's left out has a reason, and no reason is made up. That holds for the counts beside
  the reasons, and for what's listed against one person and one outing. A day, a price or a walk
  only counts if it's in the way of an outing that they want. They have "No seat left" exactly when
  one in the season suits them.
- The top interest and the best day are those that the most of the people share.
- A suggested swap or addition always reaches more people, and keeps every pinned outing. A swap
  changes only the two outings that it names. If people are selected, either kind gets at least one
  of them a seat.
- The best such swap and the best such addition are the ones suggested. The best reaches the most of
  the selected people, then the most members, and then takes the fewest people's only outing away.
  The lists of who gains and who loses are exact.
- If its search finishes, no other way of filling the season around its pins reaches more people
  than the best mix.
- The most popular mix only passes over an outing if the season is full of pins, or of outings that
  are at least as popular.

**Only tested:**

- Reasons are only asked for those who are left out, and have the right wording and amounts.
- A member's story only says "Could go on" of an outing that would get them a seat if it were added.
  It names any others that suit them as having too few seats.
- If a swap takes someone's only outing away, the page says so, and names them if there are three or
  fewer.
- The search finishes for the made-up club with no limits on seats, or with limits and five outings.

### Changing an outing

The form changes or deletes an outing, or adds a new one. A pinned outing's details can be changed
too. Deleting doesn't ask first, since Undo takes it back.

**Proved** (tailoring.stet, club.stet):

- For an outing in the season, each day in the form gives exactly what saving on that day would do
  to the total, unless another tab changes the plan first.
- A hint is the smallest cut in the price or the walk that brings more people in. It changes nothing
  else, and there is one whenever such a cut would help.
- Adding, changing or deleting an outing leaves the other outings, and the replies, alone.

**Only tested:**

- For any other outing, each day gives the new people that it would reach. A new outing starts out
  fitted to the selected people, or else to everyone left out.
- The form saves just what's typed. It takes a walk in plain metres, and seats as plain digits or as
  "1,000".

### Names

**Proved** (club.stet): No two members have exactly the same name. This is checked whenever replies
are opened or added.

**Only tested** (spelling.stet, outing_names.stet):

- No two outings may be given the same name.
- In comparing members' or outings' names, these make no difference: case, spaces, accents on Latin
  and Greek letters, the dot on an i, the style of an apostrophe or a hyphen, and marks that can't
  be seen. So "Jo Ann Lee" and "Joann Lee", or "René" and "Rene", have to be told apart, as by an
  initial. A name is still shown with its own spelling.
- Marks in other scripts do count. Near matches aren't queried, so "Pat Lee" and "Patricia Lee" are
  two members.
- A saved plan with two names that now count as the same still opens, with both. Such an outing may
  keep its name when it's changed. Such members have to be told apart before their download will
  open.

### Files of replies

A file is CSV, laid out as in the example. The Replies tab lists the answers, and its Download gives
them in the same layout. **Open your own** replaces all the replies, and **Add late replies** adds
to them. Neither asks first, since one Undo takes back the whole file.

**Proved** (reply_files.stet, replies.stet, club.stet, app.stet, walks.stet):

- The replies only change once a file has been accepted, apart from Undo, Redo, Start again and
  another tab's saves.
- A file that's accepted leaves the club with 1 to 1,000 replies. No name in it is there twice, and
  no name in a late file is already among the replies.
- Replies that are opened take the place of all the old ones, and leave the outings and the season
  alone. This is proved of the step that replaces them, and it's only tested that opening a file
  does nothing more.
- Late replies go after the others, and leave the outings, the season and the pins alone. No earlier
  member is left out because of them, and none who was left out gets in. An earlier member can still
  be moved, or lose one of several seats.
- A walk is never read as longer than what's in its cell, nor a whole metre shorter. So km and
  miles are rounded down to a metre, and a mile is 1,609.344 m.
- A walk from 1 to 19, with no unit or just "m", is refused, since it could be metres or miles.
- The text that Download writes for a walk, such as "2 metres", reads back as the same walk.

**Checked as it runs:** A file has to be within 1 MB. So does the download of all the replies that
it would lead to, so that the download opens again.

**Only tested:**

- A file can be chosen with either button. One that's dropped on "Add late replies", or pasted while
  that button has the focus, is added. One that's dropped or pasted anywhere else on the tab is
  opened. Several files at once are refused.
- A file with no fault is accepted. Each row becomes a member with just what it says, in the file's
  order, whether it's opened or added. A download reads back as the same replies.
- A file with any fault is refused whole, with the line, since a skipped row would leave someone out
  unseen. A second reply from a member is a fault, so their first reply stays, and the page names
  them.
- A file that's refused changes nothing, including Undo and Redo.
- A walk is a number with no sign. It may have a unit, in any case and after any space. With no
  unit, "m", "metre" or "metres", it's whole metres, and may have commas between groups of three
  digits. With "km", "mile" or "miles", it has no commas and up to three digits after a point.
- Two ditto marks make one cell out of the replies between them. So a file is refused if a cell,
  even a heading, runs over several lines and holds at least as many of the file's separators as
  there are between its headings. The page gives the line where that row starts, and says to check
  its quote marks. With six headings, a note of several lines may have four commas and not five. A
  note on one line may have any number.

### Saving, Undo and other tabs

**Proved** (app.stet): Start again, which brings back the made-up club, always asks first.

**Checked as it runs:**

- A saved plan is only used if it keeps the rules for a club and a season.
- An outing is only changed or deleted if it's still just as its form had it. It's only tested that
  the form passes the outing that it showed.
- If a form's day showed a change in the total that another tab has made wrong, Save first says so,
  and shows the new figures.
- A form knows its outing by an id. A new outing's is one of 2^53, drawn at random, and is checked
  against those on offer. Only those odds keep it from being a deleted outing's, and it's only
  tested that a form never takes another outing for its own.

**Only tested:**

- The plan is saved in the browser. One from before there were seats opens with no limits, and one
  with a walk from 1 to 19 metres opens as it is.
- Undo (Ctrl+Z) goes back up to 100 changes, until a reload or a change in another tab.
- A tab that missed another's save catches up at its next change. If that was a change to the season
  or a pin, Undo, Redo or Start again, it isn't made, and the page says so. A form or a file is
  saved on top of the newer plan, and a late file is checked against the newer replies.
- If another tab changes an outing while its form is open, Save or Delete first says so and does
  nothing. The form takes in the new details, and keeps what was typed. If the outing was deleted,
  or went with Undo or Start again, the form says so and offers to put it back as a new one,
  whatever has been added since.

## Limits

- The search for the best mix can stop early with dozens of outings on offer, or with a long season
  of outings that have limits on seats. The page then says "Best mix found", and there may be a
  better one.
- Between equally good mixes or suggestions, the choice may follow the order in which the outings
  were typed.
- In names, ø, ł and æ are letters of their own, so "Søren" and "Soren" are two members.
- Stray quote marks with fewer separators between them than the headings have still pass for a note.
- In a file whose lines end in CR alone, a fault's line doesn't count the breaks inside earlier
  notes.
- A saved plan that can't be read isn't offered back. The page warns, and shows the made-up club.
- Two tabs that save within a few milliseconds of each other may lose a change, with no notice.
- The page is written in Stet, whose pages are experimental, and has only been tried in Chromium.
  It's tested that its top takes two rows on a phone, from 360 pixels wide. Undo and Redo have no
  icons there.

## The code

    stet test --scripts   # runs the tests, including test/late_files.py
    stet prove            # proves the claims
    stet release          # writes the site to site/dist

In site/src, state.stet holds the plan, and app.stet and views/ draw it. The other files hold the
rules. Tests sit beside what they test, and a .tests file with no tests in it is there to help them.

- views/steps.tests opens and works the page, and views/readers.tests reads it.
- plain_seats.tests and views/plain_plan.tests are the plain models. They and the spec functions
  must stay apart from the code that they check, or one slip would change both.
- readme_example.tests runs the example above.
- test/late_files.py pastes files, which a page test can't. It needs Python and Chromium.

The page uses Stet's look, data table, tabs, dialogs, toasts, tooltips, shortcuts, list keys, undo,
icons, and the file button and drop zone from uploads. It leaves out these parts:

- `avatar`, since each portrait also has to show whether its member has an outing.
- `sortable`, since the order of a season's outings changes nothing.
- `combobox`, since a plain select is enough for ten interests.
- `panes`, since the columns have to stack on a phone, and there's nothing to resize.
