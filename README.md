# An Outing for Everyone

A dashboard for a club's outings secretary. It shows which mix of outings gives the most members
something that they want and can attend, and who is still left out. It runs in the browser, with no
server, and opens on a made-up club of 96. Its five most popular outings reach 30 people. The best
five reach 74.

- **Click an outing** into the season, and every other bar shrinks to the new people it would
  reach. Point at one first to see who they are.
- **Click the people left out,** or one of the reasons, to see what stops them. The suggested
  addition and swap then aim at those people.
- **Pin** an outing that has to stay, or take the **best mix** for the places that you have.
- **Change an outing** with its pencil, or add your own. The form shows who would come on each day,
  and what a lower price or a shorter walk would do.
- **Replies** lists the answers, and opens your own club's from a CSV file. Download the made-up ones
  to see the layout.

The plan is saved in the browser. Undo (Ctrl+Z) goes back up to 100 changes, until a reload or a
change in another tab.

It's written in Stet, whose pages are experimental. It has only been tried in Chromium.

    stet run --watch    # serves it at http://127.0.0.1:8080
    stet test           # runs the tests
    stet prove          # proves the claims
    stet release        # writes the site to site/dist

## The rules, and what's proved

These are proved for any members and outings. The files are in site/src.

- **A member is reached only by an outing that they want, can afford, are free for and can manage
  on foot,** and any such outing reaches them (reach.stet).
- **Each member counts once.** The total is the number of members with at least one such outing
  (reach.stet). No two members have exactly the same name, which is checked whenever replies are
  opened or a saved plan is read (club.stet).
- **A suggested swap always reaches more people, and keeps every pinned outing.** It changes only
  the two outings that it names. A suggested addition also reaches more people and keeps the pins.
  If people are selected, a suggestion reaches at least one of them. If nobody is, no other single
  swap or addition does better, and one is suggested whenever one would help (advice.stet).
- **A bar's figure is just what adding that outing would add to the total,** and a ticket's "with no
  other" is just what taking it out would cost (bars.stet).
- **No other way of filling the unpinned places reaches more people than the best mix**
  (mixes.stet, search.stet). The search has a limit on its work, which a large club with dozens of
  outings can reach. The page then says "Best mix found", and there may be a better one.
- **Everyone who's left out has a reason, and no reason is made up.** A day, a price or a walk only
  counts if it's in the way of an outing that they want (barriers.stet).
- **A season never has more outings than places, or the same one twice.** Removing, swapping,
  clearing, deleting and both mixes leave a pinned outing in (season.stet, club.stet, mixes.stet).

## What's only tested

- All that's drawn, and that each control calls the right rule. Page tests read the figures back.
  They compare the made-up club's with answers that were worked out separately, and random clubs'
  with a plain model.
- That a suggestion for selected people reaches as many of them as it can, and how ties are settled.
- The most popular mix, the form's hints, the first draft of a new outing, and the wording of reasons.
- Reading and writing CSV, including the refusal of a name that's repeated in another case or spacing.
- Saving, undo, and two tabs at once. If two tabs save in the same instant, the later one wins.

## Where the brief was silent

- A season has 1 to 10 places, and starts with 5. An outing has one of ten interests, and one day
  from Monday to Friday.
- A budget is for each outing, and not for the season. A price or a walk that's exactly at someone's
  limit is fine. Outings fall on different dates, and have room for everyone.
- A swap may take one person's only outing away to bring in more people. The page says so, and names
  them if there are three or fewer. Between equal swaps it picks the one where the fewest
  lose out.
- Clicking an outing into a full season lists every way to make room, including any that would lower
  the total. Those are choices and not suggestions, and each shows its gain or loss.
- The bars stay in order of popularity, so that none moves from under the pointer.
- A file may have up to 1,000 replies. One with any fault is refused whole, with the line, since a
  skipped row would leave someone out unseen. Two members who share a name need to be told apart in it.

## The code

The files in site/src with no views hold the rules. state.stet holds the plan, and views/ draws it.
Tests sit beside what they test.

The page uses Stet's look, data table, tabs, dialogs, toasts, tooltips, shortcuts, list keys, undo,
icons, and the file button and drop zone from uploads. It leaves out these parts:

- `avatar`, since each portrait also has to show whether its member has an outing.
- `sortable`, since the order of a season's outings changes nothing.
- `combobox`, since a plain select is enough for ten interests.
- `panes`, since the columns have to stack on a phone, and there's nothing to resize.
