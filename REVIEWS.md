# Reviews

## 2027-01-09, at 1e8ed37

One small bug, and nothing wrong in the figures, the suggestions or the lists.

### Bugs

**1. Two names that differ only in spacing can count as two members.**

- Input: open a file with the usual headings and the row `J. R. Lee,theatre,Wed,50,900`. Then use
  "Add late replies" on one with `J.R. Lee,theatre,Wed,50,900`.
- Right answer: the late file is refused at line 2, and there's still 1 reply. README.md says that
  spacing makes no difference to what counts as the same name, and SPEC.md that each member counts
  once.
- What happened: it was added with no warning. The headline is "2 of 2 members have an outing", and
  both are going on the matinée. One file with both rows opens too, and so does one with
  `Jo Smith-Ray` and `Jo Smith - Ray`.
- If the owner takes these for near matches, which aren't queried, then it's README.md's word
  "spacing" that promises too much.

### For the owner to decide

These follow README.md, or it's silent on them. Each could hurt someone.

1. **A late file that's dropped on the "Add late replies" button replaces all the replies.** The
   ticket's late file took 96 to 3, without asking. Undo brings them back, but not after a reload or
   a change in another tab. Pasting a file on that tab replaces them too, which the help doesn't say.
2. **A batch can take seats from earlier members, and the page doesn't say whose.** Give Harcombe,
   the matinée and the castle 12 seats each, and add `Zed,theatre,Wed,50,1000`. Carol Denby comes off
   Harcombe, Arthur Bell off the matinée and Christine Yeo off the castle. Each still has an outing,
   but all three lists that were handed round are now wrong.
3. **A second reply can't correct the first.** A batch with Ada Whitlock in it is refused whole. To
   change her answers, the secretary has to download, edit and open all the replies.
4. **A file that's cut short in its last number is accepted.** The late file without its last digit
   gives Bea North a walk of 20 m, and not 200.
5. **"Weds" isn't taken for Wednesday,** so its file is refused, though "Tues" and "Thurs" are read.

I also saw two gaps that the owner has already accepted. A saved plan that's been cut short gives
the warning and the made-up club, with no way back. And with 990 replies, two tabs that each pinned
an outing 20 ms apart lost one pin with no notice, while at 50 ms both were kept.

### What I tried

All of it was on the built page, in Chromium.

- About 130 random clubs, with and without seats, through about 1,000 presses and late files. After
  each, a separate model checked the total, who's left out, the bars, the tickets, the best mix, the
  suggestions, the reasons and the lists. They always agreed.
- About 75 odd files: separators, line endings, encodings, repeated headings, formulas, and the
  largest numbers. Those that opened were the same after a reload, and after a download was opened.
- Odd prices, walks and seats in the form, double clicks, and Ctrl+Z with the form open.
- The same batch twice, the 1,000th and 1,001st reply, leaving the tab during a slow read, undoing
  Start again, a frozen tab, full storage, printing, and a phone's width.
- 1,000 replies with up to 100 outings. No click took a second. Where the search ran out, "Best mix
  found" still beat the most popular mix. In the nine such clubs where I took it, no swap did better.

## 2027-01-09, a second review, at 2847732

Three bugs, of which the last two are small. The code hasn't changed since the review above, so what
that found still stands.

### Bugs

**1. The same replies and outings give different lists, if the outings were typed in another order.**

- Input: in the made-up club, give Harcombe, the matinée and the castle 10 seats each, and download
  the lists. Delete Harcombe. Add it again just as it was (Harcombe House gardens, Gardens, Tue, £34,
  2500 m, 10 seats), click it into the season, and download the lists again.
- Right answer: everyone is on the same outing as before. README.md says that "the same replies and
  outings always give the same lists".
- What happened: 22 of the 30 are on a different outing, with no warning. Alan Pryce goes from
  Harcombe to the matinée. Each set of lists is fair by itself.
- It needs no Delete. Clear the season, and open `Ann,art boats,Mon,50,900` and the same row for Bob.
  Add a Museum (Art) and a Ferry (Boats), each Mon, £10, 100 m and 1 seat, and click in the Museum and
  then the Ferry. Ann gets whichever was typed first. Outings can't be downloaded, so a secretary who
  retypes them on another computer may not get back the lists that were handed round.

**2. A name in capitals can count as a second member.**

- Input: open a file with the row `Ayşe Yılmaz,theatre,Wed,50,900`. Then use "Add late replies" on one
  with `AYŞE YILMAZ,theatre,Wed,50,900`.
- Right answer: the late file is refused at line 2. README.md says that case makes no difference to
  what counts as the same name, and SPEC.md that each member counts once.
- What happened: it was added. The headline is "2 of 2 members have an outing", and both are going on
  the matinée. One file with both `Yusuf Demir` and `YUSUF DEMİR` opens too, and so does one with
  `Νίκος Λέων` and `ΝΙΚΟΣ ΛΕΩΝ`.

**3. A form whose outing was deleted in another tab can be saved onto a different outing.**

- Input: open the form for Wetland bird hides, and type 8 seats. In a second tab, delete that outing,
  and add a new one called Zoo. In the first tab, press Save, and then Save again.
- Right answer: the form says that its outing was deleted, and offers to put it back as a new one, as
  README.md says. Zoo is left alone.
- What happened: the form said "Another tab has changed this to Zoo", and took Zoo's name and details.
  The second Save gave Zoo the 8 seats, and Wetland bird hides was never offered back.

### For the owner to decide

1. **"Best mix found" can be worse than just taking each suggested addition.** Take the made-up
   replies three times over (288), and each outing twice (32), with 36 seats each and room for 8. It
   reaches 243, and once it's in use the page suggests a swap that makes 255. Pressing Add eight times
   from an empty season also makes 255. With 960 replies and 24 outings of 120 seats, it was 810
   against 850. README.md allows this.
2. **Ditto marks in a hand-typed file can drop replies unseen.** With a sixth column for notes, the
   rows `Bob,theatre,Wed,50,900,"` and `Cy,theatre,Wed,50,900,"` add only Bob. Any rows between them
   go too. That's valid CSV for one long note, and the only sign is the count of replies.
3. **In high-contrast mode, the bars of outings that aren't in the season vanish.** The figures stay,
   but on outings in the season they're dark on dark. This was with Chromium's forced colours.
4. **Searching the replies for a budget or a walk, as it's shown, finds nobody.** "£25" and "1 km" give
   no results, though Ada Whitlock's row shows both. "25" finds her.

### What I tried

All of it was on the built page, in Chromium. Apart from the above, I found nothing wrong.

- The Replies table's search, sorting, filter and pages, with the replies replaced under them, and
  pasting a spreadsheet's cell into the search.
- About 30 more files, with extra, reordered and repeated columns, cells of several lines, stray
  quotes, and names that look like code. A download with one answer changed, and a file with only its
  order changed, each opened and undone.
- The best mix in about 200 clubs with the same limit on every outing. Where its search ran out, I
  compared it with a separate model that adds the best outing each time.
- A run of the form's hints, Escape, held keys, touch, Back after another tab's save, blocked storage,
  nothing on offer, and ten pins.
- Printing from dark mode, lists that run over several sheets, and screens 320 pixels wide or high.
