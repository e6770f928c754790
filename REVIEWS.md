# Reviews

## 2027-01-09, at 1e8ed37

One small bug, and nothing wrong in the figures, the suggestions or the lists.

### Bugs

**1. Two names that differ only in spacing can count as two members.**

- Input: open a file with the usual headings and the row `J. R. Lee,theatre,Wed,50,900`. Then use
  "Add late replies" on one with `J.R. Lee,theatre,Wed,50,900`.
- Right answer: the late file is refused at line 2, and there's still 1 reply. README.md says that
  spacing makes no difference to what counts as the same name, and SPEC.md that each member counts
  once.
- What happened: it was added with no warning. The headline is "2 of 2 members have an outing", and
  both are going on the matinée. One file with both rows opens too, and so does one with
  `Jo Smith-Ray` and `Jo Smith - Ray`.
- If the owner takes these for near matches, which aren't queried, then it's README.md's word
  "spacing" that promises too much.

### For the owner to decide

These follow README.md, or it's silent on them. Each could hurt someone.

1. **A late file that's dropped on the "Add late replies" button replaces all the replies.** The
   ticket's late file took 96 to 3, without asking. Undo brings them back, but not after a reload or
   a change in another tab. Pasting a file on that tab replaces them too, which the help doesn't say.
2. **A batch can take seats from earlier members, and the page doesn't say whose.** Give Harcombe,
   the matinée and the castle 12 seats each, and add `Zed,theatre,Wed,50,1000`. Carol Denby comes off
   Harcombe, Arthur Bell off the matinée and Christine Yeo off the castle. Each still has an outing,
   but all three lists that were handed round are now wrong.
3. **A second reply can't correct the first.** A batch with Ada Whitlock in it is refused whole. To
   change her answers, the secretary has to download, edit and open all the replies.
4. **A file that's cut short in its last number is accepted.** The late file without its last digit
   gives Bea North a walk of 20 m, and not 200.
5. **"Weds" isn't taken for Wednesday,** so its file is refused, though "Tues" and "Thurs" are read.

I also saw two gaps that the owner has already accepted. A saved plan that's been cut short gives
the warning and the made-up club, with no way back. And with 990 replies, two tabs that each pinned
an outing 20 ms apart lost one pin with no notice, while at 50 ms both were kept.

### What I tried

All of it was on the built page, in Chromium.

- About 130 random clubs, with and without seats, through about 1,000 presses and late files. After
  each, a separate model checked the total, who's left out, the bars, the tickets, the best mix, the
  suggestions, the reasons and the lists. They always agreed.
- About 75 odd files: separators, line endings, encodings, repeated headings, formulas, and the
  largest numbers. Those that opened were the same after a reload, and after a download was opened.
- Odd prices, walks and seats in the form, double clicks, and Ctrl+Z with the form open.
- The same batch twice, the 1,000th and 1,001st reply, leaving the tab during a slow read, undoing
  Start again, a frozen tab, full storage, printing, and a phone's width.
- 1,000 replies with up to 100 outings. No click took a second. Where the search ran out, "Best mix
  found" still beat the most popular mix. In the nine such clubs where I took it, no swap did better.
