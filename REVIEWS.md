# Reviews

## 2027-01-08, at a2d2ab4

**No bug found.** All of this was on the built site, in Chromium.

### What was tried

- About 1,000 random steps, in two tabs and four offices of all three sizes, against a separate model of the rules. They sent forms, bought and made corrections, changed the map, won, gave up, reloaded and threw games out. Every stamp, correction, fee, score, mark and pending line agreed. So did one ending's three suggested forms.
- Doing things twice: a double click and a double tap on a "Throw out" that "Throw it out" then covers, a double click on the winning Submit, and Enter held down on "Buy a correction" and "Give up". None answered a question by accident.
- Killing the browser a second after throwing a game out, with a correction bought at another office. Everything came back as it was left.
- Storage that's full or refused, tabs running the two previous versions, Back and Forward, ten odd links, and dragging a card.
- 17 windows from 320 by 280 to 1920 by 1080, each scrolled from top to bottom. The clerk was in sight whenever Submit was, and every answer could be reached. Up to 920 pixels wide, a toast can cover him while the form's foot is at the very top of the window.
- A ledger of 2,000 forms, and a list of 1,387 games of 40 forms. Each opened in about half a second.

### For the owner to decide

1. **Should throwing out make room?** Storage is full at about 1,400 games of 40 forms, and after throwing out three of them the next form still wasn't saved. The page says "Your changes couldn't be saved on this device." Once that's dismissed, it says no more during that visit, though it goes on stamping forms, and a reload loses them all.
2. **README.md's two lines on older tabs only hold after a rollback.** A tab that was already open when today's version arrived neither dropped a correction nor brought back a thrown-out game. Its own move was lost instead, with the notice above, which doesn't say to reload. An older version that was loaded *after* today's did both, without a word, so a rollback would cost players their corrections and fees. One of those lines is your decision, so both are left as they are.
3. **Should the list be there while your own office opens?** The ticket says that it "doesn't wait for any office to open", and it doesn't wait for those that it lists. But there's no menu while the present office is at lunch, which was over two seconds at parish-364.
4. **Should throwing out clear the unsent form in a page that's still open?** Send Cake at parish-2, load town-12, throw out parish-2, and go Back. The ledger is empty, as it should be, but Cake is still ticked.
