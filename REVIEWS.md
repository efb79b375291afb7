# Reviews

## 2027-01-08, at fd9647d

**Two bugs found.** Neither touches a sent form, a stamp or a score. All of this was on the built site, in Chromium, and looked where the review below hadn't.

### Bugs

1. **With a larger font in the browser, the map runs off the page, and can't be scrolled to.**
   - Input: set Chromium's font size to "Very large" (24 pixels), leave the zoom at 100%, and open parish-2 in a window of 1280 by 900.
   - Right answer: the whole map can be seen and used, as it can at 1259 by 900 with the same font. It's where you work out the procedure, and it's what halves the clerk's fee.
   - What it did: none of the map shows. There's no sideways scroll bar, and neither the wheel nor focusing a card brings it into sight. It's also cut off in the windows below, where even a desk's name or how far it waves can be out of reach. At the usual font size it was whole in every window.

     | Font size | Window | Pixels of the map's width that show |
     |-|-|-|
     | Large (20) | 1280 by 900 | 116 of 380 |
     | Large (20) | 1440 by 800 | 273 of 380 |
     | Very large (24) | 1366 by 650 | 110 of 410 |
     | Very large (24) | 1440 by 800 | 47 of 456 |
     | Very large (24) | 1680 by 920 | 284 of 456 |

2. **A reload can swap a tab's unsent form for another tab's.** This is a small one, and only happens in a tab where you haven't yet changed the form or the applicant.
   - Input: at parish-2, tick Vicar and Cake. Open a second tab there, which starts with Vicar and Cake. Tick Admiral in the first tab. The second still shows Vicar and Cake. Reload it.
   - Right answer: Vicar and Cake. README.md says that "each tab has its own unsent forms", that they "outlast a reload", and that it's a *new* tab that starts with those that were changed last.
   - What it did: it shows Admiral and Cake, without a word, and neither tab has the earlier form. Going to another office and Back does the same: after Miss Leaven was chosen in the first tab, the second came back with her form on the counter in place of your own.

### What else was tried

- **All 2,997 offices, as the page's JavaScript makes them.** The tests read back only two. Each office's clients and regulations were read off the page, and all 81 fingerprints in slow/fingerprints.txt matched. In each office, the ending's three suggested forms, and one random form's stamp and route along the corridor, agreed with a separate model.
- The ledger's sorting and filter, a filter left on while another tab throws the game out, and tabbing through 69 rows.
- The map by keyboard, with another tab reordering it while a card is held. By touch, in five windows from 320 pixels wide or high: dragging, a canceled drag, dragging to the screen's edge, and reaching every answer on a card's sheet.
- Double presses on "Pay", "Not now", "Keep trying", "Understood" and "Done", in five windows. Enter held down on the winning form, and on Submit just after "Make the change". None did anything twice, or pressed what lay beneath.
- A frozen tab, Back to a page that the browser had kept while its game moved on, and a site served over plain HTTP.
- A crash with three games in play, a form sent as soon as the page came back, and then a second crash. Nothing was lost.
- Eight saves that were cut short or edited, on which the pending list and the office agreed, and clearing the site's data during a game.
- A Ministry with 104 forms and a card with every answer circled, and its ending, at 19 widths. Nothing ran off the page, though the ledger or the ending's table scrolls sideways in its own frame at a few.
- Two tabs sending forms at once. When a script pressed both in the same millisecond, one form of each pair was lost without a word, as Stet's guide to storage warns. At 5 milliseconds apart none was, so a player can't do it, and it isn't counted as a bug.

Not tried: other browsers, a real phone and a screen reader. The four questions below are still open.

## 2027-01-08, at a2d2ab4

**No bug found.** All of this was on the built site, in Chromium.

### What was tried

- About 1,000 random steps, in two tabs and four offices of all three sizes, against a separate model of the rules. They sent forms, bought and made corrections, changed the map, won, gave up, reloaded and threw games out. Every stamp, correction, fee, score, mark and pending line agreed. So did one ending's three suggested forms.
- Doing things twice: a double click and a double tap on a "Throw out" that "Throw it out" then covers, a double click on the winning Submit, and Enter held down on "Buy a correction" and "Give up". None answered a question by accident.
- Killing the browser a second after throwing a game out, with a correction bought at another office. Everything came back as it was left.
- Storage that's full or refused, tabs running the two previous versions, Back and Forward, ten odd links, and dragging a card.
- 17 windows from 320 by 280 to 1920 by 1080, each scrolled from top to bottom. The clerk was in sight whenever Submit was, and every answer could be reached. Up to 920 pixels wide, a toast can cover him while the form's foot is at the very top of the window.
- A ledger of 2,000 forms, and a list of 1,387 games of 40 forms. Each opened in about half a second.

### For the owner to decide

1. **Should throwing out make room?** Storage is full at about 1,400 games of 40 forms, and after throwing out three of them the next form still wasn't saved. The page says "Your changes couldn't be saved on this device." Once that's dismissed, it says no more during that visit, though it goes on stamping forms, and a reload loses them all.
2. **README.md's two lines on older tabs only hold after a rollback.** A tab that was already open when today's version arrived neither dropped a correction nor brought back a thrown-out game. Its own move was lost instead, with the notice above, which doesn't say to reload. An older version that was loaded *after* today's did both, without a word, so a rollback would cost players their corrections and fees. One of those lines is your decision, so both are left as they are.
3. **Should the list be there while your own office opens?** The ticket says that it "doesn't wait for any office to open", and it doesn't wait for those that it lists. But there's no menu while the present office is at lunch, which was over two seconds at parish-364.
4. **Should throwing out clear the unsent form in a page that's still open?** Send Cake at parish-2, load town-12, throw out parish-2, and go Back. The ledger is empty, as it should be, but Cake is still ticked.
