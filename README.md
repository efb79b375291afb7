# Returned With Corrections

This is a puzzle about paperwork. You want a permit to keep a goose, and the office sends your form back with the stamp of the first desk that objected, never saying why. Work out its secret regulations, and get permits for three clients in as few forms as you can.

## Your first permit

The game is a web page written in Stet. Start it from this folder:

    stet run --watch

1. Open http://127.0.0.1:8080/?office=parish-2, and press "Submit form". The page says "No. 1: returned by Trades."
2. Choose Canon Bell. His *particulars*, the answers that he won't change, are Vicar, Wagon and Crown. Submit his form, and it says "No. 2: returned by Waterworks."
3. Waterworks reads the Bathing field, so tick Bucket and submit again. It says "No. 3: approved!", and Canon Bell may keep a goose.

The ledger lists what you've sent. You can filter it by stamp, or press a number to copy that form. On your map, circle what you think each desk acts on, and drag the desks into order. It then forecasts the next stamp, and the ledger marks any that it doesn't explain. If you're stuck, buy a correction from the clerk. After winning or giving up, read the regulations, and your map is marked against all 6,561 possible forms.

## The rules, and how they're checked

The rules in **bold** must always hold. No proof covers whether the page draws what the rules say, passes on what you press, gets its saves back from the browser, or finishes each job. Those things are only tested.

### Offices

These are proved.

- Identical forms get identical stamps. Each desk either objects or waves forms past later desks, which leaves no mark. A skipped desk does neither. The first objection gives the stamp, and a form with none is approved. Its route says what happened at each desk.
- Every desk acts on some form, and some stamp would change without it. The generator removes any other desk, which always ends and changes no stamp.
- A Parish Office has 6 desks, a Town Hall 8 or 9, and a Ministry 10 or 11. Each returns the untouched form.
- Every office has three clients, and each has an acceptable form. The generator checks this on every call, and tries again until it's so.
- There are 999 offices of each size. A "new" one is one that you haven't played, or any other if none is left.
- No two departments have the same ink. That they're easy to tell apart was judged by eye.

These are only tested.

- The generator ends, and a link always gives the desks and clients that were first published. No two desks share a name, and each reads one or two fields. You're told one field of each objecting desk. A wave passes one to three desks, and just the last two clients need one. The tests try 18 offices, and the slow script tries them all, in native code. The page tests read back parish-2 and town-12.
- A link to an office that doesn't exist says so, and is treated as a link with no office.
- You've played an office once you've made a move there, even if you then throw it out.
- While an office opens, the page says that it's at lunch, and goes on responding. One that you leave meanwhile never takes over.
- One office's clients, stamps, game and toasts never show at another. The compiler checks that a game shows no plain toast, which would follow you.

### Permits, your map and the ending

These are proved.

- A client's form keeps their particulars, which never clash, and every other answer is yours to choose. No form suits two clients.
- A client's permit is the first approved form that you sent with their particulars. You win with all three. Your score is the number of the form that earned the last, plus your fees, and no form is counted twice.
- **Nothing changes your score after you've won or read the regulations.** Reading them also fixes your sent forms, map and fees.
- **Until you read the regulations, the page tells you nothing more of them than your stamps and the corrections that you've paid for.** You also know the clients and the desks' names. The compiler checks that only visit.stet generates an office. That this file lets nothing more out is only tested.
- Circling an answer changes that guess alone.
- A form that's suggested at the ending would earn its client a permit.

These are only tested.

- A dragged card lands where you drop it, and keeps its circles.
- The regulations open only when you ask. Every tab at that office then goes to the ending, which has no queue, and shows your own form.
- After you give up, each client who has no permit is shown their nearest acceptable form, with its changes marked. It starts from the last form that you sent with their particulars, or else the untouched one.

### Corrections

These are proved.

- You can buy a correction for any sent and returned form that has the particulars of a client with no permit yet, and for no other.
- The clerk finds that client's acceptable form that differs in the fewest answers. In a tie he takes the one that's further left, in the topmost field where they differ. He corrects the topmost answer that has to change, and counts the rest.
- **A correction never misleads.** It leaves the particulars alone, and brings the form exactly one answer nearer to approval.
- **You pay once for each correction.** The fee is halved if your map explains every stamp when you buy. It's never more than you were shown, and never changes afterward.

It's only tested that you're asked first, and that the full fee is 6 at a Parish Office, 8 at a Town Hall and 12 at a Ministry.

### Saving

A *move* is sending a new form, changing the map, buying a correction or reading the regulations. Each one writes the whole game to that office's *current* save. The browser may also hold a *legacy* save, from the game's first version.

These are proved.

- **No move loses a sent form,** or a desk's card. A form that's waiting to be saved displaces none that another tab has saved, and stays in your game unless the regulations were read first.
- A game opens from its current save, or, as the owner decided, from the legacy one if only that can be read. It opens as it was saved, except that a map that doesn't fit is replaced by a blank one. That's a map with the wrong desks, a desk of the wrong kind, or a wave that isn't of one to three desks.

These are only tested.

- Tabs share one game, and it outlasts a crash. Saves from every earlier version still open.
- **You're told of every move that isn't saved,** and can play on. Each warning replaces the last, and stays until you dismiss it, leave, or make a move that's saved. That move saves them all, after any that another tab has saved meanwhile.
- If neither save can be read, the game starts afresh. You're told whether damage cost you the game, its latest save or its map, until you dismiss the message or leave. You're told again at each visit until a move saves over it, and never for a good save.
- If a save becomes unreadable while its game is open, the tab saves its own copy over it, and says nothing.
- **One tab never changes another's unsent forms.** A tab that's new to an office starts with the forms and applicant that were changed last, even in a closed tab. From then on they're its own, through a reload or Back. A crash can undo their last minute of changes.

### Pending applications

This list, in the office menu, has the other offices that you've played and whose regulations you haven't read. Press a line to go there.

These are proved.

- **The list never leaves out a pending game that can be read and that you haven't thrown out, and each count is that office's own.** It has nothing else, and goes from Parish Offices to Ministries, each by number. Finding the saves is only tested.
- **Throwing out one office leaves every other as it was.** Nothing is thrown out until you've said yes to a question.
- **Throwing out loses nothing from a game, and never changes its score.** Its unsent forms are kept too.

These are only tested.

- Just the office that you chose leaves the list, in every tab, until your next move there. That outlasts a reload or a crash. Its link still opens it, and a tab that has it open carries on. If the browser won't save, it stays, and the list says so.
- If you throw out a game whose current save is damaged, you're still told of the damage when you go back. A crash within a minute can put that game back on the list.
- The list keeps up with other tabs, and never waits for an office to open. It shows 300 games of 40 forms within two seconds.

### The page

These are only tested, as is everything else that the page shows.

- From 320 pixels wide, with the browser's font at 16 to 24 pixels, everything can be read and used, and the text follows that font. Only the ending's corridor scrolls sideways.
- At the usual font, a window of at least 1280 by 720 opens with all eight rows clear of Submit. A smaller one keeps Submit out of sight until a whole row shows.
- The clerk is in sight whenever Submit is, in windows from 280 pixels high, and hides no answer from the keyboard or the pointer.
- Corrections and the pending list work by keyboard. The arrows, Home and End move among the list's lines.
- The large stamp is the form's own, and is clear of its title. A permit's picture shows the form that earned it.
- At the ending, the corridor scrolls to the goose and her door. The page only moves when you put a client's form on the counter, to bring the corridor into sight.
- A muted game makes no sound. No test checks what the sounds are like.

## What the owner has decided

- The office doesn't read names, so a form that you send as yourself can earn a client's permit. Forms sent after the third permit are free.
- The score is your own affair, so there's no server, and no guard against a debugger or a private window.
- With no office in its address, the page goes to the last one that finished opening.
- Opening an office may fetch a script, so it can fail without a connection. The page then offers to try again.
- If another tab changes the fee while you're being asked, you pay the lower one. If it leaves nothing to buy, a toast says that nothing was charged.
- A correction stays on its form after that client's permit, and at the ending. If "Make the change" gives a form that you've sent, it shows its old number and stamp.
- Resending a saved form isn't a move. Nor are ticking, muting and remembering the last office, which bring no warning when storage is full.
- Unsaved moves count for nothing if another tab reads the regulations first.
- Unsent forms that can't be read are replaced without a word.
- Throwing out needn't make room in storage, and there needn't be a menu while an office is at lunch.

## Limits

The owner has accepted the first two.

- An older version that's loaded *after* this one, as in a rollback, can silently harm a save at its next move. Depending on its age, it drops corrections and their fees, lists a thrown-out game again, or saves over one. A tab that was already open loses its own move instead, with a notice, so reload it.
- If two tabs send a form in the same millisecond, one may be lost without a word.
- Stet's pages are experimental, and this one has only been tried in Chromium. The lunch notice is an ARIA alert and the clerk's words are a status, but neither has been tried with a screen reader.

## Working on the code

    stet prove            # proves the claims
    stet test             # runs the tests, many of them in Chromium
    stet test --scripts   # also runs the Python scripts in test/ on the built site
    slow/every_office.sh  # checks all 2,997 offices, in about nine minutes
    stet release          # writes the site to site/dist

A script occasionally fails with "Chromium has stopped", for no known reason. That has happened both with and without a change of font. Run it again.

| To find | Look in site/src at |
|-|-|
| Stamps | `form`, `procedure` |
| The generator | `staffing`, `pruning`, `clients`, `office` |
| A game's rules | `casefile`, `moves`, `mapping`, `correction`, `queue` |
| What the views may know | `disclosure` |
| The rules for saves | `saves`, `pending` |
| The browser's storage | `archive`, `drafts` |
| An open game's state | `visit`, `counter`, `notices` |
| The page and its drawings | `app`, views/, art/ |
| The tests' shared steps | playing.tests, stored.tests, samples.tests |

Each claim is beside the code that it's about. The shared styles are in site/paper.css, and every breakpoint is in site/sizes.css.

The page uses Stet's look, data table, sortable list, icons, tabs, menus, dialogs, toasts, tooltips and list keys. It leaves out MultiSelect, since a small copy of the form shows which circled answers share a field. It leaves out shortcuts, since Enter already submits a form. The pending list isn't a data table, since its lines are sentences in a fixed order.
