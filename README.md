# Returned With Corrections

A puzzle about paperwork. You want a permit to keep a goose, and the office sends your form back with the stamp of the first desk that objected, never saying why. Work out its secret procedure, and get permits for three clients in as few forms as you can.

- **The form** has eight fields. Fill it in as yourself, or as a client who won't change some answers.
- **The ledger** lists what you've sent, and can be filtered by stamp. Press a number to copy that form.
- **Your map** is your guess. Circle what you think each desk acts on, and drag the desks into order. It forecasts the next stamp, and the ledger marks any stamp that it doesn't explain.
- **The clerk** sells corrections to clients' returned forms, and their fees are added to your score.
- **The regulations** are shown when you win or give up, and your map is marked against all 6,561 possible forms.
- **Pending applications,** in the office menu, lists the games that you've left half done.

There are three sizes of office, with 999 of each. A link such as `?office=town-12` always gives the same one, and the browser keeps a game for each. An office can take some seconds to generate, so a worker does that while the page says that it's at lunch.

It's written in Stet, whose pages are experimental. It has only been tried in Chromium.

    stet run --watch      # serves it at the address that it prints
    stet prove            # proves the claims
    stet test             # runs the tests, many of them in Chromium
    stet test --scripts   # also kills, slows and listens to a real Chromium, and enlarges its font (needs Python 3)
    slow/every_office.sh  # checks all 2,997 offices, in about five minutes
    stet release          # writes the site to site/dist

## Corrections

- You can buy one for a form that has been sent and returned, and has all the particulars of a client who has no permit yet. A form is corrected once, and looking again is free.
- The clerk finds that client's nearest acceptable form, which differs in the fewest answers. In a tie he takes the one that's further left, in the topmost field where they differ. He corrects the topmost answer that has to change, and counts the rest.
- The fee is 6 at a Parish Office, 8 at a Town Hall and 12 at a Ministry. It's halved if your map explains every stamp in your ledger when you buy, and is never more than you were shown.
- Your score is the number of the form that earned the last permit, plus all fees.
- Whenever Submit is in sight, so is the clerk's offer or correction.
- After you give up, each client who has no permit is shown with their nearest acceptable form. That starts from the last form that you sent with their particulars, or else from the untouched one.

Three things must always hold.

- A correction never misleads. It leaves the client's particulars alone, and brings the form exactly one answer nearer to approval.
- Until you read the regulations, the page tells you nothing more of them than your stamps and the corrections that you've paid for.
- You pay once for each correction, and nothing changes your score after you've won or read the regulations.

## Pending applications

- The list has each office that you've played and whose regulations you haven't read, apart from the one that you're at. Parish Offices come first, then Town Halls, then Ministries, each by number. Pressing a line takes you there. The arrows, Home and End move among the lines.
- A line counts the forms that its office would open with, from today's save or else the first version's. A game that can't be read at all is left out. The list never waits for an office to open.
- "Throw out" asks you to confirm, and then takes that office off the list, in every tab, until you next make a move there.
- A game that you throw out is kept whole, won or not, and so are its unsent forms. Its link still opens it, and a tab that has it open carries on.

Three things must always hold.

- The list never leaves out a pending game that can be read and that you haven't thrown out, and each count is that office's own.
- Throwing out one office leaves every other as it was.
- Throwing out loses nothing from a game, and never changes its score.

## Saving

- A move is sending a new form, changing the map, buying a correction or reading the regulations. Each one saves the whole game. Ticking an answer isn't a move, and nor is sending a form that's already saved.
- If the browser won't save a move, you can play on. Each such move brings a warning, in place of the last, that reloading or leaving will lose those moves. It stays until you dismiss it, leave, or make a move that's saved.
- Moves that aren't saved yet come after any that another tab saves meanwhile. So they count for nothing if that tab reads the regulations.
- There's no warning for what isn't a move: a tick, muting, or which office you were at last.
- A tab that opens an office for the first time starts with the unsent forms and the applicant that were changed last, in any tab. From then on they're its own, through a reload or Back, whether or not you change them there. A crash can undo the last minute of changes to them.

Three things must always hold.

- No move loses a sent form.
- You're told of every move that isn't saved.
- One tab never changes another's unsent forms.

The owner has accepted two limits.

- An older version can harm today's saves if it's loaded *after* today's, as in a rollback. It does so at its next move in that game, without a word. The version before corrections drops them and their fees, one from before the list puts a thrown-out game back on it, and the one that started thrown-out games afresh saves over them. A tab that was already open when today's version arrived does none of that. Where it would have, its own move is lost instead, with a notice that it couldn't be saved, so reload it.
- If two tabs send a form in the same millisecond, one of the forms may be lost, without a word.

## The rules that it keeps

The rules in this first list are proved, apart from the parts that say otherwise. They all share three gaps, which are only tested:

- that the page draws what the rules say, and passes on what you press;
- that your game is saved and read back from the browser, and stays right across tabs and crashes;
- that the page finishes each job, without hanging or stopping on an error.

Here are the rules.

- **Identical forms get identical stamps.** A stamp depends only on the form and the office's fixed list of desks. It comes from the first desk that objects, among those that the form wasn't waved past. If there's none, the form is approved (`procedure.stet`).
- **A form's route says what happened at each desk:** whether the form was passed, waved on or returned there, or skipped it (`procedure.stet`).
- **Every desk can be reached, and matters.** Each desk returns or waves on some form, and some form's stamp would change without it. The generator removes desks until that's so, which always ends and changes no form's stamp (`pruning.stet`).
- **An office is the right size.** A Parish Office has 6 desks, a Town Hall 8 or 9, and a Ministry 10 or 11. Each returns the untouched form (`office.stet`).
- **A client's form keeps all their particulars,** which are the answers that they won't change. Those never clash, and every other answer is yours to choose (`clients.stet`). No form suits two clients (`office.stet`).
- **A client's permit is the first approved form that you sent with all their particulars.** You've won once all three have one, and not before. Your score is the number of the form that earned the last, plus your fees (`casefile.stet`).
- **No form is counted twice, and no move loses a sent form or a desk's card.** Once you've read the regulations, no move changes your sent forms, your map or your fees (`casefile.stet`).
- **A form that's waiting to be saved stays in your game,** and displaces none that another tab has saved, unless the regulations were read first (`moves.stet`). That each move is kept until it's saved, and what becomes of a waiting correction or change to the map, are only tested.
- **Circling an answer changes that one guess, and no other** (`mapping.stet`). That a dragged card lands where you drop it, and leaves your circles alone, isn't proved.
- **A correction never misleads.** The clerk can correct any returned form that has a client's particulars, and picks the change described under Corrections. It keeps those particulars, and leaves exactly as many answers to change as he says. So following his corrections ends in approval (`correction.stet`).
- **You pay once for a correction, and only for one that's on offer.** The fee is halved if your map explains every stamp, and is never more than the fee that you agreed to. No move changes a fee that you've paid, or your score once you've won (`casefile.stet`). The amounts, and that you're asked first, are only tested.
- **A form that's suggested at the ending would earn its client a permit** (`disclosure.stet`). Which clients are shown, that the form is the nearest to your last attempt, and which of its answers are marked as changed, are only tested.
- **The office never says why.** Until you read the regulations, all that it tells you comes from its clients, your stamps, the corrections that you've paid for (`disclosure.stet`), and the desks' names (`mapping.stet`). The compiler checks that only `visit.stet` generates an office. That this file lets nothing more out is only tested, by playing two offices side by side. The office is generated in your browser, so it's no secret from a debugger.
- **A new office is one that you haven't played,** while there's another of that size left (`office.stet`). Finding out which you've played is only tested.
- **If a save can be read, its game opens as it was saved,** with the same forms, corrections, fees and map, and with its regulations read or unread. That goes for one that you threw out too. The one exception is a map that doesn't fit the office's desks, which is replaced by a blank one (`casefile.stet`). That a good save can be read, and that you're told about a damaged one, are only tested.
- **The pending list has every pending game among the saves that were found, and nothing else,** once each and in order. Each count is the number of forms that its office would open with (`pending.stet`). Finding the saves, and that an office also prefers today's save to the first version's, are only tested.
- **Throwing out an office changes no other** (`archive.stet`, `office.stet`), and nothing is thrown out until you've said yes to a question (`app.stet`). That it's the office you chose, and only that one, and that it then stays off the list, are only tested.
- **Throwing out loses nothing.** All that it stores is that office's own game, marked, with the same forms, corrections, fees and map. It removes nothing, and touches no unsent form (`archive.stet`). So coming back never changes a score or a fee (`casefile.stet`).
- **No two departments have the same ink** (`art/stamps.stet`). That they're easy to tell apart was only judged by eye.

This is checked each time an office is generated.

- **Every office has three clients, and each has an acceptable form** with all of their particulars. The generator tries again if the check fails. What's proved is that no office gets out without passing (`office.stet`).

These are only tested. For the first two, the tests try 18 offices, and the slow script tries them all.

- The generator's search ends, and its offices are as the notes describe them. No two desks share a name, a desk reads one or two fields, an objecting desk reads its own, a wave passes one to three desks, and just the last two clients need one.
- An address always gives the same office, down to its regulations and its clients' names and particulars. Links and saved games rely on that, so each is compared with a fingerprint of what was first published. That's done in native code, and the page tests read back parish-2 and town-12 from the page's JavaScript.
- A game that an earlier version saved still loads, with no corrections, and two tabs share one game.
- Your sent forms, your corrections and your map outlast a crash, and unsent forms outlast a reload or a closed tab. One tab never changes another's.
- You're warned of every move that isn't saved, one notice at a time. Once there's room, the next move saves them all.
- The regulations are only opened when you ask, after winning or giving up.
- While an office opens, the page shows its title and a notice, and goes on responding. That goes for a link, a reload, a new office, Back and Forward. An office that you leave meanwhile never takes over the page, and hasn't been played. The notice is an ARIA alert, and hasn't been tried with a screen reader.
- You're never shown one office's clients, stamps or saved game under another's name. The compiler checks that a game shows no plain toast, which would follow you to the next office.
- You're told when damage to a save has cost you sent forms or your map, and never for a good save.
- The large stamp is the form's own, and is clear of its title. A permit's picture shows the form that earned it.
- At the ending, the corridor scrolls to the goose and her door, at any width from 320, and the page stays put. Only putting a client's form on the counter moves the page, to bring the corridor into sight.
- A correction can be bought and made by keyboard, and read from 320 pixels wide. The clerk's words are in an ARIA status, which hasn't been tried with a screen reader.
- At the usual font size, a window of at least 1280 by 720 opens with all eight rows clear of Submit. A smaller one keeps Submit out of sight until a whole row is showing above it.
- The clerk is in sight whenever Submit is, in windows from 280 pixels high, and hides no answer from the keyboard or the pointer.
- With the browser's font at 16 to 24 pixels, and from 320 pixels wide, all of the page can be read and used, and its text follows that font. The page never scrolls sideways, though the ending's corridor does. A script tries twelve screens in 38 windows each.
- The pending list keeps up with other tabs, and works by keyboard and from 320 pixels wide. With 300 games of 40 forms, it opens within two seconds.
- A game that's thrown out stays so through a reload or a crash, and a tab that has it open doesn't list it again without a move. If the browser won't save, the game stays and the list says so.
- A muted game makes no sound. The script counts the sounds that start, and doesn't check what they sound like.
- Everything else that the page shows.

## What the owner has decided

- The office doesn't read names, so a form that you send as yourself earns a client's permit if it has their particulars.
- Forms that are sent after the third permit are free.
- The score is your own affair. So there's no server, and no guard against a debugger or a private window.
- If today's save can't be read but the first version's can, that earlier copy is opened, and the message says so.
- With no office in its address, the page goes to the last one that opened. One that you left while it was at lunch doesn't count.
- Opening an office may fetch the worker's script, so it can fail without a connection. The page then says so, and offers to try again.
- Unsent forms that can't be read are replaced without a word.
- If another tab changes the fee while you're being asked, you pay the lower of the two. If it leaves nothing to buy, a toast says that nothing was charged.
- If "Make the change" gives a form that you've already sent, it shows its old number and stamp, like any other.
- A correction that you've bought stays on its form after that client's permit, and at the ending.
- An office that you threw out still counts as played, so a "new" one is never that one while there's another.
- Throwing out needn't make room in storage, and there needn't be a menu while an office is at lunch.

## Where the brief was silent

- If you throw out a game that opens from an earlier copy, you're still told of the damage when you go back. A crash within a minute can put such a game back on the list.
- A desk either objects or waves. A wave leaves no mark, and a desk that's skipped can't wave.
- You're told which desks there are, and one field that each objecting desk reads.
- The generator also removes a desk that forms do reach, if it never changes a stamp.
- When another tab reads the regulations, this one goes to the ending too, which has no clients, and shows your own form.
- A toast that names a client goes when you leave their office.
- You've played an office once you've sent it a form, changed its map or given up. If you've played all 999 of a size, a "new" one is any of the others.
- A saved game that can't be read is started afresh. If it can, but its map has the wrong desks, a desk of the wrong kind, or a wave that isn't of one to three desks, only the map is. You're told which, until you dismiss the message or leave, and again at each visit until a move has saved over the damage.
- If a save becomes unreadable while its game is open, the tab saves its own copy over it, and says nothing.

## The code

In site/src, the rules are in `form`, `procedure`, `pruning`, `drafting`, `clients`, `office`, `correction`, `casefile`, `moves`, `mapping`, `disclosure` and `pending`, which have no vars or views. `visit` opens an office and has its game's state, which `archive` and `drafts` keep in the browser. views/ has the page's parts, and art/ has the drawings.

The page uses Stet's look, data table, sortable list, icons, tabs, menus, dialogs, toasts and tooltips. It leaves two parts that might have fitted. The combobox's MultiSelect could pick a desk's answers, but a small copy of the form shows which of them share a field, and that's what a guess means. The shortcuts widget would have had one command, and Enter already submits a form. The pending list isn't a data table, since each line is one sentence and their order is fixed. Its keys are those of the list_keys widget.
