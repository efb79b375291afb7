# Returned With Corrections

A puzzle about paperwork. You want a permit to keep a goose, and the office sends your form back with the stamp of the first desk that objected, never saying why. Work out its secret procedure, and get permits for three clients in as few forms as you can.

- **The form** has eight fields. Fill it in as yourself, or as a client who won't change some answers.
- **The ledger** lists what you've sent, and can be filtered by stamp. Press a number to copy that form.
- **Your map** is your guess. Circle what you think each desk acts on, and drag the desks into order. It forecasts the next stamp, and the ledger marks any stamp that it doesn't explain.
- **The regulations** are shown when you win or give up, and your map is marked against all 6,561 possible forms.

There are three sizes of office, with 999 of each. A link such as `?office=town-12` always gives the same one, and the browser keeps a game for each.

It's written in Stet, whose pages are experimental. It has only been tried in Chromium.

    stet run --watch      # serves it at the address that it prints
    stet prove            # proves the claims
    stet test             # runs the tests, many of them in Chromium
    slow/every_office.sh  # checks all 2,997 offices, in about ten minutes
    stet release          # writes the site to site/dist

## The rules that it keeps

These are proved.

- **Identical forms get identical stamps.** A stamp depends only on the form and the office's fixed list of desks. It's that of the first desk that objects and that the form wasn't waved past, and the form is approved just when there's no such desk (`procedure.stet`).
- **Every desk can be reached.** For each desk of an office, some form gets there and is returned or waved on by it. The generator removes desks until that's so (`pruning.stet`).
- **Every office has three clients, and each has an acceptable form.** This is checked each time an office is generated, and the generator tries again if the check fails. What's proved is that no office gets out without passing (`office.stet`).
- **A client has a permit just when you've sent an approved form with their particulars,** and you've won just when all three have one (`casefile.stet`).
- **No form is counted twice,** and submitting adds nothing once you've read the regulations (`casefile.stet`).

These are only tested.

- The generator's search ends, and its offices are as the notes describe them. A desk reads one or two fields, an objecting desk reads its own, a wave passes one to three desks, and just the last two clients need one. The tests try 18 offices, and the slow script tries them all.
- Removing a desk changes no form's stamp.
- An address always gives the same office. Links and saved games rely on that, so a change to the generator would spoil them.
- The scores, saving, the locking of a client's answers, and everything that the page shows. No test listens to the sound.

## Where the brief was silent

- A desk either objects or waves. A wave leaves no mark, and a desk that's skipped can't wave.
- You're told which desks there are, and one field that each objecting desk reads.
- The office doesn't read names, so a form that you send as yourself earns a client's permit if it has their particulars.
- The generator also removes a desk that forms do reach, if it never changes a stamp.
- Forms that are sent after the third permit don't count against you.
- A reload keeps your sent forms and your map, but not changes to a form that you haven't sent.

## The code

In site/src, the rules are in `form`, `procedure`, `pruning`, `drafting`, `clients`, `office`, `casefile` and `mapping`, which have no vars or views. `visit` has a game's state, views/ has the page's parts, and art/ has the drawings.

The page uses Stet's look, data table, sortable list, icons, tabs, menus, dialogs, toasts and tooltips. It leaves two parts that might have fitted. The combobox's MultiSelect could pick a desk's answers, but a small copy of the form shows which of them share a field, and that's what a guess means. The shortcuts widget would have had one command, and Enter already submits a form.
