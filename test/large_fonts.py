#!/usr/bin/env python3
"""Sets the browser's own font size, which a page test can't, and looks for anything out of reach."""
import unittest

from chromium import SiteTest

# Gives the words and controls within `root` that can't be read or used. Only the corridor, which
# follows its goose, may scroll sideways.
FIND_FAULTS = """
    async function find_faults(root) {
        const settle = () => new Promise((done, fail) => {
            requestAnimationFrame(() => setTimeout(done));
            setTimeout(() => fail(`no frame was drawn, in a tab that's ${document.visibilityState}`), 20000);
        });
        const shows = part => part.checkVisibility({visibilityProperty: true}) && part.clientWidth != 1
            && !part.parentElement?.closest("svg, select, .sr-only");
        const fits = (box, room) => box.left >= room.left - 1 && box.right <= room.right + 1;
        const page = {left: 0, right: document.documentElement.clientWidth};
        const faults = new Set();
        const report = (what, part) => faults.add(`${what}: ${part.ariaLabel ?? (part.textContent || part.parentElement.textContent).slice(0, 30)}`);

        document.querySelector(root).closest(".desk")?.scrollIntoView({block: "center"});  // A sheet hangs from its card.
        await settle();
        if (document.documentElement.scrollWidth > page.right) faults.add("the page scrolls sideways");
        const [mark, foot] = [".room-for-foot", ".foot:has(#submit-form)"].map(it => document.querySelector(it));
        if (foot && foot.offsetHeight > parseFloat(getComputedStyle(mark).top)) faults.add("the form's foot has outgrown its room");

        const parts = [...document.querySelectorAll(`:is(${root}), :is(${root}) *`)].filter(shows);
        for (const part of parts.filter(part => !part.closest("#corridor-frame"))) {
            if (!fits(part.getBoundingClientRect(), page)) report("off the page", part);
            if (getComputedStyle(part).overflowX != "visible" && part.scrollWidth > part.clientWidth + 1) report("cut off", part);

            let holder = part;
            while (["inline", "contents"].includes(getComputedStyle(holder).display)) holder = holder.parentElement;
            const rooms = [holder, part.closest("button, [popover], .paper, .choice, .desk, td") ?? holder];
            for (const words of [...part.childNodes].filter(node => node instanceof Text && node.data.trim())) {
                const range = new Range();
                range.selectNode(words);
                if (rooms.some(room => !fits(range.getBoundingClientRect(), room.getBoundingClientRect()))) report("spills out", part);
            }
        }

        for (const control of parts.filter(part => part.matches("button, input, select"))) {
            const is_on_top = () => {
                control.scrollIntoView({block: "center"});
                const box = control.getBoundingClientRect();
                return control.contains(document.elementFromPoint(box.x + box.width / 2, box.y + box.height / 2));
            };
            if (!is_on_top() && (await settle(), !is_on_top())) report("can't be pressed", control);
        }

        return [...faults].slice(0, 4);
    }
"""


# A layout is tightest just after it changes, and these widths, in ems, are just over the usual places.
TIGHT_WIDTHS = [20, 23.5, 27.6, 30.1, 40.1, 57.6, 78.8]
MANY_WINDOWS = sorted(
    {(font, 320, 568) for font in [16, 18, 20, 22, 24]}
    | {(font, width, 700) for font in [16, 20, 24] for width in [375, 921, 1260, 1920]}
    | {(font, round(font * ems), font * 60) for font in [16, 24] for ems in TIGHT_WIDTHS}
    | {(24, round(24 * ems), 700) for ems in TIGHT_WIDTHS}
)


def faults_in(browser, windows, root=".page"):
    """Tries the page as it stands in each window, which is a font size, a width and a height."""
    # A stamp is far larger than its place while it's coming down.
    browser.call("Emulation.setEmulatedMedia", features=[{"name": "prefers-reduced-motion", "value": "reduce"}])
    found = {}
    for font, width, height in windows:
        browser.call("Page.setFontSizes", fontSizes={"standard": font})
        browser.call("Emulation.setDeviceMetricsOverride", width=width, height=height, deviceScaleFactor=1, mobile=False)
        faults = browser.evaluate(f"find_faults({root!r}).catch(String)")
        assert isinstance(faults, list), faults
        if faults:
            found[font, width, height] = faults
    return found


class LargeFonts(SiteTest):
    maxDiff = None

    def test_the_map_the_notes_the_ledger_and_the_ending_are_in_reach(self):
        windows = [(24, 1280, 900), (24, 1366, 650), (24, 1680, 920), (24, 320, 700), (20, 1280, 900), (20, 1440, 800)]
        with self.browser_until_killed(script=FIND_FAULTS) as browser:
            browser.wait_for(".guidance")
            self.assertEqual(faults_in(browser, windows), {})
            browser.send()
            browser.wait_for(".entries")
            self.assertEqual(faults_in(browser, windows), {})
            browser.give_up()
            self.assertEqual(faults_in(browser, windows), {})

    def test_every_screen_is_in_reach_at_any_font_and_width(self):
        def look(screen, root=".page"):
            browser.wait_for(root)
            with self.subTest(screen):
                self.assertEqual(faults_in(browser, MANY_WINDOWS, root), {})

        with self.browser_until_killed("ministry-99", FIND_FAULTS) as browser:
            browser.wait_for(".guidance")
            look("a new game")

            browser.send("vicar", "top_hat", "bathtub")
            browser.click(".clerk button")
            look("a question", ".confirm")
            browser.click(".confirm .primary")
            browser.click("[aria-label='Notes on Waterworks']")
            look("a card's sheet", ".guess-sheet")
            browser.evaluate("document.querySelectorAll('.guess-sheet input').forEach(it => it.click())")
            browser.click(".closing button")
            for answer in "wagon castle brown slate gloomy furious crown pond bucket apples cake sentry".split():
                browser.send(answer)
            browser.click(".applicants [role=tab]:last-child")
            browser.send()
            look("a long ledger with a correction, and a card with every answer circled")

            browser.click("[aria-label='How to play']")
            look("the notes", "dialog")
            browser.click("dialog footer button")
            browser.give_up()
            look("a loser's ending")

            browser.call("Page.navigate", url=browser.evaluate("location.origin") + "/?office=parish-2")
            browser.wait_for(".guidance")
            browser.plant_saves(["ministry-999"])
            browser.click(".office")
            look("the menu", "[role=menu]")
            browser.click("[role=menuitem]:nth-of-type(4)")
            look("the pending list", ".pending")
            browser.click(".pending footer button")

            browser.evaluate("Storage.prototype.setItem = () => { throw new DOMException('', 'QuotaExceededError') }")
            browser.send("vicar", "wagon", "crown", "bucket")
            look("a warning", ".toast[data-kind=warning]")
            browser.send("baker", "castle", "furious", "bonnet", "bathtub")
            browser.send("admiral", "bucket")
            browser.evaluate("document.querySelectorAll('.toast button').forEach(it => it.click())")
            look("the permits", ".celebration")
            browser.click(".celebration footer button")
            look("a won game")
            browser.click(".won button")
            browser.click(".toast button")
            look("a winner's ending")


unittest.main()
