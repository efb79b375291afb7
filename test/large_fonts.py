#!/usr/bin/env python3
"""Sets the browser's own font size, which a page test can't, and looks for anything out of reach."""
import unittest

from chromium import SiteTest

# Gives the words and controls within `root` that can't be read or used. Only the corridor, which
# follows its goose, may scroll sideways.
FIND_FAULTS = """
    async function find_faults(root) {
        const settle = () => new Promise(done => requestAnimationFrame(() => setTimeout(done)));
        const shows = part => part.checkVisibility({visibilityProperty: true}) && part.clientWidth != 1
            && !part.parentElement?.closest("svg, select, .sr-only");
        const fits = (box, room) => box.left >= room.left - 1 && box.right <= room.right + 1;
        const page = {left: 0, right: document.documentElement.clientWidth};
        const faults = new Set();
        const report = (what, part) => faults.add(`${what}: ${part.ariaLabel ?? (part.textContent || part.parentElement.textContent).slice(0, 30)}`);

        await settle();
        if (document.documentElement.scrollWidth > page.right) faults.add("the page scrolls sideways");
        const parts = [...document.querySelectorAll(`:is(${root}), :is(${root}) *`)].filter(shows);
        for (const part of parts.filter(part => !part.closest("#corridor-frame"))) {
            if (!fits(part.getBoundingClientRect(), page) && !part.matches(".large-stamp")) report("off the page", part);
            if (getComputedStyle(part).overflowX != "visible" && part.scrollWidth > part.clientWidth + 1) report("cut off", part);

            let holder = part;
            while (["inline", "contents"].includes(getComputedStyle(holder).display)) holder = holder.parentElement;
            const rooms = [holder, part.closest("button, .paper, .choice, .desk, td") ?? holder];
            for (const words of [...part.childNodes].filter(node => node instanceof Text && node.data.trim())) {
                const range = new Range();
                range.selectNode(words);
                if (rooms.some(room => !fits(range.getBoundingClientRect(), room.getBoundingClientRect()))) report("spills out", part);
            }
        }

        for (const control of parts.filter(part => part.matches("button, input, select"))) {
            const is_on_top = () => {
                control.scrollIntoView({block: "center"});
                const box = control.getBoundingClientRect();
                return control.contains(document.elementFromPoint(box.x + box.width / 2, box.y + box.height / 2));
            };
            if (!is_on_top() && (await settle(), !is_on_top())) report("can't be pressed", control);
        }

        return [...faults].slice(0, 4);
    }
"""


def faults_in(browser, windows, root=".page"):
    """Tries the page as it stands in each window, which is a font size, a width and a height."""
    found = {}
    for font, width, height in windows:
        browser.call("Page.setFontSizes", fontSizes={"standard": font})
        browser.call("Emulation.setDeviceMetricsOverride", width=width, height=height, deviceScaleFactor=1, mobile=False)
        if (faults := browser.evaluate(f"find_faults({root!r})")) != []:
            found[font, width, height] = faults
    return found


def send(browser, *answers):
    for answer in answers:
        browser.click(f".application .choice:has(.prop-{answer}) input")
    browser.click("#submit-form")


def give_up(browser):
    browser.click("[aria-label='Give up']")
    browser.click(".confirm .primary")
    browser.wait_for(".regulations")


class LargeFonts(SiteTest):
    maxDiff = None

    def test_the_map_the_notes_the_ledger_and_the_ending_are_in_reach(self):
        windows = [(24, 1280, 900), (24, 1366, 650), (24, 1680, 920), (24, 320, 700), (20, 1280, 900), (20, 1440, 800)]
        with self.browser_until_killed(script=FIND_FAULTS) as browser:
            browser.wait_for(".guidance")
            self.assertEqual(faults_in(browser, windows), {})
            send(browser)
            browser.wait_for(".entries")
            self.assertEqual(faults_in(browser, windows), {})
            give_up(browser)
            self.assertEqual(faults_in(browser, windows), {})


unittest.main()
