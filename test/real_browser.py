#!/usr/bin/env python3
"""Tries on the built site what a page test can't."""
import itertools
import time
import unittest

from chromium import SiteTest

# Notes the time of each frame, and what the page is saying in it.
WATCH_FRAMES = """
    window.frames_drawn = [];
    (function note() {
        const parts = [...document.querySelectorAll("h1, .office, [role=alert]")];
        frames_drawn.push([performance.now(), parts.map(part => part.textContent).join(" | ")]);
        requestAnimationFrame(note);
    })();
"""

COUNT_SOUNDS = """
    window.sounds_started = 0;
    const ways = [[AudioScheduledSourceNode, "start"], [AudioBufferSourceNode, "start"], [HTMLMediaElement, "play"]];
    for (const [source, method] of ways) {
        const start = source.prototype[method];
        source.prototype[method] = function (...given) {
            sounds_started++;
            return start.apply(this, given);
        };
    }
"""

# The names of each field's answers, as they're saved.
FIELDS = """
    [...document.querySelectorAll(".application .question")].map(row =>
        [...row.querySelectorAll(".choice")].map(it => it.textContent.toLowerCase().replace(" ", "_")))
"""


class RealBrowser(SiteTest):
    def test_a_crash_loses_no_forms_or_guesses_and_brings_back_no_game(self):
        with self.browser_until_killed() as browser:
            # Chromium writes local storage to disk five seconds after its first change, and then
            # about once a minute. So these moves are made just after that first write.
            browser.wait_for(".verdict")
            browser.plant_saves(["town-1", "town-2"])
            time.sleep(7)
            browser.open_pending_list()
            browser.click("[aria-label='Throw out Town Hall No. 1']")
            browser.click(".confirm .danger")
            browser.click(".pending footer button")
            browser.send()
            browser.click("[aria-label='Notes on Hats']")
            browser.click(".guess-sheet input")
            browser.wait_for(".desk-hats .pattern")
            time.sleep(10)

        with self.browser_until_killed() as browser:
            browser.wait_for("[aria-label='Copy form 1']")
            browser.wait_for(".desk-hats .pattern")
            browser.open_pending_list()
            self.assertEqual(browser.pending_lines(), ["Town Hall No. 2, no forms sent"])

    def test_a_list_of_300_long_games_opens_within_two_seconds(self):
        with self.browser_until_killed() as browser:
            browser.send()
            forms = itertools.islice(itertools.product(*browser.evaluate(FIELDS)), 40)
            browser.plant_saves([f"town-{number}" for number in range(1, 301)], forms, like="parish-2")
            started = time.monotonic()
            browser.open_pending_list()
            lines = browser.pending_lines()
            self.assertLess(time.monotonic() - started, 2)
            self.assertEqual(lines, [f"Town Hall No. {number}, 40 forms sent" for number in range(1, 301)])

    def test_high_contrast_shows_each_state_that_has_no_words(self):
        vicar = ".application .choice:nth-of-type(2)"
        client = ".applicants [role=tab]:nth-child(2)"
        presses_and_what_they_mark = [
            (f"{vicar} input", [vicar, ".ledger .answer", ".ledger .copy"]),
            (client, [client]),
            ("[aria-label='Notes on Hats']", []),
            (".guess-sheet input", [".guess-sheet .choice"]),
        ]
        with self.browser_until_killed() as browser:
            forced = [{"name": "forced-colors", "value": "active"}]
            browser.call("Emulation.setEmulatedMedia", features=forced)
            browser.send()
            for pressed, parts in presses_and_what_they_mark:
                before = {part: browser.picture(part) for part in parts}
                browser.click(pressed)
                unchanged = [part for part in parts if browser.picture(part) == before[part]]
                with self.subTest(pressed):
                    self.assertEqual(unchanged, [])

    def test_the_page_goes_on_drawing_while_the_slowest_office_opens(self):
        notice = "Returned With Corrections | Please wait. Parish Office No. 364 is at lunch."
        with self.browser_until_killed("parish-364", WATCH_FRAMES, slowdown=4) as browser:
            self.assertEqual(browser.text(".office"), "Parish Office No. 364")
            frames, now = browser.evaluate("[frames_drawn, performance.now()]")

        times = [at for at, words in frames if words == notice]
        self.assertGreater(len(times), 10)

        # A share of the wait means the same on a slow machine as on a fast one.
        times.append(now)
        longest_freeze = max(later - earlier for earlier, later in zip(times, times[1:]))
        self.assertLess(longest_freeze, (times[-1] - times[0]) / 2)

    def test_an_office_that_cannot_be_opened_can_be_tried_again(self):
        self.server.withholds_workers = True
        with self.browser_until_killed() as browser:
            for is_still_withheld in [True, False]:
                self.assertEqual(browser.text("main button"), "Try again")
                self.assertEqual(browser.text("[role=alert]"), "Parish Office No. 2 couldn't be opened.")
                self.server.withholds_workers = is_still_withheld
                browser.click("main button")
            self.assertEqual(browser.text(".office"), "Parish Office No. 2")

    def test_a_muted_game_makes_no_sound(self):
        with self.browser_until_killed(script=COUNT_SOUNDS) as browser:

            def sounds_on_sending(verdict, *answers):
                browser.evaluate("sounds_started = 0")
                browser.send(*answers)
                time.sleep(0.3)
                self.assertEqual(browser.text(".verdict"), verdict)
                return browser.evaluate("sounds_started")

            browser.click("[aria-label=Mute]")
            self.assertEqual(sounds_on_sending("No. 1: returned by Trades."), 0)
            self.assertEqual(sounds_on_sending("No. 2: approved!", "vicar", "bathtub"), 0)

            browser.reload()
            self.assertEqual(sounds_on_sending("No. 2: approved!"), 0)
            browser.click("[aria-label=Unmute]")
            self.assertEqual(sounds_on_sending("No. 2: approved!"), 3)  # A thump, and two honks.
            browser.click("[aria-label=Mute]")
            self.assertEqual(sounds_on_sending("No. 2: approved!"), 0)


unittest.main()
