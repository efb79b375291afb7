"""Serves the built site to the scripts beside this file, and drives Chromium over its debugging pipe."""
import contextlib
import functools
import http.server
import json
import os
import shutil
import signal
import subprocess
import tempfile
import threading
import time
import unittest


class QuietHandler(http.server.SimpleHTTPRequestHandler):
    def do_GET(self):
        if "worker" in self.path and self.server.withholds_workers:
            self.send_error(503)
        else:
            super().do_GET()

    def log_message(self, *_):
        pass


class Browser:
    def __init__(self, profile):
        names = ["chromium", "chromium-browser", "google-chrome", "chrome-headless-shell"]
        named = os.environ.get("CHROME") or os.environ.get("CHROME_PATH")
        program = named or next(filter(shutil.which, names))
        flags = ["--headless", "--disable-background-networking", "--remote-debugging-pipe"]
        flags += ["--window-size=1400,1000", "--disable-gpu"]
        if os.geteuid() == 0:
            flags.append("--no-sandbox")  # Chromium's own sandbox doesn't support root.

        # Chromium reads its commands from file 3, and answers on file 4.
        redirected = ["sh", "-c", 'exec "$@" 3<&0 4>&1 </dev/null >/dev/null 2>&1', "sh"]
        self.process = subprocess.Popen(
            [*redirected, program, *flags, f"--user-data-dir={profile}"],
            stdin=subprocess.PIPE,
            stdout=subprocess.PIPE,
            start_new_session=True,
        )
        self.session = {}
        tab = self.call("Target.createTarget", url="about:blank")
        self.session = self.call("Target.attachToTarget", flatten=True, **tab)

    def call(self, method, **params):
        command = {"id": 1, "method": method, "params": params, **self.session}
        self.process.stdin.write(json.dumps(command).encode() + b"\0")
        self.process.stdin.flush()

        # If Chromium never answers, killing it fails the test, which would otherwise hang.
        watchdog = threading.Timer(60, os.killpg, [self.process.pid, signal.SIGKILL])
        watchdog.start()
        try:
            while "id" not in (message := self.receive()):
                pass
        finally:
            watchdog.cancel()
        return message["result"]

    def receive(self):
        message = bytearray()
        while (byte := self.process.stdout.read(1)) != b"\0":
            if not byte:
                raise EOFError("Chromium has stopped")
            message += byte
        return json.loads(message)

    def evaluate(self, expression):
        reply = self.call("Runtime.evaluate", expression=expression, returnByValue=True, awaitPromise=True)
        return reply["result"].get("value")

    def wait_for(self, selector):
        deadline = time.monotonic() + 30
        while not self.evaluate(f"document.querySelector({selector!r}) != null"):
            assert time.monotonic() < deadline, f"the page never showed {selector}"
            time.sleep(0.1)

    def text(self, selector):
        self.wait_for(selector)
        return self.evaluate(f"document.querySelector({selector!r}).textContent")

    def click(self, selector):
        self.wait_for(selector)
        self.evaluate(f"document.querySelector({selector!r}).click()")

    def reload(self):
        # Unlike Page.reload, this doesn't answer until the old page has gone.
        self.call("Page.navigate", url=self.evaluate("location.href"))

    def picture(self, selector):
        self.wait_for(selector)
        time.sleep(0.5)  # This lets any transition finish.
        box = self.evaluate(f"document.querySelector({selector!r}).getBoundingClientRect().toJSON()")
        return self.call("Page.captureScreenshot", clip={**box, "scale": 1})["data"]

    def send(self, *answers):
        """Ticks these answers on the form that's on the counter, and sends it."""
        for answer in answers:
            self.click(f".application .choice:has(.prop-{answer}) input")
        self.click("#submit-form")

    def give_up(self):
        self.click("[aria-label='Give up']")
        self.click(".confirm .primary")
        self.wait_for(".regulations")

    def plant_saves(self, codes, forms=(), like=None):
        """Saves a game with these forms at each office. It's a legacy save with no map, unless `like`
        names an office that the page has saved. Then it's a current one, with that office's map."""
        prefix, game = "casefile-", {"map": []}
        if like:
            stored = self.evaluate("({...localStorage})")
            key = next(key for key in stored if key.endswith(prefix + like))
            prefix, game = key.removesuffix(like), json.loads(stored[key])
        text = json.dumps({**game, "sent": [{"answers": form} for form in forms]})
        self.evaluate(f"for (const code of {codes}) localStorage[{prefix!r} + code] = {text!r}")

    def open_pending_list(self):
        self.click(".office")
        self.click("[role=menuitem]:nth-of-type(4)")
        self.wait_for(".pending")

    def pending_lines(self):
        return self.evaluate("[...document.querySelectorAll('.pending .resume')].map(it => it.textContent)")

    def kill(self):
        os.killpg(self.process.pid, signal.SIGKILL)
        self.process.communicate()


class SiteTest(unittest.TestCase):
    def setUp(self):
        handler = functools.partial(QuietHandler, directory=os.environ["SITE"])
        self.server = http.server.ThreadingHTTPServer(("127.0.0.1", 0), handler)
        self.server.withholds_workers = False
        threading.Thread(target=self.server.serve_forever, daemon=True).start()
        self.profile = tempfile.mkdtemp()
        self.addCleanup(shutil.rmtree, self.profile, ignore_errors=True)

    @contextlib.contextmanager
    def browser_until_killed(self, office="parish-2", script="", slowdown=1):
        browser = Browser(self.profile)
        try:
            browser.call("Page.enable")
            browser.call("Page.addScriptToEvaluateOnNewDocument", source=script)
            browser.call("Emulation.setCPUThrottlingRate", rate=slowdown)
            browser.call("Page.navigate", url=f"http://127.0.0.1:{self.server.server_port}/?office={office}")
            yield browser
        finally:
            browser.kill()
