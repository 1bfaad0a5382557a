#!/usr/bin/env python3
"""Opens the built page while the browser refuses to read the saved trams.

A page test can't make a read fail, so this drives Chromium itself.
"""
import contextlib
import fcntl
import functools
import http.server
import json
import os
import shutil
import subprocess
import sys
import tempfile
import threading
import time

# The database won't open until the test sets window.is_mended.
FAULT = """{
  const open = IDBFactory.prototype.open
  IDBFactory.prototype.open = function (...details) {
    if (!window.is_mended) throw new DOMException("The connection was lost.", "UnknownError")
    return open.apply(this, details)
  }
}"""


class Site(http.server.SimpleHTTPRequestHandler):
    def log_message(self, *_):
        pass


class Tab:
    """Talks to Chromium through its debugging pipe."""

    def __init__(self, commands, replies):
        self.commands, self.replies = commands, replies
        self.unread, self.calls, self.session = b"", 0, {}
        target = self.call("Target.createTarget", url="about:blank")
        self.session = self.call("Target.attachToTarget", flatten=True, **target)
        self.call("Page.enable")

    def call(self, method, **params):
        self.calls += 1
        command = {"id": self.calls, "method": method, "params": params, **self.session}
        os.write(self.commands, json.dumps(command).encode() + b"\0")
        while True:
            while b"\0" not in self.unread:
                self.unread += os.read(self.replies, 1 << 16) or sys.exit("Chromium has quit.")
            message, self.unread = self.unread.split(b"\0", 1)
            reply = json.loads(message)
            if reply.get("id") == self.calls:
                return reply.get("result", {})

    def run(self, code):
        return self.call("Runtime.evaluate", expression=code).get("result", {}).get("value")

    def text(self):
        return self.run("document.body.innerText") or ""

    def wait_until(self, code):
        deadline = time.monotonic() + 30
        while not self.run(code):
            assert time.monotonic() < deadline, f"Never true: {code}\n{self.text()}"
            time.sleep(0.05)

    def expect(self, text):
        self.wait_until(f"document.body.innerText.includes({json.dumps(text)})")

    def visit(self, url):
        self.run("window.is_old = true")
        self.call("Page.navigate", url=url)
        self.wait_until("!window.is_old && !!document.querySelector('main > *')")

    def click(self, label):
        buttons = "[...document.querySelectorAll('button')]"
        button = f"{buttons}.find(it => it.textContent.trim() == {json.dumps(label)})"
        self.wait_until(f"!!{button}")
        self.run(f"{button}.click()")

    def type(self, selector, text):
        box = f"document.querySelector('{selector}')"
        self.wait_until(f"!!{box}")
        self.run(f"{box}.value = '{text}'")
        self.run(f"{box}.dispatchEvent(new Event('input', {{ bubbles: true }}))")

    def add_tram(self, number):
        self.click("Add a tram")
        self.type("dialog input", number)
        self.click("Add and inspect")

    def wait_until_saved(self):
        # The page asks before it's closed for as long as a change isn't on disk.
        self.wait_until("dispatchEvent(new Event('beforeunload', { cancelable: true }))")


@contextlib.contextmanager
def open_tab():
    names = [os.environ.get("CHROME"), os.environ.get("CHROME_PATH"), "chromium", "google-chrome"]
    chromium = next(name for name in names if name and shutil.which(name))
    (its_input, commands), (replies, its_output) = os.pipe(), os.pipe()

    # Chromium wants the pipe as files 3 and 4.
    ends = [fcntl.fcntl(end, fcntl.F_DUPFD, 10) for end in (its_input, its_output)]
    with tempfile.TemporaryDirectory(ignore_cleanup_errors=True) as profile:
        flags = ["--headless", "--remote-debugging-pipe", f"--user-data-dir={profile}"]
        if os.geteuid() == 0:
            flags.append("--no-sandbox")  # It won't start as root otherwise.
        browser = subprocess.Popen(
            ["bash", "-c", f'exec "$@" 3<&{ends[0]} 4>&{ends[1]}', "bash", chromium, *flags],
            pass_fds=ends, stderr=subprocess.DEVNULL)
        for end in [its_input, its_output, *ends]:
            os.close(end)
        try:
            yield Tab(commands, replies)
        finally:
            browser.terminate()
            browser.wait()


@contextlib.contextmanager
def refused_read(tab, url):
    """Loads the page with the fault, which then passes, so that a write would succeed."""
    fault = tab.call("Page.addScriptToEvaluateOnNewDocument", source=FAULT)
    tab.visit(url)
    tab.call("Page.removeScriptToEvaluateOnNewDocument", **fault)
    tab.run("window.is_mended = true")
    yield
    tab.wait_until_saved()
    tab.visit(url)


def main():
    site = functools.partial(Site, directory=os.environ["SITE"])
    server = http.server.ThreadingHTTPServer(("127.0.0.1", 0), site)
    threading.Thread(target=server.serve_forever, daemon=True).start()
    url = f"http://127.0.0.1:{server.server_port}/"

    with open_tab() as tab:
        # The depot's own tram has a sample's number, so that the samples could land on it too.
        tab.visit(url)
        tab.click("Remove the samples")
        tab.click("Remove")
        tab.expect("There are no trams yet.")
        tab.add_tram("3108")
        tab.expect("0 of 12 wheels measured")
        for box, text in [("diameter", "620"), ("flange", "20"), ("flat", "0")]:
            tab.type(f"#box-0-{box}", text)
        tab.expect("1 of 12 wheels measured")
        tab.wait_until_saved()
        tab.visit(url)
        fleet = tab.text()
        assert "1 of 12 wheels measured" in fleet, fleet

        for button, steps in [
            ("Add a tram", lambda: tab.add_tram("3108")),
            ("Show me some samples", lambda: tab.click("Show me some samples")),
        ]:
            with refused_read(tab, url):
                shown = tab.text()
                if button in shown:
                    steps()
            assert tab.text() == fleet, f"{button} wrote over a saved tram:\n{tab.text()}"

        # Nor does it take the fleet to be empty, on the screen, in a backup or in a restore.
        assert "wouldn't read the saved trams" in shown, shown
        assert "no trams" not in shown and "backup" not in shown, shown


main()
