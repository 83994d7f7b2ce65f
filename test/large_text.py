#!/usr/bin/env python3
"""Checks the built page with the browser's text enlarged, which a page test can't set."""
import functools
import http.server
import json
import os
import shutil
import subprocess
import sys
import tempfile
import threading
import time

# Gives a sentence for each way in which a button doesn't fit.
FIND_FAULTS = """(selector) => {
  const faults = [];
  const isWithin = (inner, outer) =>
    inner.left >= outer.left - 0.5 && inner.right <= outer.right + 0.5;
  const isLevel = (inner, outer) => inner.top >= outer.top - 2 && inner.bottom <= outer.bottom + 2;
  const nameOf = (button) => button.ariaLabel ?? button.textContent;
  const buttons = [...document.querySelectorAll(selector)].filter((it) => it.checkVisibility());
  if (buttons.length === 0) faults.push(`nothing matches ${selector}`);
  for (const button of buttons) {
    const box = button.getBoundingClientRect();
    const fault = (what) => faults.push(`"${nameOf(button)}" ${what}`);
    if (!isWithin(box, { left: 0, right: document.documentElement.clientWidth })) {
      fault("runs off the window");
    }

    const paper = button.closest(".note, dialog");
    if (paper && !isWithin(box, paper.getBoundingClientRect())) fault("runs off its paper");

    const parts = [...button.querySelectorAll("svg")].map((icon) => icon.getBoundingClientRect());
    const texts = document.createTreeWalker(button, NodeFilter.SHOW_TEXT);
    while (texts.nextNode()) {
      for (const word of texts.currentNode.data.matchAll(/\\S+/g)) {
        const range = new Range();
        range.setStart(texts.currentNode, word.index);
        range.setEnd(texts.currentNode, word.index + word[0].length);
        if (range.getClientRects().length > 1) fault(`breaks the word "${word[0]}"`);
        parts.push(range.getBoundingClientRect());
      }
    }

    if (!parts.every((it) => isWithin(it, box) && isLevel(it, box))) fault("doesn't hold its words");
  }

  return faults;
}"""


class Browser:
    """One tab of Chromium, driven over its debugging pipe."""

    def __init__(self, profile):
        names = [os.environ.get("CHROME"), os.environ.get("CHROME_PATH"), "chromium", "google-chrome"]
        program = next(filter(None, map(shutil.which, filter(None, names))), None)
        if program is None:
            sys.exit("Chromium wasn't found on PATH, or by CHROME or CHROME_PATH")

        # It reads commands from descriptor 3, and answers on 4.
        self.process = subprocess.Popen(
            ["sh", "-c", 'exec "$@" 3<&0 4>&1 >/dev/null 2>&1', "sh", program, "--headless",
             "--no-sandbox", "--disable-background-networking", "--remote-debugging-pipe",
             f"--user-data-dir={profile}"],
            stdin=subprocess.PIPE, stdout=subprocess.PIPE)
        self.sent, self.unread, self.session = 0, b"", {}
        tab = self.call("Target.createTarget", url="about:blank")
        self.session = self.call("Target.attachToTarget", flatten=True, **tab)
        self.call("Emulation.setEmulatedMedia",
                  features=[{"name": "prefers-reduced-motion", "value": "reduce"}])

    def call(self, method, **params):
        self.sent += 1
        command = {"id": self.sent, "method": method, "params": params, **self.session}
        self.process.stdin.write(json.dumps(command).encode() + b"\0")
        self.process.stdin.flush()
        while True:
            while b"\0" not in self.unread:
                self.unread += self.process.stdout.read1() or sys.exit("Chromium stopped")
            text, self.unread = self.unread.split(b"\0", 1)
            reply = json.loads(text)
            if reply.get("id") == self.sent:
                return reply["result"] if "result" in reply else sys.exit(f"{method}: {reply}")

    def run(self, function, *arguments):
        reply = self.call("Runtime.evaluate", returnByValue=True, awaitPromise=True,
                          expression=f"({function})(...{json.dumps(arguments)})")
        if "exceptionDetails" in reply:
            sys.exit(f"{arguments}: {reply['result']}")
        return reply["result"].get("value")

    def wait_for(self, selector):
        deadline = time.monotonic() + 60
        while not self.run("(it) => !!document.querySelector(it)", selector):
            if time.monotonic() > deadline:
                sys.exit(f"{selector} never appeared")
            time.sleep(0.05)

    def click(self, selector):
        self.wait_for(selector)
        self.run("(it) => document.querySelector(it).click()", selector)

    def set_screen(self, text_size, width, height):
        self.call("Page.setFontSizes", fontSizes={"standard": text_size})
        self.call("Emulation.setDeviceMetricsOverride",
                  width=width, height=height, deviceScaleFactor=1, mobile=False)
        found = self.run("""async () => {
          await new Promise(requestAnimationFrame);
          return [getComputedStyle(document.documentElement).fontSize, innerWidth, innerHeight];
        }""")
        assert found == [f"{text_size}px", width, height], found

    def close(self):
        self.call("Browser.close")
        self.process.wait()


class QuietHandler(http.server.SimpleHTTPRequestHandler):
    def log_message(self, *_):
        pass


def find_faults(browser, address):
    browser.call("Page.navigate", url=f"{address}/?party=monday-1")
    browser.click(".note .primary")
    browser.wait_for(".moves")
    browser.set_screen(24, 360, 740)
    return browser.run(FIND_FAULTS, ":is(nav, .note) button")


def main():
    handler = functools.partial(QuietHandler, directory=os.environ["SITE"])
    server = http.server.ThreadingHTTPServer(("127.0.0.1", 0), handler)
    threading.Thread(target=server.serve_forever, daemon=True).start()
    with tempfile.TemporaryDirectory(ignore_cleanup_errors=True) as profile:
        browser = Browser(profile)
        try:
            faults = find_faults(browser, f"http://127.0.0.1:{server.server_port}")
        finally:
            browser.close()

    sys.exit("\n".join(faults) or 0)


if __name__ == "__main__":
    main()
