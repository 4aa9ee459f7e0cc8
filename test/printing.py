#!/usr/bin/env python3
"""A traced sample interview leaves nothing on the printed form.

A page test can't see colors, so this has Chromium print the built site to PDF, and compares the
form that's printed after each way of tracing with the blank one, byte for byte.
"""
import base64
import contextlib
import http.server
import json
import os
import re
import shutil
import subprocess
import sys
import tempfile
import threading
import time


class Site(http.server.SimpleHTTPRequestHandler):
    def __init__(self, *args):
        super().__init__(*args, directory=os.environ["SITE"])

    def log_message(self, *args):
        pass


class Tab:
    """A tab of Chromium, which takes the DevTools protocol through a pair of pipes."""

    def __init__(self, browser):
        self.browser, self.calls, self.session = browser, 0, {}
        target = self.call("Target.createTarget", url="about:blank")
        self.session = self.call("Target.attachToTarget", flatten=True, **target)
        self.call("Emulation.setFocusEmulationEnabled", enabled=True)

    def call(self, method, **params):
        self.calls += 1
        request = {"id": self.calls, "method": method, "params": params, **self.session}
        self.browser.stdin.write(json.dumps(request).encode() + b"\0")
        self.browser.stdin.flush()
        while (reply := self.next_message()).get("id") != self.calls:
            pass
        if "error" in reply:
            sys.exit(f"{method} failed: {reply['error']}")
        return reply["result"]

    def next_message(self):
        message = bytearray()
        while (byte := self.browser.stdout.read(1)) != b"\0":
            if not byte:
                sys.exit("Chromium has stopped.")
            message += byte
        return json.loads(message)

    def evaluate(self, expression):
        reply = self.call("Runtime.evaluate", expression=expression, returnByValue=True)
        if "exceptionDetails" in reply:
            sys.exit(f"{expression} failed: {reply['result']}")
        return reply["result"].get("value")

    def wait_until(self, expression):
        deadline = time.monotonic() + 60
        while not self.evaluate(f"Boolean({expression})"):
            if time.monotonic() > deadline:
                sys.exit(f"This never came true: {expression}")
            time.sleep(0.05)

    def find(self, selector):
        element = f"document.querySelector({json.dumps(selector)})"
        self.wait_until(element)
        return element

    def click(self, selector):
        element = self.find(selector)
        self.evaluate(element + ".scrollIntoView({block: 'center', behavior: 'instant'})")
        box = self.evaluate(element + ".getBoundingClientRect().toJSON()")
        x, y = box["x"] + box["width"] / 2, box["y"] + box["height"] / 2
        for kind in ["mouseMoved", "mousePressed", "mouseReleased"]:
            self.call("Input.dispatchMouseEvent", type=kind, x=x, y=y, button="left", clickCount=1)

    def press_enter_in(self, selector):
        self.evaluate(self.find(selector) + ".focus()")
        self.call("Input.dispatchKeyEvent", type="keyDown", key="Enter", text="\r")
        self.call("Input.dispatchKeyEvent", type="keyUp", key="Enter")

    def open_form(self, address, width, scheme):
        self.call("Page.navigate", url="about:blank")
        self.wait_until("!document.querySelector('.sheet')")
        self.call("Emulation.setDeviceMetricsOverride",
                  width=width, height=800, deviceScaleFactor=1, mobile=False)
        self.call("Emulation.setEmulatedMedia",
                  features=[{"name": "prefers-color-scheme", "value": scheme}])
        self.call("Page.navigate", url=address)
        self.find(".sheet")
        # Chromium paints an element later once it has faded, which changes the PDF's bytes but not
        # its ink. Giving every element its own layer fixes that order.
        self.evaluate("""
            document.adoptedStyleSheets.push(new CSSStyleSheet());
            document.adoptedStyleSheets.at(-1).replaceSync(".sheet * { isolation: isolate }");
        """)
        if width < 800:
            self.click("[role=tab]:nth-of-type(3)")

    def printed(self):
        # Fading has to have finished, or ink that's on its way wouldn't show.
        self.wait_until("!document.querySelector('.sheet').getAnimations({subtree: true}).length")
        pdf = self.call("Page.printToPDF", printBackground=True, generateTaggedPDF=False)
        return re.sub(rb"/(CreationDate|ModDate) \(.*?\)", b"", base64.b64decode(pdf["data"]))


@contextlib.contextmanager
def open_chromium():
    names = [os.environ.get("CHROME_PATH", "chromium"), "chromium-browser", "google-chrome"]
    program = next(filter(None, map(shutil.which, names)), None) or sys.exit("It needs Chromium.")
    with tempfile.TemporaryDirectory(ignore_cleanup_errors=True) as profile:
        flags = ["--headless", "--remote-debugging-pipe", "--disable-background-networking",
                 f"--user-data-dir={profile}"]
        if os.environ.get("STET_NO_BROWSER_SANDBOX") == "1":
            flags.append("--no-sandbox")
        # Chromium expects its pipes as the descriptors 3 and 4.
        command = ["sh", "-c", 'exec "$@" 3<&0 4>&1 >/dev/null 2>&1', "sh", program, *flags]
        with subprocess.Popen(command, stdin=subprocess.PIPE, stdout=subprocess.PIPE) as browser:
            try:
                yield Tab(browser)
            finally:
                browser.terminate()


# The route to this answer has a skip, ticked check boxes, and answers that are written in.
ANSWER = '[aria-label="Question 15: 2 Only some"]'


def by_pointer(tab):
    tab.click(ANSWER)
    for traced in [".visited", ".skipped", ".current", ".followed", ".chosen .code", ".chosen .tick",
                 ".chosen .digits", ".chosen .skip"]:
        tab.find(f".sheet {traced}")


def by_keyboard(tab):
    tab.press_enter_in('[aria-label="Question 7: 6 Other"]')
    tab.find(".chosen .answer:focus-visible .blank")


def by_typing(tab):
    tab.click('[aria-label="Question 10: If 1 or more"]')
    tab.find(".sheet input:focus")
    tab.call("Input.insertText", text="3")
    tab.wait_until("document.activeElement.value.includes('3')")


def by_mistyping(tab):
    by_typing(tab)
    tab.call("Input.insertText", text="000")
    tab.find(".sheet .rule")


def at_random(tab):
    tab.click(".route-bar > button")
    tab.find(".current .closing")


def main():
    server = http.server.ThreadingHTTPServer(("127.0.0.1", 0), Site)
    threading.Thread(target=server.serve_forever, daemon=True).start()
    address = f"http://127.0.0.1:{server.server_port}/"
    faults = []
    with open_chromium() as tab:
        for window in [(1280, "light"), (1280, "dark"), (390, "light")]:
            tab.open_form(address, *window)
            blank = tab.printed()
            tab.evaluate(tab.find(f"{ANSWER} .code") + ".style.borderColor = 'blue'")
            if tab.printed() == blank:
                faults.append(f"{window}: this script can't see a circled code.")

            for trace in [by_pointer, by_keyboard, by_typing, by_mistyping, at_random]:
                tab.open_form(address, *window)
                trace(tab)
                if tab.printed() != blank:
                    faults.append(f"{window}: tracing {trace.__name__} shows on the paper.")

    if faults:
        sys.exit("\n".join(faults))


if __name__ == "__main__":
    main()
