#!/usr/bin/env python3
"""Tries two things that a page test can't stage: the mouse's middle button, and a browser that
refuses to copy. It drives the built site, which SITE names, through Chromium's DevTools pipe."""
import contextlib
import functools
import http.server
import json
import os
import shutil
import subprocess
import tempfile
import threading
import time


class Tab:
    def __init__(self, chromium, origin):
        self.chromium, self.origin, self.calls, self.unread = chromium, origin, 0, b""
        self.session = {}
        target = self.call("Target.createTarget", url="about:blank")
        self.session = self.call("Target.attachToTarget", flatten=True, **target)
        self.call("Emulation.setDeviceMetricsOverride",
                  width=1280, height=800, deviceScaleFactor=1, mobile=False)

    def call(self, method, **params):
        self.calls += 1
        request = {"id": self.calls, "method": method, "params": params, **self.session}
        self.chromium.stdin.write(json.dumps(request).encode() + b"\0")
        while True:
            while b"\0" not in self.unread:
                received = self.chromium.stdout.read(65536)
                assert received, "Chromium has stopped"
                self.unread += received
            message, self.unread = self.unread.split(b"\0", 1)
            reply = json.loads(message)
            if reply.get("id") == self.calls:
                assert "error" not in reply, reply
                return reply["result"]

    def evaluate(self, script):
        answer = self.call("Runtime.evaluate", expression=script, returnByValue=True)
        return answer["result"].get("value")

    def wait_for(self, script):
        deadline = time.monotonic() + 60
        while not (value := self.evaluate(script)):
            assert time.monotonic() < deadline, f"this never came true: {script}"
            time.sleep(0.05)
        return value

    def visit(self, address):
        self.evaluate("window.is_old = true")
        self.call("Page.navigate", url=self.origin + address)
        self.wait_for("!window.is_old && document.querySelector('#board')?.width > 300")

    def mouse(self, event, selector, button):
        box = self.wait_for(f"document.querySelector(`{selector}`)?.getBoundingClientRect().toJSON()")
        self.call("Input.dispatchMouseEvent", type=event, button=button, clickCount=1,
                  x=box["x"] + box["width"] / 2, y=box["y"] + box["height"] / 2)

    def click(self, selector):
        self.mouse("mousePressed", selector, "left")
        self.mouse("mouseReleased", selector, "left")


class QuietHandler(http.server.SimpleHTTPRequestHandler):
    def log_message(self, *_):
        pass


@contextlib.contextmanager
def open_tab(site):
    names = [os.environ.get("CHROME_PATH", ""), "chromium", "chromium-browser", "google-chrome"]
    program = next(filter(None, map(shutil.which, names)), None)
    assert program, "the tests need Chromium"
    handler = functools.partial(QuietHandler, directory=site)
    with http.server.ThreadingHTTPServer(("127.0.0.1", 0), handler) as server, \
            tempfile.TemporaryDirectory(ignore_cleanup_errors=True) as profile:
        threading.Thread(target=server.serve_forever, daemon=True).start()
        flags = ["--headless", "--remote-debugging-pipe", f"--user-data-dir={profile}"]
        if os.geteuid() == 0:
            flags.append("--no-sandbox")  # Chromium won't start as root with its sandbox.

        # Chromium reads calls from file descriptor 3, and answers on 4.
        command = ["sh", "-c", 'exec "$@" 3<&0 4>&1 </dev/null >/dev/null 2>&1', "sh", program]
        with subprocess.Popen(command + flags, bufsize=0,
                              stdin=subprocess.PIPE, stdout=subprocess.PIPE) as chromium:
            try:
                yield Tab(chromium, f"http://127.0.0.1:{server.server_port}")
            finally:
                chromium.terminate()
                server.shutdown()


def the_middle_button_doesnt_nudge_even_if_held(tab):
    enlarge, size = "[aria-label=Enlarge]", "document.querySelector('[aria-label=Size]').value"
    tab.visit("/?plant=fern")
    tab.mouse("mousePressed", enlarge, "middle")
    time.sleep(1.5)
    tab.mouse("mouseReleased", enlarge, "middle")
    assert tab.evaluate(size) == "55" and tab.evaluate("localStorage.length") == 0

    # The left button does nudge there, so the press above didn't just miss.
    tab.click(enlarge)
    tab.wait_for(f"{size} > 55")


def a_link_that_cant_be_copied_is_left_to_copy_by_hand(tab):
    tab.call("Browser.setPermission", permission={"name": "clipboard-write"}, setting="denied")
    tab.visit("/?plant=fern")
    tab.click(".masthead > button:last-of-type")
    tab.click("dialog input")
    tab.call("Input.insertText", text="   ")
    tab.click("dialog .primary")
    notice = tab.wait_for("document.querySelector('#notice').textContent")
    assert notice == "This browser wouldn't copy it. Select the link, and copy it yourself.", notice


if __name__ == "__main__":
    with open_tab(os.environ["SITE"]) as tab:
        the_middle_button_doesnt_nudge_even_if_held(tab)
        a_link_that_cant_be_copied_is_left_to_copy_by_hand(tab)
