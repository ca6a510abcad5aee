"""Opens the built site in Chromium, and drives it through the DevTools protocol."""
import contextlib
import functools
import http.server
import json
import os
import select
import shutil
import subprocess
import tempfile
import threading
import time

# The bits of a key's `modifiers`.
ALT, CTRL, META, SHIFT = 1, 2, 4, 8


class Browser:
    def __init__(self, process):
        self.process = process
        self.unread = b""
        self.last_id = 0

    def send(self, method, params, **session):
        self.last_id += 1
        request = {"id": self.last_id, "method": method, "params": params, **session}
        self.process.stdin.write(json.dumps(request).encode() + b"\0")
        self.process.stdin.flush()
        while (reply := self.receive()).get("id") != self.last_id:
            pass
        assert "error" not in reply, reply
        return reply["result"]

    def receive(self):
        while b"\0" not in self.unread:
            assert select.select([self.process.stdout], [], [], 90)[0], "the page has hung"
            more = self.process.stdout.read1()
            assert more, "Chromium has gone"
            self.unread += more
        message, self.unread = self.unread.split(b"\0", 1)
        return json.loads(message)


class Tab:
    def __init__(self, browser):
        self.browser = browser
        target = browser.send("Target.createTarget", {"url": "about:blank"})
        self.session = browser.send("Target.attachToTarget", {"flatten": True, **target})

    def send(self, method, **params):
        return self.browser.send(method, params, **self.session)

    def evaluate(self, expression):
        reply = self.send(
            "Runtime.evaluate", expression=expression, returnByValue=True, awaitPromise=True
        )
        assert "exceptionDetails" not in reply, reply
        return reply["result"].get("value")

    def visit(self, address):
        self.send("Page.enable")
        self.send("Page.navigate", url=address)
        while self.browser.receive().get("method") != "Page.loadEventFired":
            pass

    def wait_for_frames(self):
        for _ in range(3):
            self.evaluate("new Promise(requestAnimationFrame)")

    def run_before_each_page(self, source):
        self.send("Page.addScriptToEvaluateOnNewDocument", source=source)

    def open_pool(self, page=""):
        self.visit(site_address() + page)
        assert becomes_true(lambda: self.has("#pool")), "the page didn't start"
        self.wait_for_frames()

    def store(self, **texts):
        """Leaves just these in the site's storage, for the page that's opened next."""
        self.visit(site_address() + "icon.svg")
        self.evaluate(f"localStorage.clear(); void Object.assign(localStorage, {json.dumps(texts)})")

    def press(self, *keys, **details):
        for key in keys:
            self.send("Input.dispatchKeyEvent", type="keyDown", key=key, **details)
            self.wait_for_frames()

    def has(self, selector):
        return self.evaluate(f"document.querySelector({json.dumps(selector)}) != null")

    def text(self, selector):
        matches = f"[...document.querySelectorAll({json.dumps(selector)})]"
        return self.evaluate(f"{matches}.map(it => it.textContent).join(' | ')")


def becomes_true(condition, seconds=20):
    deadline = time.monotonic() + seconds
    while not condition():
        if time.monotonic() > deadline:
            return False
        time.sleep(0.1)
    return True


class QuietHandler(http.server.SimpleHTTPRequestHandler):
    def log_message(self, *_):
        pass


@functools.cache
def site_address():
    handler = functools.partial(QuietHandler, directory=os.environ["SITE"])
    server = http.server.ThreadingHTTPServer(("127.0.0.1", 0), handler)
    threading.Thread(target=server.serve_forever, daemon=True).start()
    return "http://%s:%d/" % server.server_address


@contextlib.contextmanager
def blank_tab():
    """A tab in a new browser. It asks for less motion, so that a pool always looks the same."""
    program = os.environ.get("CHROME") or os.environ.get("CHROME_PATH") or shutil.which("chromium")
    assert program, "put chromium on PATH, or name it in CHROME_PATH"
    with tempfile.TemporaryDirectory(ignore_cleanup_errors=True) as profile:
        # Chromium reads the protocol from descriptor 3, and answers on 4.
        command = [
            "sh", "-c", 'exec "$@" 3<&0 4>&1 >/dev/null 2>&1', "sh", program,
            "--headless", "--no-sandbox", "--disable-background-networking",
            "--remote-debugging-pipe", f"--user-data-dir={profile}",
            "--window-size=900,700", "--force-prefers-reduced-motion",
        ]
        with subprocess.Popen(command, stdin=subprocess.PIPE, stdout=subprocess.PIPE) as process:
            try:
                yield Tab(Browser(process))
            finally:
                process.terminate()
