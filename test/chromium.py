"""Opens the built site in Chromium, for what a page test can't ask of a browser."""
import contextlib
import functools
import http.server
import json
import os
import subprocess
import tempfile
import threading
import time


class QuietHandler(http.server.SimpleHTTPRequestHandler):
    def log_message(self, *_):
        pass


class Tab:
    def __init__(self, browser, address):
        self.browser, self.address = browser, address
        self.last_id, self.unread, self.session = 0, b"", {}
        target = self.call("Target.createTarget", url="about:blank")
        self.session = self.call("Target.attachToTarget", flatten=True, **target)

    def call(self, method, **params):
        """Sends a command of the DevTools protocol, and waits for its result."""
        self.last_id += 1
        command = {"id": self.last_id, "method": method, "params": params, **self.session}
        self.browser.stdin.write(json.dumps(command).encode() + b"\0")
        self.browser.stdin.flush()
        while True:
            while b"\0" not in self.unread:
                more = self.browser.stdout.read1()
                assert more, "Chromium has gone"
                self.unread += more
            message, self.unread = self.unread.split(b"\0", 1)
            reply = json.loads(message)
            if reply.get("id") == self.last_id:
                assert "error" not in reply, reply
                return reply["result"]

    def run(self, script):
        reply = self.call("Runtime.evaluate", expression=script, returnByValue=True, awaitPromise=True)
        assert "exceptionDetails" not in reply, reply
        return reply["result"].get("value")

    def wait_for(self, condition):
        deadline = time.monotonic() + 60
        while not self.run(f"Boolean({condition})"):
            assert time.monotonic() < deadline, f"never true: {condition}"
            time.sleep(0.05)

    def resize(self, width, height):
        self.call("Emulation.setDeviceMetricsOverride",
                  width=width, height=height, deviceScaleFactor=1, mobile=False)

    def visit(self):
        self.call("Page.navigate", url=self.address)
        self.wait_for("document.querySelector('.frames button')")

    def click(self, name):
        button = f"""[...document.querySelectorAll('button')]
            .find(it => (it.ariaLabel ?? it.textContent) == {json.dumps(name)})"""
        self.wait_for(button)
        self.run(f"{button}.click(); new Promise(requestAnimationFrame)")


@contextlib.contextmanager
def open_tab(width, height):
    handler = functools.partial(QuietHandler, directory=os.environ["SITE"])
    server = http.server.ThreadingHTTPServer(("127.0.0.1", 0), handler)
    threading.Thread(target=server.serve_forever, daemon=True).start()
    program = os.environ.get("CHROME_PATH") or os.environ.get("CHROME") or "chromium"

    # Chromium takes its commands on descriptor 3, answers on 4, and quits when they close. Its own
    # sandbox can't start as root, and it only opens this site.
    with tempfile.TemporaryDirectory(ignore_cleanup_errors=True) as profile, subprocess.Popen(
        ["sh", "-c", 'exec "$0" "$@" 3<&0 4>&1 >/dev/null 2>&1', program, "--headless",
         "--no-sandbox", "--remote-debugging-pipe", f"--user-data-dir={profile}"],
        stdin=subprocess.PIPE, stdout=subprocess.PIPE,
    ) as browser:
        tab = Tab(browser, f"http://127.0.0.1:{server.server_port}/")
        tab.resize(width, height)
        yield tab
