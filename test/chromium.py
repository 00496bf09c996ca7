"""Drives the built site in headless Chromium, for the scripts here. They try what a page test can't."""
import contextlib
import functools
import http.server
import json
import os
import shutil
import subprocess
import tempfile
import threading


class Tab:
    def __init__(self, commands, replies, address):
        self.commands, self.replies, self.address = commands, replies, address
        self.unread, self.session = b"", {}
        target = self.send("Target.createTarget", url="about:blank")
        self.session = self.send("Target.attachToTarget", flatten=True, **target)
        self.send("Page.enable")

    def post(self, method, id=0, **params):
        """Sends a DevTools command, without waiting for it."""
        message = {"id": id, "method": method, "params": params, **self.session}
        self.commands.write(json.dumps(message).encode() + b"\0")

    def send(self, method, until=None, **params):
        """Returns a DevTools command's result, once the event named `until` has come too."""
        self.post(method, id=1, **params)
        result = None
        while result is None or until:
            reply = self.receive()
            assert "error" not in reply, f"{method}: {reply['error']}"
            if reply.get("id") == 1:
                result = reply["result"]
            if reply.get("method") == until:
                until = None
        return result

    def receive(self):
        while b"\0" not in self.unread:
            more = self.replies.read(1 << 16)
            assert more, "Chromium has quit"
            self.unread += more
        message, self.unread = self.unread.split(b"\0", 1)
        return json.loads(message)

    def call(self, function, *arguments):
        """Calls a JavaScript function in the page, and waits for its answer."""
        script = f"({function})(...{json.dumps(arguments)})"
        reply = self.send("Runtime.evaluate", expression=script, returnByValue=True, awaitPromise=True)
        assert "exceptionDetails" not in reply, reply["result"]
        return reply["result"].get("value")

    def load(self, save="{}"):
        self.send("Page.navigate", until="Page.loadEventFired", url=self.address + "/icon.svg")
        self.call("save => { localStorage.clear(); localStorage.progress = save }", save)
        self.send("Page.navigate", until="Page.loadEventFired", url=self.address)
        self.call("""async () => {
            while (!document.querySelector('canvas')) await new Promise(requestAnimationFrame)
        }""")

    def resize(self, width, height):
        self.send(
            "Emulation.setDeviceMetricsOverride",
            width=width, height=height, deviceScaleFactor=1, mobile=False,
        )

    def press(self, label):
        """Presses a button as a key would, wherever it is."""
        self.call("""label => [...document.querySelectorAll('button')]
            .find(button => (button.ariaLabel ?? button.innerText).startsWith(label)).click()""", label)

    def texts(self, selector):
        return self.call("css => [...document.querySelectorAll(css)].map(it => it.textContent)", selector)


class QuietHandler(http.server.SimpleHTTPRequestHandler):
    def log_message(self, *_):
        pass


@contextlib.contextmanager
def open_tab():
    handler = functools.partial(QuietHandler, directory=os.environ["SITE"])
    server = http.server.ThreadingHTTPServer(("127.0.0.1", 0), handler)
    threading.Thread(target=server.serve_forever, daemon=True).start()
    program = os.environ.get("CHROME_PATH") or shutil.which("chromium")
    assert program, "Put chromium on PATH, or name it in CHROME_PATH."
    with tempfile.TemporaryDirectory(ignore_cleanup_errors=True) as profile:
        # Chromium reads its commands from descriptor 3, and replies on 4.
        command = [
            "sh", "-c", 'exec "$@" 3<&0 4>&1 >/dev/null 2>&1', "sh", program,
            "--headless", "--remote-debugging-pipe", f"--user-data-dir={profile}",
        ]
        if os.geteuid() == 0:
            command.append("--no-sandbox")  # Chromium has none for root.
        with subprocess.Popen(command, stdin=subprocess.PIPE, stdout=subprocess.PIPE, bufsize=0) as browser:
            try:
                yield Tab(browser.stdin, browser.stdout, f"http://127.0.0.1:{server.server_port}")
            finally:
                browser.terminate()
