"""Opens the built page in Chromium, for what a scene can't measure, such as where a letter is drawn."""
import contextlib
import json
import os
import shutil
import subprocess
import tempfile
import time

import serving

PROGRAM = os.environ.get("CHROME_PATH") or shutil.which("chromium") or shutil.which("google-chrome")


class Tab:
    def __init__(self, process):
        self.process, self.last_id, self.unread, self.session = process, 0, b"", {}
        target = self.send("Target.createTarget", url="about:blank")
        self.session = self.send("Target.attachToTarget", flatten=True, **target)

    def send(self, method, **params):
        self.last_id += 1
        request = {"id": self.last_id, "method": method, "params": params} | self.session
        self.process.stdin.write(json.dumps(request).encode() + b"\0")
        self.process.stdin.flush()
        while (reply := self.receive()).get("id") != self.last_id:
            pass
        assert "error" not in reply, reply
        return reply["result"]

    def receive(self):
        while b"\0" not in self.unread:
            more = self.process.stdout.read1()
            assert more, "Chromium has stopped"
            self.unread += more
        message, self.unread = self.unread.split(b"\0", 1)
        return json.loads(message)

    def evaluate(self, script):
        reply = self.send("Runtime.evaluate", expression=script, returnByValue=True)
        assert "exceptionDetails" not in reply, reply
        return reply["result"].get("value")

    def wait_until(self, script):
        for _ in range(600):
            if self.evaluate(script):
                return
            time.sleep(0.05)
        raise SystemExit(f"this never became true: {script}")

    def visit(self, path, selector):
        """Waits until the page has an element that matches `selector`."""
        self.evaluate("window.isLeaving = true")
        self.send("Page.navigate", url=os.environ["URL"] + path)
        self.wait_until(f"!window.isLeaving && !!document.querySelector({selector!r})?.checkVisibility()")


@contextlib.contextmanager
def open_tab():
    """The tab is signed in as the head guide."""
    assert PROGRAM, "put Chromium on PATH, or set CHROME_PATH"
    with tempfile.TemporaryDirectory(ignore_cleanup_errors=True) as profile:
        flags = ["--headless", "--remote-debugging-pipe", "--window-size=1280,2000", f"--user-data-dir={profile}"]
        flags += ["--no-proxy-server", "--disable-background-networking"]
        if os.environ.get("STET_NO_BROWSER_SANDBOX"):
            flags.append("--no-sandbox")

        # Chromium takes its commands on descriptor 3, and answers on 4.
        command = ["sh", "-c", 'exec "$@" 3<&0 4>&1 >chromium.log 2>&1', "sh", PROGRAM, *flags]
        with subprocess.Popen(command, stdin=subprocess.PIPE, stdout=subprocess.PIPE) as process:
            try:
                tab = Tab(process)
                for cookie in serving.cookies:
                    tab.send("Network.setCookie", name=cookie.name, value=cookie.value, url=os.environ["URL"])
                yield tab
            finally:
                process.terminate()
