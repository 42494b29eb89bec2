"""Drives the built site in a real Chromium, for what a page test can't do."""

import fcntl
import functools
import http.server
import json
import os
import select
import shutil
import signal
import subprocess
import tempfile
import threading
import time

PATIENCE = 60  # In seconds.


def becomes_true(condition, seconds):
    deadline = time.monotonic() + seconds
    while not condition():
        if time.monotonic() > deadline:
            return False

        time.sleep(0.02)

    return True


class QuietHandler(http.server.SimpleHTTPRequestHandler):
    def log_message(self, *_):
        pass


class Browser:
    """One tab, in a profile of its own that outlasts a kill. Use it in a `with`."""

    def __enter__(self):
        handler = functools.partial(QuietHandler, directory=os.environ["SITE"])
        self.server = http.server.ThreadingHTTPServer(("127.0.0.1", 0), handler)
        threading.Thread(target=self.server.serve_forever, daemon=True).start()
        self.address = f"http://127.0.0.1:{self.server.server_port}"
        self.profile = tempfile.mkdtemp()
        self.start()
        return self

    def __exit__(self, *_):
        self.kill()
        self.server.shutdown()
        shutil.rmtree(self.profile, ignore_errors=True)

    def start(self):
        commands, self.to_browser = os.pipe()
        self.from_browser, replies = os.pipe()
        # Chromium reads its commands from descriptor 3, and replies on 4.
        ends = [fcntl.fcntl(end, fcntl.F_DUPFD, 5) for end in (commands, replies)]
        flags = ["--headless", "--remote-debugging-pipe", f"--user-data-dir={self.profile}"]
        flags.append("--window-size=1280,1000")
        if os.geteuid() == 0:
            flags.append("--no-sandbox")  # Root can't have one.

        program = os.environ.get("CHROME_PATH", "chromium")
        self.process = subprocess.Popen(
            ["bash", "-c", f'exec "$@" 3<&{ends[0]} 4>&{ends[1]}', "-", program, *flags],
            pass_fds=ends,
            env={**os.environ, "TMPDIR": self.profile},
            start_new_session=True,
            stdout=subprocess.DEVNULL,
            stderr=subprocess.DEVNULL,
        )
        for end in (commands, replies, *ends):
            os.close(end)

        self.unread, self.last_id, self.session = b"", 0, None
        tab = self.send("Target.createTarget", url="about:blank")["targetId"]
        self.session = self.send("Target.attachToTarget", targetId=tab, flatten=True)["sessionId"]
        self.send("Page.enable")

    def kill(self):
        """Ends all of this browser's processes, with no chance to write anything."""
        if self.process.returncode is not None:
            return

        os.killpg(self.process.pid, signal.SIGKILL)
        self.process.wait()
        os.close(self.to_browser)
        os.close(self.from_browser)

    def send(self, method, **params):
        self.last_id += 1
        command = {"id": self.last_id, "method": method, "params": params}
        if self.session:
            command["sessionId"] = self.session

        os.write(self.to_browser, json.dumps(command).encode() + b"\0")
        while True:
            while b"\0" not in self.unread:
                assert select.select([self.from_browser], [], [], PATIENCE)[0], f"no reply to {method}"
                more = os.read(self.from_browser, 1 << 20)
                assert more, "Chromium has gone"
                self.unread += more

            message, self.unread = self.unread.split(b"\0", 1)
            reply = json.loads(message)
            if reply.get("id") == self.last_id:
                assert "error" not in reply, (method, reply["error"])
                return reply["result"]

    def run(self, script):
        reply = self.send("Runtime.evaluate", expression=script, returnByValue=True, awaitPromise=True)
        assert "exceptionDetails" not in reply, (script, reply["exceptionDetails"])
        return reply["result"].get("value")

    def wait_for(self, script):
        assert becomes_true(lambda: self.run(script), PATIENCE), f"never true: {script}"

    def open(self):
        self.send("Page.navigate", url=self.address)
        self.wait_for("document.querySelector('#bill') != null")

    def texts(self, selector):
        return self.run(f"[...document.querySelectorAll({json.dumps(selector)})].map(it => it.textContent)")

    def click(self, *labels):
        """Presses the first button that has one of these labels, once there's one to press."""
        self.wait_for(f"""(() => {{
          const button = [...document.querySelectorAll("button:enabled")].find(it =>
            {json.dumps(labels)}.includes(it.ariaLabel ?? it.textContent) && !it.closest("[inert]"))
          button?.click()
          return button != null
        }})()""")
