"""Serves the built site on the loopback address, and drives it in a headless Chromium."""
import base64
import contextlib
import functools
import http.server
import json
import os
import shutil
import subprocess
import tempfile
import threading
import time

TIME_LIMIT_SECONDS = 300


def find_chromium():
    names = ["chrome-headless-shell", "chromium", "chromium-browser", "google-chrome"]
    paths = [os.environ.get("CHROME"), os.environ.get("CHROME_PATH"), *map(shutil.which, names)]
    for path in filter(None, paths):
        return path
    raise RuntimeError("Put Chromium on the PATH, or name it in CHROME_PATH.")


class QuietHandler(http.server.SimpleHTTPRequestHandler):
    def log_message(self, *_):
        pass


@contextlib.contextmanager
def open_tab(site):
    handler = functools.partial(QuietHandler, directory=site)
    with (
        http.server.ThreadingHTTPServer(("127.0.0.1", 0), handler) as server,
        tempfile.TemporaryDirectory(ignore_cleanup_errors=True) as profile,
    ):
        threading.Thread(target=server.serve_forever, daemon=True).start()

        # Chromium talks on descriptors 3 and 4. It can't use its own sandbox as root.
        command = ["sh", "-c", 'exec "$@" 3<&0 4>&1 >/dev/null 2>&1', "sh", find_chromium()]
        command += ["--headless", "--remote-debugging-pipe", "--disable-background-networking"]
        command += [f"--user-data-dir={profile}"] + ["--no-sandbox"] * (os.geteuid() == 0)
        with subprocess.Popen(command, stdin=subprocess.PIPE, stdout=subprocess.PIPE) as chromium:
            watchdog = threading.Timer(TIME_LIMIT_SECONDS, chromium.kill)
            watchdog.start()
            try:
                yield Tab(chromium, f"http://127.0.0.1:{server.server_port}")
            finally:
                chromium.terminate()
                chromium.wait()
                watchdog.cancel()
                server.shutdown()


class Tab:
    def __init__(self, chromium, address):
        self.chromium, self.address = chromium, address
        self.session, self.last_id, self.unread = {}, 0, b""

    def call(self, method, **params):
        self.last_id += 1
        request = {"id": self.last_id, "method": method, "params": params, **self.session}
        self.chromium.stdin.write(json.dumps(request).encode() + b"\0")
        self.chromium.stdin.flush()
        while (reply := self.next_message()).get("id") != self.last_id:
            pass
        assert "error" not in reply, f"{method}: {reply}"
        return reply["result"]

    def next_message(self):
        while b"\0" not in self.unread:
            more = self.chromium.stdout.read1(1 << 20)
            assert more, "Chromium has stopped"
            self.unread += more
        message, self.unread = self.unread.split(b"\0", 1)
        return json.loads(message)

    def run(self, script):
        reply = self.call("Runtime.evaluate", expression=script, returnByValue=True)
        assert "exceptionDetails" not in reply, reply
        return reply["result"].get("value")

    def wait_for(self, selector, text):
        """Returns an expression for the element that has this whole text, once there is one."""
        element = (
            f"[...document.querySelectorAll({json.dumps(selector)})]"
            f".find(it => it.textContent.trim() == {json.dumps(text)})"
        )
        deadline = time.monotonic() + 60
        while not self.run(f"Boolean({element})"):
            assert time.monotonic() < deadline, f"no {selector} says {text}"
            time.sleep(0.05)
        return element

    def click(self, label):
        self.run(self.wait_for("button", label) + ".click()")

    def type(self, label, text):
        self.run(self.wait_for("label", label) + ".querySelector('input').select()")
        self.run(self.wait_for("label", label) + ".querySelector('input').focus()")
        self.call("Input.insertText", text=text)

    def open_sample(self):
        """Starts with empty storage."""
        self.session = {}
        context = self.call("Target.createBrowserContext")
        target = self.call("Target.createTarget", url="about:blank", **context)
        self.session = self.call("Target.attachToTarget", flatten=True, **target)
        self.call("Page.navigate", url=self.address)
        self.wait_for("h1", "E-2104 (sample)")

    def open_job(self, job):
        self.open_sample()
        self.run(f"""{{
            const chosen = new DataTransfer(), field = document.querySelector("#job-file");
            chosen.items.add(new File([{json.dumps(json.dumps(job))}], "job.json"));
            field.files = chosen.files;
            field.dispatchEvent(new Event("change", {{bubbles: true}}));
        }}""")
        self.wait_for("h1", job["tag"])

    def heading(self):
        return self.run("document.querySelector('h1').textContent")

    def add_style(self, rules):
        self.run(f"""{{
            const sheet = new CSSStyleSheet();
            sheet.replaceSync({json.dumps(rules)});
            document.adoptedStyleSheets.push(sheet);
        }}""")

    def set_dark_mode(self):
        dark = {"name": "prefers-color-scheme", "value": "dark"}
        self.call("Emulation.setEmulatedMedia", features=[dark])

    def print_to_pdf(self, inches, backgrounds=False):
        width, height = inches
        reply = self.call(
            "Page.printToPDF", paperWidth=width, paperHeight=height, printBackground=backgrounds
        )
        return base64.b64decode(reply["data"])
