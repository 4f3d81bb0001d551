"""Opens the built site in Chromium, which can split a page into sheets where a page test can't."""
import base64
import contextlib
import fcntl
import functools
import http.server
import json
import os
import shutil
import subprocess
import tempfile
import threading

# Fills in the form as steps.tests does, and lets the page redraw after each step.
HELPERS = """
    const settle = () => new Promise(done => setTimeout(done))
    const control = name => [...document.querySelectorAll("a, button, label")].find(
      it => (it.querySelector("[aria-label]")?.ariaLabel ?? it.innerText).trim() == name)
    const click = async name => { control(name).click(); await settle() }
    const type = async (name, text) => {
      const field = control(name).control
      field.value = text
      field.dispatchEvent(new Event("input", { bubbles: true }))
      await settle()
    }
"""


class Tab:
    def __init__(self, commands, replies, site):
        self.commands, self.replies, self.site = commands, replies, site
        self.unread, self.last_id, self.session = b"", 0, None
        target = self.send("Target.createTarget", url="about:blank")
        self.session = self.send("Target.attachToTarget", **target, flatten=True)["sessionId"]

    def send(self, method, **params):
        self.last_id += 1
        message = {"id": self.last_id, "method": method, "params": params}
        if self.session:
            message["sessionId"] = self.session
        self.commands.write(json.dumps(message).encode() + b"\0")
        self.commands.flush()
        while True:
            while b"\0" not in self.unread:
                more = os.read(self.replies, 1 << 20)
                assert more, "Chromium has quit"
                self.unread += more
            text, self.unread = self.unread.split(b"\0", 1)
            reply = json.loads(text)
            if reply.get("id") == self.last_id:
                assert "error" not in reply, reply
                return reply["result"]

    def run(self, code, *args):
        """Runs the body of an async function, which gets `args`."""
        call = f"(async args => {{ {HELPERS}; {code} }})({json.dumps(args)})"
        reply = self.send("Runtime.evaluate", expression=call, awaitPromise=True, returnByValue=True)
        assert "exceptionDetails" not in reply, (code, args, reply)
        return reply["result"].get("value")

    def start_afresh(self):
        self.send("Storage.clearDataForOrigin", origin=self.site, storageTypes="all")
        self.send("Page.navigate", url=self.site)
        self.run('while (!control("Report another flight")) await settle()')

    def click(self, name):
        self.run("await click(...args)", name)

    def type(self, name, text):
        self.run("await type(...args)", name, text)

    def answer(self, replies):
        for reply in replies:
            if reply[0].isdigit():
                self.type("Time, 24-hour", reply)
            else:
                self.click(reply)
            if reply != "It stopped to wait for something":
                self.click("Continue")

    def texts(self, selector):
        found = self.run("return [...document.querySelectorAll(args[0])].map(it => it.innerText)", selector)
        assert found, selector
        return found

    def print(self, width, height):
        """Gives a PDF with the default margins. The paper's size is in inches."""
        reply = self.send("Page.printToPDF", paperWidth=width, paperHeight=height)
        return base64.b64decode(reply["data"])


class QuietFiles(http.server.SimpleHTTPRequestHandler):
    def log_message(self, *_):
        pass


@contextlib.contextmanager
def open_site(folder):
    server = http.server.ThreadingHTTPServer(("127.0.0.1", 0), functools.partial(QuietFiles, directory=folder))
    threading.Thread(target=server.serve_forever, daemon=True).start()
    its_input, commands = os.pipe()
    replies, its_output = os.pipe()

    # Chromium takes commands on descriptor 3, and replies on 4.
    def connect():
        for number, pipe in enumerate([fcntl.fcntl(it, fcntl.F_DUPFD, 5) for it in (its_input, its_output)]):
            os.dup2(pipe, 3 + number)

    with tempfile.TemporaryDirectory(ignore_cleanup_errors=True) as profile:
        flags = ["--headless", "--remote-debugging-pipe", "--disable-background-networking"]
        flags += ["--window-size=1280,800", f"--user-data-dir={profile}"]
        if os.geteuid() == 0:
            flags.append("--no-sandbox")  # Chromium won't start as root without this.
        program = os.environ.get("CHROME_PATH") or shutil.which("chromium") or "google-chrome"
        chromium = subprocess.Popen([program, *flags], preexec_fn=connect, close_fds=False, stderr=subprocess.DEVNULL)
        os.close(its_input)
        os.close(its_output)
        try:
            yield Tab(os.fdopen(commands, "wb"), replies, f"http://127.0.0.1:{server.server_port}")
        finally:
            chromium.terminate()
            chromium.wait()
            server.shutdown()
