"""Drives the built site in Chromium, for what page tests can't have: tabs that really run at once,
scroll bars that take up room, and forced colors. The scripts beside this one import it."""

import datetime
import fcntl
import functools
import http.server
import json
import os
import shutil
import subprocess
import tempfile
import threading
import time

PATIENCE = 60  # In seconds. Only a failing test waits this long.
CLICK = ["Moved", "Pressed", "Released"]


class QuietHandler(http.server.SimpleHTTPRequestHandler):
    def log_message(self, *_):
        pass


class Browser:
    """Serves the folder that SITE names on the loopback address, to a Chromium of its own."""

    def __enter__(self):
        handler = functools.partial(QuietHandler, directory=os.environ["SITE"])
        self.server = http.server.ThreadingHTTPServer(("127.0.0.1", 0), handler)
        threading.Thread(target=self.server.serve_forever, daemon=True).start()
        self.address = f"http://127.0.0.1:{self.server.server_port}/"
        self.profile = tempfile.TemporaryDirectory(ignore_cleanup_errors=True)

        # Chromium takes commands on descriptor 3, replies on 4, and ends when they're closed.
        (commands, self.commands), (self.replies, replies) = os.pipe(), os.pipe()
        theirs = [fcntl.fcntl(end, fcntl.F_DUPFD, 10) for end in (commands, replies)]
        self.process = subprocess.Popen(
            ["bash", "-c", f'exec "$@" 3<&{theirs[0]} 4>&{theirs[1]}', "-",
             os.environ.get("CHROME_PATH") or shutil.which("chromium"),
             *(["--no-sandbox"] if os.geteuid() == 0 else []),  # Root can't have one.
             "--headless", "--disable-gpu", "--disable-background-networking",
             "--remote-debugging-pipe", f"--user-data-dir={self.profile.name}", "about:blank"],
            pass_fds=theirs, stdout=subprocess.DEVNULL, stderr=subprocess.DEVNULL)
        for end in (commands, replies, *theirs):
            os.close(end)
        self.commands = open(self.commands, "wb")
        self.unread, self.results, self.sent = b"", {}, 0
        return self

    def __exit__(self, *_):
        self.send("Browser.close")
        self.process.wait(PATIENCE)
        self.server.shutdown()
        self.profile.cleanup()

    def send(self, method, session=None, **params):
        """Doesn't wait. `result` takes the number that this returns."""
        self.sent += 1
        message = {"id": self.sent, "method": method, "params": params}
        self.commands.write(json.dumps(message | ({"sessionId": session} if session else {})).encode())
        self.commands.write(b"\0")
        self.commands.flush()
        return self.sent

    def result(self, number):
        while number not in self.results:
            chunk = os.read(self.replies, 1 << 20)
            assert chunk, "Chromium has ended"
            *messages, self.unread = (self.unread + chunk).split(b"\0")
            self.results |= {it["id"]: it for it in map(json.loads, messages) if "id" in it}
        reply = self.results.pop(number)
        assert "error" not in reply, reply
        return reply["result"]

    def call(self, method, session=None, **params):
        return self.result(self.send(method, session, **params))


class Tab:
    """Each has a window and a process of its own. The wheel doesn't ease, so that it's soon still."""

    def __init__(self, browser, width=1280, height=800, **media):
        self.browser = browser
        self.target = browser.call("Target.createTarget", url="about:blank", newWindow=True)
        self.session = browser.call("Target.attachToTarget", flatten=True, **self.target)["sessionId"]
        self.resize(width, height)
        features = {"prefers_reduced_motion": "reduce"} | media
        self.call("Emulation.setEmulatedMedia", features=[
            {"name": name.replace("_", "-"), "value": value} for name, value in features.items()])
        self.load()

    def call(self, method, **params):
        return self.browser.call(method, self.session, **params)

    def resize(self, width, height):
        self.call("Emulation.setDeviceMetricsOverride",
                  width=width, height=height, deviceScaleFactor=1, mobile=False)

    def load(self):
        self.call("Page.navigate", url=self.browser.address)
        self.wait_for("document.querySelector('.whose')")

    def close(self):
        self.browser.call("Target.closeTarget", **self.target)

    def start(self, script):
        """Doesn't wait, so another tab can act while this one is busy."""
        return self.browser.send(
            "Runtime.evaluate", self.session, expression=script, awaitPromise=True, returnByValue=True)

    def run(self, script):
        reply = self.browser.result(self.start(script))
        assert "exceptionDetails" not in reply, (script[:200], reply["result"].get("description"))
        return reply["result"].get("value")

    def wait_for(self, condition):
        wait_until(lambda: self.run(f"!!({condition})"), lambda: condition)

    def settle(self):
        self.run("(async () => { for (let i = 0; i < 3; i++) await new Promise(requestAnimationFrame) })()")

    def texts(self, selector):
        return self.run(f"{every(selector)}.map(it => it.textContent.trim())")

    def click(self, label):
        self.wait_for(button(label))
        self.run(f"{button(label)}.scrollIntoView({{ block: 'nearest' }})")
        self.settle()
        box = self.box(button(label))
        self.mouse(box["x"] + box["width"] / 2, box["y"] + box["height"] / 2, *CLICK)

    def box(self, element):
        return self.run(f"{element}.getBoundingClientRect().toJSON()")

    def mouse(self, x, y, *events):
        for event in events:
            self.call("Input.dispatchMouseEvent", type=f"mouse{event}", x=x, y=y,
                      **({} if event == "Moved" else {"button": "left", "clickCount": 1}))

    def type(self, selector, text):
        self.wait_for(f"{every(selector)}[0]")
        self.run(f"{every(selector)}[0].select()")
        self.call("Input.insertText", text=text)

    def saved(self):
        return json.loads(self.run(f"localStorage[{JOURNAL_KEY}] ?? 'null'"))


JOURNAL_KEY = "Object.keys(localStorage).find(key => key.endsWith('journal'))"


def every(selector):
    return f"[...document.querySelectorAll({json.dumps(selector)})]"


def button(label):
    """The last one with this label, which is the one in a dialog that's on top."""
    return (f"{every('button, [role=menuitem]')}"
            f".findLast(it => (it.ariaLabel ?? it.textContent.trim()) == {json.dumps(label)})")


def opening(csv):
    """A script that opens this file."""
    return f"""{{
        const files = new DataTransfer(), field = document.querySelector('input[type=file]')
        files.items.add(new File([{json.dumps(csv)}], 'birds.csv'))
        field.files = files.files
        field.dispatchEvent(new Event('change', {{ bubbles: true }}))
    }}"""


def wait_until(is_done, describe):
    deadline = time.monotonic() + PATIENCE
    while not is_done():
        assert time.monotonic() < deadline, f"gave up waiting: {describe()}"
        time.sleep(0.02)


def days_of(first_year, last_year):
    first, last = datetime.date(first_year, 1, 1), datetime.date(last_year, 12, 31)
    return [first + datetime.timedelta(days) for days in range((last - first).days + 1)]


def one_of_each(names, dates):
    """A file with a column for each name."""
    return "\n".join([",".join(["Date", *names])] + [f"{date}{',1' * len(names)}" for date in dates])
