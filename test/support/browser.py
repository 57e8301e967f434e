"""Opens the built site in Chromium, and drives it through the DevTools protocol."""
import contextlib
import functools
import http.server
import json
import os
import shutil
import subprocess
import sys
import tempfile
import threading

THEMES = ["light", "dark"]

# `formatted` is the clipboard's HTML, if it has any. It returns whether the page took `source`.
PASTE = """async (source, formatted = null) => {
  while (!document.querySelector('.app')) await new Promise(requestAnimationFrame)
  const clipboardData = new DataTransfer()
  clipboardData.setData('text/plain', source)
  if (formatted) clipboardData.setData('text/html', formatted)
  const event = new ClipboardEvent('paste', {clipboardData, bubbles: true, cancelable: true})
  document.querySelector('.app').dispatchEvent(event)

  // The page stores its article once it has taken it in.
  for (let frame = 0; frame < 600; frame++) {
    await new Promise(requestAnimationFrame)
    const {article} = sessionStorage
    if (article === source || article === formatted) return article === source
  }
  throw new Error('The page did not take this article: ' + source)
}"""

# Presses a button, and waits for the page to be drawn. It gives up if the button is disabled.
PRESS = """async label => {
  const button = [...document.querySelectorAll('button')].find(it => it.innerText.trim() == label)
  if (button.disabled) return false
  button.click()
  for (let frame = 0; frame < 2; frame++) await new Promise(requestAnimationFrame)
  return true
}"""

READ_PIXELS = """async (png, points) => {
  const bytes = Uint8Array.from(atob(png), c => c.charCodeAt(0))
  const image = await createImageBitmap(new Blob([bytes]))
  const canvas = new OffscreenCanvas(image.width, image.height).getContext('2d')
  canvas.drawImage(image, 0, 0)
  const {data} = canvas.getImageData(0, 0, image.width, image.height)
  return points.map(([x, y]) => [0, 1, 2].map(i => data[(y * image.width + x) * 4 + i]))
}"""


class Browser:
    def __init__(self, process, site_address):
        self.process, self.site_address = process, site_address
        self.last_id, self.unread = 0, b""

    def send(self, method, session=None, **params):
        self.last_id += 1
        request = {"id": self.last_id, "method": method, "params": params}
        if session:
            request["sessionId"] = session
        self.process.stdin.write(json.dumps(request).encode() + b"\0")
        self.process.stdin.flush()
        while (reply := self.receive()).get("id") != self.last_id:
            pass
        if "error" in reply:
            raise RuntimeError(f"{method}: {reply['error']}")
        return reply["result"]

    def receive(self):
        while b"\0" not in self.unread:
            more = self.process.stdout.read1()
            if not more:
                raise RuntimeError("Chromium has stopped.")
            self.unread += more
        message, self.unread = self.unread.split(b"\0", 1)
        return json.loads(message)

    def open_site(self):
        tab = Tab(self)
        tab.send("Page.navigate", url=self.site_address)
        return tab


class Tab:
    def __init__(self, browser):
        self.browser = browser
        target = browser.send("Target.createTarget", url="about:blank", newWindow=True)
        self.session = browser.send("Target.attachToTarget", flatten=True, **target)["sessionId"]
        self.resize(1400, 900)

    def send(self, method, **params):
        return self.browser.send(method, self.session, **params)

    def resize(self, width, height, scale=1):
        size = {"width": width, "height": height, "deviceScaleFactor": scale, "mobile": False}
        self.send("Emulation.setDeviceMetricsOverride", **size)

    def call(self, function, *arguments):
        """Calls a JavaScript function, which is given as its source."""
        code = f"({function})(...{json.dumps(arguments)})"
        reply = self.send(
            "Runtime.evaluate", expression=code, awaitPromise=True, returnByValue=True
        )
        if "exceptionDetails" in reply:
            raise RuntimeError(reply["result"].get("description"))
        return reply["result"].get("value")

    def paste(self, source, formatted=None):
        return self.call(PASTE, source, formatted)

    def press(self, label):
        return self.call(PRESS, label)

    def pixels(self, points):
        """The red, green and blue that are drawn at each of these points of the window."""
        picture = self.send("Page.captureScreenshot", optimizeForSpeed=True)["data"]
        return self.call(READ_PIXELS, picture, points)


class QuietFiles(http.server.SimpleHTTPRequestHandler):
    def log_message(self, *_):
        pass


def find_chromium():
    named = [os.environ.get("CHROME"), os.environ.get("CHROME_PATH")]
    on_path = map(shutil.which, ["chromium", "chromium-browser", "google-chrome"])
    return next(filter(None, [*named, *on_path]), None) or sys.exit("This test needs Chromium.")


@contextlib.contextmanager
def start():
    files = functools.partial(QuietFiles, directory=os.environ.get("SITE", "site/tmp/site"))
    with (
        http.server.ThreadingHTTPServer(("127.0.0.1", 0), files) as server,
        tempfile.TemporaryDirectory(ignore_cleanup_errors=True) as profile,
    ):
        threading.Thread(target=server.serve_forever, daemon=True).start()
        command = [find_chromium(), "--headless", "--remote-debugging-pipe", "--disable-gpu"]
        command += [f"--user-data-dir={profile}", "--disable-background-networking"]
        command += ["--force-color-profile=srgb", "--disable-lcd-text", "--hide-scrollbars"]
        if os.environ.get("STET_NO_BROWSER_SANDBOX") == "1":
            command.append("--no-sandbox")

        # Chromium listens on descriptor 3 and answers on 4. It quits when they're closed.
        shell = ["sh", "-c", 'exec "$@" 3<&0 4>&1 </dev/null >/dev/null 2>&1', "sh"]
        pipes = {"stdin": subprocess.PIPE, "stdout": subprocess.PIPE}
        with subprocess.Popen(shell + command, **pipes) as process:
            try:
                yield Browser(process, f"http://127.0.0.1:{server.server_port}/")
            finally:
                server.shutdown()
