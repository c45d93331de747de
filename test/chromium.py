"""Drives Chromium, for what a page test can't read back: where each letter is drawn."""
import json, os, pathlib, shutil, subprocess, sys, time

# The visible characters of an element's first line, unwrapped, from left to right.
AS_DRAWN = """element => {
  element.style.textWrapMode = "nowrap"
  const letters = [], texts = document.createTreeWalker(element, NodeFilter.SHOW_TEXT)
  while (texts.nextNode()) {
    for (const [at, letter] of texts.currentNode.data.split("").entries()) {
      const range = new Range()
      range.setStart(texts.currentNode, at)
      range.setEnd(texts.currentNode, at + 1)
      const box = range.getBoundingClientRect()
      if (box.width > 0) letters.push({ letter, box })
    }
  }
  const firstLine = letters.filter(it => it.box.y < letters[0].box.y + letters[0].box.height / 2)
  return firstLine.sort((a, b) => a.box.x - b.box.x).map(it => it.letter).join("")
}"""

# The server sends its drawing of a screen with #first-draw, which goes when the script takes over.
HAS_STARTED = 'document.readyState == "complete" && !document.querySelector("#first-draw") || null'


class Tab:
    """Skips the script if there's no Chromium."""

    def __init__(self):
        program = shutil.which("chromium") or shutil.which("google-chrome")
        if not program:
            pathlib.Path(os.environ["SKIP_FILE"]).write_text("It needs Chromium.")
            sys.exit(0)

        flags = ["--headless", "--remote-debugging-pipe", f"--user-data-dir={os.getcwd()}/browser"]
        flags += ["--window-size=1400,900", "--disable-background-networking"]
        if os.environ.get("STET_NO_BROWSER_SANDBOX"):
            flags.append("--no-sandbox")

        # It reads commands from descriptor 3, and answers on 4.
        command = ["sh", "-c", 'exec "$@" 3<&0 4>&1 >/dev/null 2>&1', "sh", program, *flags]
        self.browser = subprocess.Popen(command, stdin=subprocess.PIPE, stdout=subprocess.PIPE)
        self.session = {}
        target = self.send("Target.createTarget", url="about:blank")
        self.session = self.send("Target.attachToTarget", flatten=True, **target)

    def send(self, method, **params):
        message = {"id": 1, "method": method, "params": params} | self.session
        self.browser.stdin.write(json.dumps(message).encode() + b"\0")
        self.browser.stdin.flush()
        while True:
            reply = json.loads(b"".join(iter(self.next_byte, b"\0")))
            if "id" in reply:
                return reply.get("result", {})

    def next_byte(self):
        byte = self.browser.stdout.read(1)
        assert byte, "Chromium has stopped"
        return byte

    def wait_for(self, expression):
        for _ in range(1200):
            reply = self.send("Runtime.evaluate", expression=expression, returnByValue=True)
            if (value := reply.get("result", {}).get("value")) is not None:
                return value
            time.sleep(0.05)
        raise TimeoutError(expression)

    def visit(self, path):
        """Waits for the page's script, since a screen's buttons are disabled until then."""
        self.send("Page.navigate", url=os.environ["URL"] + path)
        self.wait_for(HAS_STARTED)

    def on_element(self, selector, text, function):
        elements = f"[...document.querySelectorAll({json.dumps(selector)})]"
        matches = f"(it.ariaLabel ?? it.textContent).includes({json.dumps(text)})"
        return self.wait_for(f"{elements}.filter(it => {matches}).map({function})[0]")

    def type(self, name, text):
        self.on_element(f"input[name={name}]", "", "it => (it.focus(), true)")
        self.send("Input.insertText", text=text)

    def click(self, label):
        self.on_element("button", label, "it => (it.click(), true)")

    def drawn(self, selector, text=""):
        return self.on_element(selector, text, AS_DRAWN)

    def close(self):
        self.session = {}
        self.send("Browser.close")
        self.browser.wait()
