#!/usr/bin/env python3
"""Gives files to the built page in Chromium, in the ways that a page test can't.

A page test can't paste a file, or drop one while another is still being read.
"""
import functools, http.server, json, os, shutil, subprocess, tempfile, threading, time

HEADINGS = "Name,Interests,Free days,Budget,Longest walk\n"
LATE = HEADINGS + (
    "Zena Hill,music,Mon,5,300\nAbe Young,theatre,Wed,50,1 km\nBea North,boats,Thu,10,200\n"
)
OTHER = HEADINGS + "Bob,gardens,Tue,60,5000\n"

HELPERS = """
var button = label =>
  [...document.querySelectorAll("button")].find(it => it.textContent.trim() == label);
var holding = texts => {
  const transfer = new DataTransfer();
  for (const text of texts) transfer.items.add(new File([text], "late.csv", { type: "text/csv" }));
  return transfer;
};
var paste = (label, texts) => {
  button(label).focus();
  const details = { clipboardData: holding(texts), bubbles: true, cancelable: true };
  document.activeElement.dispatchEvent(new ClipboardEvent("paste", details));
};
var drop = (label, texts) => {
  const details = { dataTransfer: holding(texts), bubbles: true, cancelable: true };
  button(label).dispatchEvent(new DragEvent("drop", details));
};
var outcome = () =>
  [...document.querySelectorAll(".replies h2, .replies .alert")].map(it => it.textContent);
"""


class Quiet(http.server.SimpleHTTPRequestHandler):
    def log_message(self, *_):
        pass


class Tab:
    """Drives Chromium over its debugging pipe, which is file descriptors 3 and 4."""

    def __init__(self, profile):
        program = os.environ.get("CHROME_PATH") or shutil.which("chromium")
        self.browser = subprocess.Popen(
            ["sh", "-c", 'exec "$@" 3<&0 4>&1 </dev/null >/dev/null 2>&1', "sh", program]
            + ["--headless", "--no-sandbox", "--remote-debugging-pipe"]
            + [f"--user-data-dir={profile}"],
            stdin=subprocess.PIPE,
            stdout=subprocess.PIPE,
        )
        self.calls, self.session = 0, {}
        target = self.call("Target.createTarget", url="about:blank")
        self.session = self.call("Target.attachToTarget", flatten=True, **target)
        self.call("Emulation.setFocusEmulationEnabled", enabled=True)

    def call(self, method, **params):
        self.calls += 1
        request = {"id": self.calls, "method": method, "params": params, **self.session}
        self.browser.stdin.write(json.dumps(request).encode() + b"\0")
        self.browser.stdin.flush()
        while True:
            message = b""
            while (byte := self.browser.stdout.read(1)) != b"\0":
                assert byte, "Chromium has gone"
                message += byte
            reply = json.loads(message)
            if reply.get("id") == self.calls:
                return reply.get("result", {})

    def run(self, script):
        reply = self.call(
            "Runtime.evaluate", expression=HELPERS + script, returnByValue=True, userGesture=True
        )
        return reply.get("result", {}).get("value")

    def expect(self, script, wanted):
        deadline = time.monotonic() + 30
        while (found := self.run(script)) != wanted:
            assert time.monotonic() < deadline, f"{script} gave {found}, and not {wanted}"
            time.sleep(0.05)

    def open_replies(self, address):
        self.run("window.is_old = true")
        self.call("Page.navigate", url=address)
        self.expect('!window.is_old && (button("Replies").click(), outcome().length)', 1)

    def give(self, way, label, *texts):
        self.run(f"{way}({json.dumps(label)}, {json.dumps(texts)})")

    def close(self):
        self.session = {}
        self.call("Browser.close")
        self.browser.wait()


def check(tab, address):
    tab.open_replies(address)
    tab.give("paste", "Add late replies", LATE)
    tab.expect("outcome()", ["99 replies"])
    tab.open_replies(address)
    tab.expect("outcome()", ["99 replies"])

    tab.give("paste", "Add late replies", OTHER, LATE)
    refusal = "Those 2 files weren’t added. Put all the replies in one file, and try again."
    tab.expect("outcome()", ["99 replies", refusal])

    # Chromium chooses where a real paste goes, and here some text was selected first. The only
    # file that a script can put on its clipboard is a picture.
    tab.run("""
      document.activeElement.blur();
      getSelection().selectAllChildren(document.querySelector("details p"));
      button("Add late replies").focus();
      new Promise(done => document.createElement("canvas").toBlob(done))
        .then(picture => navigator.clipboard.write([new ClipboardItem({ "image/png": picture })]))
        .then(() => window.has_copied = true);
    """)
    tab.expect("window.has_copied", True)
    tab.call("Input.dispatchKeyEvent", type="keyDown", commands=["paste"])
    tab.expect('outcome()[1].includes(".png wasn’t added.")', True)

    tab.give("paste", "Download", LATE)
    tab.expect("outcome()", ["3 replies"])

    # Only the button lights up for a file that's held over it.
    tab.run("""
      const details = { dataTransfer: holding([""]), bubbles: true, cancelable: true };
      for (const kind of ["dragenter", "dragover"]) {
        button("Add late replies").dispatchEvent(new DragEvent(kind, details));
      }
    """)
    lit = '[...document.querySelectorAll(".dropping")].map(it => it.textContent.trim())'
    tab.expect(lit, ["Add late replies"])

    # The file that's being opened is held up, and the batch still has to end up after it.
    tab.run("""
      for (const name of ["text", "arrayBuffer"]) {
        const read = Blob.prototype[name];
        Blob.prototype[name] = async function () {
          if (this.size == %d) await new Promise(go => window.finish_reading = go);
          return read.call(this);
        };
      }
    """ % len(OTHER))
    tab.give("drop", "Open your own", OTHER)
    tab.expect('!!window.finish_reading && button("Add late replies").disabled', True)
    tab.give("drop", "Add late replies", LATE)
    time.sleep(0.5)
    tab.run("finish_reading()")
    tab.expect("outcome()", ["4 replies"])


def main():
    handler = functools.partial(Quiet, directory=os.environ["SITE"])
    server = http.server.ThreadingHTTPServer(("127.0.0.1", 0), handler)
    threading.Thread(target=server.serve_forever, daemon=True).start()
    with tempfile.TemporaryDirectory(ignore_cleanup_errors=True) as profile:
        tab = Tab(profile)
        try:
            check(tab, f"http://127.0.0.1:{server.server_port}/")
        finally:
            tab.close()


if __name__ == "__main__":
    main()
