#!/usr/bin/env python3
"""Presses Print in Chromium, on the built server, and reads what would go on paper.

A browser lays out the paper inside window.print(), straight after sending beforeprint, so the page
gets no chance to redraw. A scene's `set_printing` gives it one, which is why this is a script.
"""
import fcntl, json, os, shutil, subprocess, sys, time

sys.dont_write_bytecode = True
from client import PORT, add_term, call, confirmed, two_testers, with_server

CHROMIUM = os.environ.get("CHROME_PATH") or shutil.which("chromium")

# This stands in for the browser's dialog, and notes what's in each chain at that moment.
PRINTER = """window.print = () => {
  dispatchEvent(new Event("beforeprint"));
  window.paper = [...document.querySelectorAll(".route")].map(it => it.parentNode.textContent);
  dispatchEvent(new Event("afterprint"));
}"""


class Tab:
    def __init__(self, cookie):
        (commands, writer), (reader, replies) = os.pipe(), os.pipe()

        def connect():  # Chromium reads descriptor 3, and writes to 4.
            for at, moved in enumerate([fcntl.fcntl(it, fcntl.F_DUPFD, 5) for it in (commands, replies)]):
                os.dup2(moved, 3 + at)

        self.browser = subprocess.Popen(
            [CHROMIUM, "--headless", "--no-sandbox", "--remote-debugging-pipe", "--window-size=1280,900",
             f"--user-data-dir={os.path.abspath('profile')}"],
            preexec_fn=connect, close_fds=False, stderr=subprocess.DEVNULL)
        os.close(commands)
        os.close(replies)
        self.writer, self.reader, self.unread, self.count, self.session = writer, reader, b"", 0, {}
        target = self.send("Target.createTarget", url="about:blank")
        self.session = self.send("Target.attachToTarget", flatten=True, **target)
        self.send("Page.enable")
        self.send("Page.addScriptToEvaluateOnNewDocument", source=PRINTER)
        for name, value in (it.split("=", 1) for it in cookie.split("; ")):
            self.send("Network.setCookie", name=name, value=value, url=f"http://127.0.0.1:{PORT}/")

    def send(self, method, **params):
        self.count += 1
        command = {"id": self.count, "method": method, "params": params, **self.session}
        os.write(self.writer, json.dumps(command).encode() + b"\0")
        while True:
            while b"\0" not in self.unread:
                self.unread += os.read(self.reader, 1 << 20) or sys.exit("Chromium has gone.")
            message, self.unread = self.unread.split(b"\0", 1)
            reply = json.loads(message)
            if reply.get("id") == self.count:
                return reply.get("result")

    def wait_for(self, expression):
        """Returns the expression's value, once that's truthy."""
        for _ in range(600):
            reply = self.send("Runtime.evaluate", expression=expression, returnByValue=True)
            if reply and reply["result"].get("value"):
                return reply["result"]["value"]
            time.sleep(0.1)
        sys.exit(f"This never came true: {expression}")

    def visit(self, path):
        self.wait_for("window.isOld = true")
        self.send("Page.navigate", url=f"http://127.0.0.1:{PORT}{path}")
        self.wait_for("!window.isOld && !!document.querySelector('.route')")

    def press(self, label):
        x, y = self.wait_for(f"""(() => {{
          const button = [...document.querySelectorAll("button")].find(it => it.textContent == "{label}");
          button.scrollIntoView({{block: "center"}});
          const box = button.getBoundingClientRect();
          return [box.x + box.width / 2, box.y + box.height / 2];
        }})()""")
        for type in ["mousePressed", "mouseReleased"]:
            self.send("Input.dispatchMouseEvent", type=type, x=x, y=y, button="left", clickCount=1)

    def printed(self):
        """Presses Print once, and returns the text of each chain on the paper."""
        self.wait_for("delete window.paper")
        self.press("Print")
        return self.wait_for("window.paper")

    def close(self):
        os.close(self.writer)  # Chromium then quits.
        self.browser.wait()


def expect_in_full(chains, *routes):
    assert len(chains) == len(routes), chains
    for chain, programs in zip(chains, routes):
        assert "What survives" in chain, chain
        assert all(f"Save it from {it}." in chain for it in programs), chain
        assert chain.count("Tested by Admin. Confirmed by Bo") == len(programs), chain
        assert ("Lost hereTables" in chain) == ("R" in programs), chain


def check():
    ann, bo = two_testers()
    id = {name: add_term(ann, category, name)
          for category, names in [("kind", "ABC"), ("program", "PQR"), ("feature", ["Footnotes", "Tables"])]
          for name in names}

    def step(start, program, end, tables):
        findings = [{"feature_id": id["Footnotes"], "outcome": "kept"},
                    {"feature_id": id["Tables"], "outcome": tables}]
        return confirmed(ann, bo, from_id=id[start], program_id=id[program], to_id=id[end],
                         findings=findings, method=f"Save it from {program}.")

    e1, e2, e3 = step(*"APB", "kept"), step(*"BQC", "kept"), step(*"BRC", "lost")
    collection = call(bo, "collections/add", title="Disks")[0]
    parts = [{"from_id": id["A"], "files": 40, "target_ids": [id["C"]], "must_keep": [id[it]]}
             for it in ["Footnotes", "Tables"]]
    part_ids = [call(bo, "parts/add", collection_id=collection, part=it)[0] for it in parts]
    run = call(bo, "runs/start", collection_id=collection, part_id=part_ids[0],
               seen={"part": parts[0], "steps": [e1, e3]})[0]

    tab = Tab(bo)
    try:
        for _ in range(2):
            tab.visit(f"/collections/{collection}")
            tab.wait_for("!document.querySelector('.steps')")  # Drawing them all would be slow.
            expect_in_full(tab.printed(), "PR", "PQ")
            tab.wait_for("![...document.querySelectorAll('.steps')].some(it => it.checkVisibility())")

        tab.press("Start a run")
        tab.wait_for("document.querySelectorAll('.dates').length == 2")
        expect_in_full(tab.printed(), "PR", "PQ")
    finally:
        tab.close()


if __name__ == "__main__":
    with_server(check)
