#!/usr/bin/env python3
# Runs the built program, PROGRAM, on a real terminal that freezes or closes. A fake can't show that.
import concurrent.futures, fcntl, os, pathlib, pty, re, select, signal, struct
import subprocess, tempfile, termios, time

# Ctrl-Z needs a shell to go back to. This one brings the program back at the next Enter.
SHELL = ["bash", "-mc", '"$@"; read; fg', "bash"]


class Window:
    def __init__(self, shell=[]):
        self.book = pathlib.Path(tempfile.mkdtemp(dir=".")) / "book"
        self.master, self.terminal = pty.openpty()
        fcntl.ioctl(self.master, termios.TIOCSWINSZ, struct.pack("HHHH", 24, 80, 0, 0))
        self.process = subprocess.Popen(
            ["setsid", "--ctty", *shell, os.environ["PROGRAM"], "--book", self.book],
            stdin=self.terminal, stdout=self.terminal, stderr=self.terminal,
            env={"TERM": "xterm", "PATH": os.environ["PATH"]},
        )
        self.wait_for("Enter start")

    def __enter__(self):
        return self

    def __exit__(self, *_):
        self.process.kill()
        self.process.wait()

    def type(self, keys):
        os.write(self.master, keys.encode())

    # Reads what's drawn until it has this text, and returns it all.
    def wait_for(self, text):
        output = b""
        while text.encode() not in output:
            if select.select([self.master], [], [], 5)[0]:
                output += os.read(self.master, 65536)
            elif b"Waiting for you" in output:
                self.type("p")  # A busy machine has made a tick late.
                output = b""
            else:
                raise AssertionError(f"it didn't show {text}, but {output[-2000:]}")
        return output.decode(errors="replace")

    # After this the terminal takes no output at all.
    def freeze(self):
        termios.tcflow(self.terminal, termios.TCOOFF)

    def thaw(self):
        termios.tcflow(self.terminal, termios.TCOON)

    def close(self):
        os.close(self.master)


def leaving_a_frozen_terminal_keeps_the_game(keys, way):
    with Window() as window:
        window.type("ssss\ra")
        time.sleep(0.075)
        window.type("a")
        window.wait_for("The screws are in")
        window.freeze()
        window.type(keys)
        time.sleep(1)
        if way == "close":
            window.close()
        else:
            window.process.send_signal(way)

        deadline = time.monotonic() + 10
        while not window.book.exists():
            assert time.monotonic() < deadline, "the game was lost"
            time.sleep(0.05)
        assert window.book.read_text().startswith("5 <")


def expect_waiting_and_play_on(window):
    output = window.wait_for("Waiting for you")
    count = int(re.findall(r"(\d+)/90 centered", output)[-1])
    assert count < 30 and not window.book.exists(), count
    window.type("p")
    window.wait_for("Score")
    assert window.book.read_text() == "6 " + "." * 90 + "\n"


def a_frozen_terminal_pauses_the_job():
    with Window() as window:
        window.type("w\rp")
        window.wait_for(" 20/90")
        window.freeze()
        time.sleep(10)
        window.thaw()
        expect_waiting_and_play_on(window)


def the_job_is_waiting_after_ctrl_z():
    with Window(SHELL) as window:
        window.type("w\rp")
        window.wait_for(" 20/90")
        window.type("\x1a")
        window.wait_for("Stopped")
        time.sleep(10)
        window.type("\n")
        expect_waiting_and_play_on(window)


cases = [(a_frozen_terminal_pauses_the_job,), (the_job_is_waiting_after_ctrl_z,)] + [
    (leaving_a_frozen_terminal_keeps_the_game, keys, way)
    for keys in ["", "q"]
    for way in ["close", signal.SIGHUP, signal.SIGINT, signal.SIGTERM]
]

with concurrent.futures.ThreadPoolExecutor(len(cases)) as pool:
    results = [pool.submit(*case) for case in cases]

failures = [(case, result.exception()) for case, result in zip(cases, results) if result.exception()]
for (test, *arguments), failure in failures:
    print(f"{test.__name__} {arguments}: {failure!r}")
raise SystemExit(1 if failures else 0)
