#!/usr/bin/env python3
"""Films a turn on the built site, and plays the film back, which a page test can't do."""
import functools, http.server, itertools, json, os, shutil, signal, subprocess, sys, tempfile, threading

# This runs in the page. It gives the color of each spot in every frame that a player shows.
FILM_AND_PLAY = """async spots => {
  const pause = () => new Promise(done => setTimeout(done, 50))
  const until = async find => { while (!find()) await pause(); return find() }
  const press = async words => (await until(() =>
    [...document.querySelectorAll("button, [role=tab]")].find(it => it.textContent.trim() == words))).click()

  let film
  const address_of = URL.createObjectURL
  URL.createObjectURL = file => { film = file; return address_of(file) }
  for (const words of ["Vase", "Pause", "Film a turn"]) await press(words)

  const player = document.createElement("video")
  player.muted = true
  player.src = address_of(await until(() => film))
  const pen = new OffscreenCanvas(800, 800).getContext("2d", { willReadFrequently: true })
  const frames = []
  const look = () => {
    pen.clearRect(0, 0, 800, 800)
    pen.drawImage(player, 0, 0)
    frames.push(spots.map(([x, y]) => [...pen.getImageData(x, y, 1, 1).data]))
    player.requestVideoFrameCallback(look)
  }

  player.requestVideoFrameCallback(look)
  await until(() => frames.length)
  await player.play()
  await until(() => player.ended)
  return frames
}"""

# The vase is 560 px tall, and stands at (400, 656). The first pair's noses are 441 thousandths of
# the way up, and come to 77 from the axis. The second pair's stop short of NOSE.
ROOM, VASE, NOSE, CHEEK = (30, 30), (400, 200), (400 + 52, 409), (400 + 170, 409)


def is_opaque(color): return color[3] >= 250  # The film's opacity is compressed too, and can be 254.
def is_room(color): return is_opaque(color) and 20 < color[0] < 100
def is_cobalt(color): return is_opaque(color) and color[2] > color[0] + 30
def is_face(color): return is_opaque(color) and color[0] > 200 and color[0] > color[2]


def check(frames):
    blank = [i for i, (room, vase, _, _) in enumerate(frames) if not (is_room(room) and is_cobalt(vase))]
    assert not blank, f"of {len(frames)} frames, these lack the room or the vase: {blank}"

    # The faces only show near a mark, and the film ends as it comes back to the first.
    pairs = ["first" if nose[0] > 150 else "second" for _, _, nose, cheek in frames if is_face(cheek)]
    marks = [pair for pair, _ in itertools.groupby(pairs)]
    assert marks in (["first", "second"] * 2, ["first", "second"] * 2 + ["first"]), f"it shows {marks}"

    _, _, nose, _ = frames[0]
    assert is_face(nose), f"the first frame has {frames[0]}"


class QuietHandler(http.server.SimpleHTTPRequestHandler):
    def log_message(self, *_): pass


def frames_of_film(chromium, profile):
    handler = functools.partial(QuietHandler, directory=os.environ["SITE"])
    server = http.server.ThreadingHTTPServer(("127.0.0.1", 0), handler)
    threading.Thread(target=server.serve_forever, daemon=True).start()

    # Chromium takes commands on its descriptor 3, and answers on 4. Its sandbox won't start in a container.
    command = 'exec "$0" --headless --no-sandbox --remote-debugging-pipe --user-data-dir="$1" 3<&0 4>&1 >/dev/null 2>&1'
    browser = subprocess.Popen(["sh", "-c", command, chromium, profile], stdin=subprocess.PIPE, stdout=subprocess.PIPE)

    def receive(is_wanted):
        while True:
            text = bytearray()
            while (byte := browser.stdout.read(1)) != b"\0":
                assert byte, "Chromium stopped"
                text += byte
            if is_wanted(message := json.loads(text)): return message

    def call(method, session=None, **params):
        message = {"id": 1, "method": method, "params": params} | ({"sessionId": session} if session else {})
        browser.stdin.write(json.dumps(message).encode() + b"\0")
        browser.stdin.flush()
        return receive(lambda it: "id" in it)["result"]

    try:
        call("Browser.setDownloadBehavior", behavior="deny")
        target = call("Target.createTarget", url="about:blank")["targetId"]
        tab = call("Target.attachToTarget", targetId=target, flatten=True)["sessionId"]
        call("Page.enable", tab)
        call("Page.setBypassCSP", tab, enabled=True)
        call("Page.navigate", tab, url=f"http://127.0.0.1:{server.server_port}/")
        receive(lambda it: it.get("method") == "Page.loadEventFired")
        code = f"({FILM_AND_PLAY})({json.dumps([ROOM, VASE, NOSE, CHEEK])})"
        answer = call("Runtime.evaluate", tab, expression=code, awaitPromise=True, returnByValue=True)
        assert "exceptionDetails" not in answer, answer
        return answer["result"]["value"]
    finally:
        browser.stdin.close()  # It quits once there can be no more commands.
        try:
            browser.wait(20)
        except subprocess.TimeoutExpired:
            browser.kill()


names = [os.environ.get("CHROME_PATH"), os.environ.get("CHROME"), "chromium", "chromium-browser", "google-chrome"]
chromium = next((name for name in names if name and shutil.which(name)), None) or sys.exit("Chromium wasn't found")
signal.signal(signal.SIGALRM, lambda *_: sys.exit("the film took too long"))
signal.alarm(300)
with tempfile.TemporaryDirectory(ignore_cleanup_errors=True) as profile:
    check(frames_of_film(chromium, profile))
