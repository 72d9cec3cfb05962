#!/usr/bin/env -S python3 -B
"""The coast and its stripes come back by themselves after the browser resets its graphics.

A page test can't show this, since the GPU doesn't draw its canvas.
"""
import time

from chromium import open_game, wait_until

GPU_FLAGS = [
    "--enable-gpu", "--use-angle=swiftshader", "--enable-unsafe-swiftshader",
    "--ignore-gpu-blocklist", "--enable-gpu-rasterization",
]

# It reads a copy, since reading the canvas itself would take it off the GPU.
SAMPLE_COLORS = """(() => {
  const pen = new OffscreenCanvas(39, 66).getContext("2d", { willReadFrequently: true })
  pen.drawImage(document.querySelector("canvas"), 0, 0, 39, 66)
  return [...pen.getImageData(0, 0, 39, 66).data]
})()"""


def shows(tab, picture):
    """Whether the canvas has this picture, but for the few things that swim or wave."""
    changed = sum(abs(now - then) > 6 for now, then in zip(tab.evaluate(SAMPLE_COLORS), picture))
    return changed < 0.02 * len(picture)


def settled_picture(tab):
    def has_settled():
        before = tab.evaluate(SAMPLE_COLORS)
        time.sleep(2)

        # On a busy machine, a picture may have stayed the same only for want of frames.
        for _ in range(10):
            tab.evaluate("new Promise(requestAnimationFrame)")
        return len(set(before)) > 100 and shows(tab, before)

    wait_until(has_settled, "the coast is painted")
    return tab.evaluate(SAMPLE_COLORS)


def reset_graphics(tab):
    tab.evaluate("""window.isRestored = false
      document.querySelector("canvas").oncontextrestored = () => window.isRestored = true""")
    tab.send("Browser.crashGpuProcess")
    wait_until(lambda: tab.evaluate("isRestored"), "the canvas has been lost and restored")


with open_game(390, 664, GPU_FLAGS) as tab:
    tab.play(351, 23)
    gulf = settled_picture(tab)
    tab.play(30, 68)
    bay = settled_picture(tab)
    reset_graphics(tab)
    wait_until(lambda: shows(tab, bay), "the Bay's coast and stripes are back")
    assert tab.readout() == ["Bay", "3 of 8", "16 m", "81 m"], tab.readout()

    tab.press("m")
    tab.press("Escape")
    wait_until(lambda: shows(tab, gulf), "the Gulf has its coast")
    reset_graphics(tab)
    wait_until(lambda: shows(tab, gulf), "the Gulf's coast and stripes are back")
