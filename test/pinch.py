#!/usr/bin/env -S python3 -B
"""Pinching in on the course brings back an enlarged page, and one finger can still play on it.

A page test can't show this, since its zoom ends as the fingers lift.
"""
from chromium import open_game, wait_until

# Whether the part of the page that shows stays the same for a few frames.
IS_STILL = """(async () => {
  const view = () => `${visualViewport.scale} ${visualViewport.pageLeft} ${visualViewport.pageTop}`
  const before = view()
  for (let frame = 0; frame < 4; frame++) await new Promise(requestAnimationFrame)
  return view() == before
})()"""


def wait_until_still(tab):
    wait_until(lambda: tab.evaluate(IS_STILL), "the page is still")


def pinch(tab, start, end):
    """Moves two fingers from `start` pixels apart to `end`, in the middle of the screen."""

    # A touch's place is in the page's pixels, which grow as the fingers spread. With an earlier
    # step's zoom, the fingers would fly across the screen and leave the page gliding.
    def fingers(gap):
        wait_until_still(tab)
        zoom = scale(tab)
        return {1: ((195 - gap / 2) / zoom, 332 / zoom), 2: ((195 + gap / 2) / zoom, 332 / zoom)}

    tab.touch("touchStart", fingers(start))
    for step in range(1, 9):
        tab.touch("touchMove", fingers(start + (end - start) * step / 8))
    wait_until_still(tab)
    tab.touch("touchEnd", {})
    wait_until_still(tab)


def scale(tab):
    return tab.evaluate("visualViewport.scale")


def click(tab, selector):
    tab.evaluate(f"document.querySelector('{selector}').click()")


with open_game(390, 664) as tab:
    tab.play(351, 23)
    tab.play(30, 68)
    saved = tab.evaluate("localStorage['round/1']")
    for dialog in ["Scorecard", "How to play"]:
        click(tab, f'[aria-label="{dialog}"]')
        wait_until(lambda: tab.texts("dialog[open]"), f"{dialog} opens")
        pinch(tab, 100, 220)
        wait_until(lambda: scale(tab) > 1.3, f"{dialog} is enlarged")
        click(tab, "dialog footer button")
        wait_until(lambda: not tab.texts("dialog"), f"{dialog} closes")
        for _ in range(3):
            pinch(tab, 240, 100)
            assert tab.evaluate("localStorage['round/1']") == saved, "a pinch played a stroke"
        wait_until(lambda: scale(tab) == 1, "the whole page is back")
        assert tab.readout() == ["Bay", "3 of 8", "16 m", "81 m"], tab.readout()

    tab.play(324, 39)
    assert tab.readout()[:3] == ["Lagoon", "4 of 8", "8 m"], tab.readout()

with open_game(390, 664) as tab:
    tab.play(351, 23)
    tab.play(30, 68)
    saved = tab.evaluate("localStorage['round/1']")
    pinch(tab, 100, 260)
    enlarged = scale(tab)
    assert 1.7 < enlarged < 2.3, enlarged
    assert tab.evaluate("localStorage['round/1']") == saved, "a spread played a stroke"
    tab.swipe({1: (90, 120)}, {1: (90, 200)})
    wait_until(lambda: tab.readout()[1] == "4 of 8", "the stroke has been played")
    struck = tab.evaluate("JSON.parse(localStorage['round/1']).shots[2]")
    assert struck == {"bearing": 0, "power": 58}, struck
    assert tab.readout() == ["Lagoon", "4 of 8", "8 m", "88 m"], tab.readout()
    assert scale(tab) == enlarged, "the drag changed the zoom"
