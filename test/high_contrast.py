#!/usr/bin/env python3
"""Measures contrast on the screen, in a light and a dark theme with forced colors."""

import base64
import collections
import itertools
import math

from chromium import Browser, Tab, days_of, every, opening

WIDTH, HEIGHT = 1280, 800
VIEWS = ["Rings", "Arrivals", "Spiral"]
DAY = ".close-up li button:enabled"
BIRDS = ["Costa's", "Broad-billed", "Rivoli's", "Berylline", "Rufous", "Anna's"]

# Notes where the wheel's beads and letters are painted. A bare wheel leaves them out, to show their
# ground, and so each of its zeros looks like a gap.
WATCH_THE_PEN = """{
    const pen = CanvasRenderingContext2D.prototype, { arc, fillText, reset } = pen
    const onScreen = (it, x, y) => {
        const point = it.getTransform().transformPoint({ x, y }), box = it.canvas.getBoundingClientRect()
        return [box.x + point.x, box.y + point.y]
    }
    pen.reset = function () { window.beads = []; window.letters = []; reset.call(this) }
    pen.fillText = function (text, x, y, ...rest) {
        letters.push([this.fillStyle, ...onScreen(this, x, y)])
        if (!window.isBare) fillText.call(this, text, x, y, ...rest)
    }
    pen.arc = function (x, y, radius, ...rest) {
        if (radius <= 1.5) beads.push(onScreen(this, x, y))
        if (radius > 1.5 || !window.isBare) arc.call(this, x, y, radius, ...rest)
    }
}"""

# Each line of words that's in the window, but for those of disabled controls.
WORDS = """(() => {
    const walker = document.createTreeWalker(document.querySelector('main'), NodeFilter.SHOW_TEXT), found = []
    while (walker.nextNode()) {
        const node = walker.currentNode, range = new Range()
        if (!/\\w/.test(node.data) || node.parentElement.closest(':disabled, .sr-only')) continue
        range.selectNode(node)
        for (const box of range.getClientRects())
            if (box.width && box.bottom < innerHeight) found.push([node.data, box.toJSON()])
    }
    return found
})()"""

LINEAR = [it / 12.92 if it <= 0.04045 else ((it + 0.055) / 1.055) ** 2.4
          for it in (level / 255 for level in range(256))]


def contrast(one, other):
    return (max(one, other) + 0.05) / (min(one, other) + 0.05)


class Picture:
    def __init__(self, tab):
        tab.settle()
        png = tab.call("Page.captureScreenshot", optimizeForSpeed=True)["data"]
        self.pixels = base64.b64decode(tab.run(f"""(async () => {{
            const pen = new OffscreenCanvas({WIDTH}, {HEIGHT}).getContext('2d')
            pen.drawImage(await createImageBitmap(new Blob([Uint8Array.fromBase64('{png}')])), 0, 0)
            return new Uint8Array(pen.getImageData(0, 0, {WIDTH}, {HEIGHT}).data.buffer).toBase64()
        }})()"""))

    def luminance(self, x, y):
        at = 4 * (y * WIDTH + x)
        red, green, blue = self.pixels[at:at + 3]
        return 0.2126 * LINEAR[red] + 0.7152 * LINEAR[green] + 0.0722 * LINEAR[blue]

    def contrast_in(self, box, margin=0):
        """Of whatever stands out most in the box, with its commonest color."""
        xs, ys = (range(round(box[start]) - margin, round(box[start] + box[size]) + margin)
                  for start, size in [("x", "width"), ("y", "height")])
        shades = collections.Counter(self.luminance(x, y) for x in xs for y in ys)
        return max(contrast(shade, shades.most_common(1)[0][0]) for shade in shades)


def open_tab(browser, theme, is_bare=False):
    tab = Tab(browser, WIDTH, HEIGHT, forced_colors="active", prefers_color_scheme=theme)
    tab.run(f"window.isBare = {str(is_bare).lower()}; {WATCH_THE_PEN}; true")
    return tab


def boxes(tab, selector):
    found = tab.run(f"{every(selector)}.map(it => it.getBoundingClientRect().toJSON())")
    found = [box for box in found if box["bottom"] <= HEIGHT - 2]
    assert found, selector
    return found


def faintest_bead(tab, picture, bare):
    """A bead can straddle pixels, so it's judged by the best of the four round its middle."""
    beads = tab.run("beads")
    assert len(beads) > 500
    return min(max(contrast(picture.luminance(x, y), bare.luminance(x, y))
                   for x in [math.floor(at_x - 0.5), math.floor(at_x + 0.5)]
                   for y in [math.floor(at_y - 0.5), math.floor(at_y + 0.5)])
               for at_x, at_y in beads)


def measure(tab, bare_tab):
    """Yields what was measured, its contrast, and the least that will do."""
    picture, bare = Picture(tab), Picture(bare_tab)
    yield "the wheel's faintest bead", faintest_bead(tab, picture, bare), 3
    for box in boxes(tab, ".legend circle, .close-up circle"):
        yield "a bead beside the wheel", picture.contrast_in(box, margin=1), 3
    for box in boxes(tab, ".legend :is(i:not(.shade), .vane), .hub .gorget"):
        yield "a key", picture.contrast_in(box, margin=2), 3
    for words, box in tab.run(WORDS):
        yield f"“{words}”", picture.contrast_in(box), 4.5
    for color, found in rim_words(tab, picture).items():
        yield f"the rim's words in {color}", found, 4.5
    for color, x, y in tab.run("letters"):
        if color == "#080b14":  # Its luminance is 0.003.
            yield "a name on a ring", contrast(0.003, bare.luminance(int(x), int(y))), 4.5


def rim_words(tab, picture):
    """Each name has a color of its own. It's judged by its best letter, since some are very thin."""
    [wheel], best = boxes(tab, ".wheel"), collections.defaultdict(float)
    middle = (wheel["x"] + wheel["width"] / 2, wheel["y"] + wheel["height"] / 2)
    for color, x, y in tab.run("letters"):
        if math.dist((x, y), middle) > 0.43 * wheel["width"]:
            letter = {"x": x, "y": y, "width": 0, "height": 0}
            best[color] = max(best[color], picture.contrast_in(letter, margin=6))
    assert len(best) == len(BIRDS) + 1
    return best


def check(theme):
    faint = {}
    with Browser() as browser:
        tabs = [open_tab(browser, theme), open_tab(browser, theme, is_bare=True)]
        for view in VIEWS:
            for index, bird in enumerate(BIRDS):
                for tab in tabs:
                    tab.click(view)
                    tab.click(bird)

                    # The chosen day is sometimes a zero, and sometimes a day without watching.
                    kind = ".unwatched" if index % 2 else ":has(circle)"
                    tab.run(f"({every(DAY + kind)}[0] ?? {every(DAY)}[0]).click()")
                for what, found, least in measure(*tabs):
                    if found < least:
                        faint[f"{theme} {view}, {bird}: {what}"] = found
    return [f"{what} has {found:.2f}" for what, found in faint.items()]


def check_the_smallest_beads():
    """Twelve years of eight birds fill the least wheel, and the first bird has the innermost ring."""
    names = ["Auk", "Crow", "Dove", "Emu", "Finch", "Gull", "Hawk", "Ibis"]
    rows = [f"{day},{name},{int((day.timetuple().tm_yday - 150 - 20 * index) % 366 < 70 and day.day % 7 > 0)}"
            for day in days_of(2015, 2026)[::2] for index, name in enumerate(names)]
    with Browser() as browser:
        tabs = [open_tab(browser, "light"), open_tab(browser, "light", is_bare=True)]
        tabs[0].run(opening("\n".join(["Date,Species,Count", *rows])))
        for view, bird in itertools.product(VIEWS, ["Auk", "Finch"]):
            for tab in tabs:
                tab.resize(WIDTH, 550)
                tab.click(view)
                tab.click(bird)
            found = faintest_bead(tabs[0], *map(Picture, tabs))
            assert found >= 3, (view, bird, found)


if __name__ == "__main__":
    check_the_smallest_beads()
    faint = [it for theme in ["light", "dark"] for it in check(theme)]
    assert not faint, f"{len(faint)} are too faint:\n" + "\n".join(faint)
