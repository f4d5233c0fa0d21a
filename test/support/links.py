"""Links to markets. They're written here by hand, and not by the page's own code."""
import base64


def link(stalls, tarps=(), tuning=0, easing=0, tempo=100):
    """Each tarp is its terrace, left, width and lip. Either all have two bars too, or none has."""
    stall_bytes = [".bizrcj".index(letter) for letter in "".join(stalls).ljust(96, ".")]
    version = 2 if any(len(tarp) == 6 for tarp in tarps) else 1
    tarp_bytes = [byte for tarp in tarps for byte in tarp]
    code = bytes([version, tuning, easing, tempo, *stall_bytes, *tarp_bytes, 255])
    return "/#" + base64.urlsafe_b64encode(code).decode().rstrip("=")


def largest_market(first_bar=1):
    """Every tile has a stall, and another tarp in each bar from `first_bar` on."""
    tarps = [
        (terrace, column, 1, bar % 2, bar, bar)
        for bar in range(first_bar, 33)
        for terrace in range(6)
        for column in range(16)
    ]
    return link(["b" * 16] * 6, tarps)
