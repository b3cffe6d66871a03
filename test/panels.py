# Makes a desktop theme whose translucent panels stack four or five deep.

# Each color in the light theme, and in the dark one.
PALETTE = """base f3f3f3 202020, layer ffffff80 3a3a3a4c, card ffffffb3 ffffff0d,
  card2 f6f6f680 ffffff08, fill ffffffb3 ffffff0f, hover f9f9f980 ffffff15, press f9f9f94d ffffff08,
  off f9f9f94d ffffff0b, subtle 00000009 ffffff0f, t1 000000e4 ffffff, t2 0000009e ffffffc5,
  t3 00000072 ffffff87, t4 0000005c ffffff5d, accent 005fb8 60cdff, accent2 005fb8e6 60cdffe6,
  accent3 005fb8cc 60cdffcc, accent4 00000037 ffffff28, on1 ffffff 000000, on2 ffffffb3 00000080,
  on4 ffffff ffffff87, link 003e92 99ebff, err c42b1c ff99a4, ok 0f7b0f 6ccb5f, warn 9d5d00 fce100,
  smoke 0000004d 0000004d"""
USES = """t1, t2, t3, link, err, ok, warn, fill t1, hover t1, press t2, off t4, subtle t2,
  accent on1, accent2 on1, accent3 on2, accent4 on4"""
DEPTHS = {"window": 1, "page": 2, "card": 3, "nested": 4, "dimpage": 2, "dimcard": 3}


def panels(is_dark, ratio, copies=1):
    """Returns a theme of 25 colors, with this many copies of its 96 controls."""
    return {
        "colors": {name: "#" + pair[is_dark] for name, *pair in map(str.split, PALETTE.split(","))},
        "ladders": [{"colors": ["t4", "t3", "t2", "t1"], "gap": 5}],
        "controls": {
            "-".join([f"{surface}{copy}", *fills, text]): {"s": {
                "background": ["base", "layer", "card", "card2"][:depth] + fills,
                "text": text,
                "overlay": ["smoke"] if "dim" in surface else [],
                "ratio": 3 if "4" in text else ratio,
            }}
            for copy in range(copies)
            for surface, depth in DEPTHS.items()
            for *fills, text in map(str.split, USES.split(","))
        },
    }
