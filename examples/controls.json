{
  "colors": {
    "window": "#ffffff",
    "shade": "#0000000f",
    "gray": "#767676",
    "link": "#3584e4",
    "hint": "rgba(0, 0, 0, 0.4)"
  },
  "locked": ["window", "shade"],
  "controls": {
    "button": {
      "flat": {"background": ["window"], "text": "gray", "ratio": 4.5},
      "raised": {"background": ["window", "shade"], "text": "gray", "ratio": 4.5}
    },
    "link": {"normal": {"background": ["window"], "text": "link", "ratio": 4.5}},
    "entry": {"empty": {"background": ["window"], "text": "hint", "ratio": 4.5}}
  }
}
