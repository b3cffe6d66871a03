{
  "colors": {
    "window": "#ffffff",
    "button": "#0000000f",
    "menu": "#181c24f0",
    "gray": "#767676"
  },
  "locked": ["window", "button"],
  "controls": {
    "button": {
      "flat": {"background": ["window"], "text": "gray", "ratio": 4.5},
      "raised": {"background": ["window", "button"], "text": "gray", "ratio": 4.5}
    },
    "menu": {
      "normal": {"background": ["window", "menu"], "text": "window", "ratio": 7},
      "disabled": {"background": ["window", "menu"], "text": "gray", "ratio": 3}
    }
  }
}
