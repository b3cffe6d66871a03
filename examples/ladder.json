{
  "colors": {"view": "#ffffff", "placeholder": "#00000066", "dim": "#00000090", "fg": "#000000cc"},
  "locked": ["view", "fg"],
  "ladders": [{"colors": ["placeholder", "dim", "fg"], "gap": 5.1}],
  "controls": {
    "entry": {"empty": {"background": ["view"], "text": "placeholder", "ratio": 4.5}},
    "label": {"dim": {"background": ["view"], "text": "dim", "ratio": 4.5}}
  }
}
