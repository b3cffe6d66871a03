// Runs main on themes in which just one of the selected combinations fails.
import server/scenarios { CommandResult, run_command }
import ../main { with_theme }

const deep_button = `
  {
    "colors": {
      "base": "#f3f3f3", "layer": "#ffffff80", "card": "#ffffffb3", "card2": "#f6f6f680",
      "off": "#f9f9f94d", "ink": "#0000005c"
    },
    "controls": {"button": {
      "disabled": {"background": ["base", "layer", "card", "card2", "off"], "text": "ink", "ratio": 3}
    }}
  }
  `

test "text on many free layers just gets the opacity that it needs" with scenarios {
  stdout = """
    color  from       to         distance  opacity
    ink    #0000005c  #0000006c      0.00    +6.28

    result  control  state     before  after  needs
    fixed   button   disabled   2.513  3.032  3.000

    Failing combinations: 0 of 1 after the repair, 1 before

    """
  with_theme(deep_button, () => {
    expect run_command("repair theme.json --max-opacity 25") == CommandResult { stdout }
  })
}

const teal_link = `
  {
    "colors": {
      "white": "#f7fefa", "page": "#fffcff", "bar": "#5a585a", "veil": "#ffffff37", "teal": "#698f99"
    },
    "controls": {
      "link": {"bar": {"background": ["bar"], "text": "teal", "ratio": 4.5}},
      "title": {
        "big": {"background": ["bar"], "text": "white", "ratio": 3},
        "small": {"background": ["bar"], "text": "white", "ratio": 7}
      },
      "hint": {"page": {"background": ["page", "veil"], "text": "teal", "ratio": 3}}
    }
  }
  `

test "a higher limit doesn't turn the page dark, where a darker bar is enough" with scenarios {
  stdout = """
    color  from     to       distance
    bar    #5a585a  #232223     20.95

    result  control  state  before  after  needs
    fixed   link     bar     2.011  4.522  4.500

    Failing combinations: 0 of 1 after the repair, 1 before

    """
  with_theme(teal_link, () => {
    expect run_command("repair theme.json --max-distance 50 --only link")
      == CommandResult { stdout }
  })
}

const four_colors = `
  {
    "colors": {"k0": "#9da395", "k1": "#a2a2a2", "k2": "#7c6689", "k3": "#bea3d0"},
    "controls": {
      "a": {"s": {"background": ["k0"], "text": "k3", "ratio": 3}},
      "b": {
        "s0": {"background": ["k1"], "text": "k2", "ratio": 3},
        "s2": {"background": ["k2"], "text": "k0", "ratio": 4.5},
        "s3": {"background": ["k1"], "text": "k3", "ratio": 4.5}
      }
    }
  }
  `

test "of four opaque colors, two move where three would cost more" with scenarios {
  stdout = """
    color  from     to       distance
    k0     #9da395  #b5baaf      7.55
    k3     #bea3d0  #6e5e78     24.85

    result  control  state  before  after  needs
    fixed   a        s       1.152  3.000  3.000

    Failing combinations: 0 of 1 after the repair, 1 before

    """
  with_theme(four_colors, () => {
    expect run_command("repair theme.json --only a") == CommandResult { stdout }
  })
}
