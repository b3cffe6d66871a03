// Paints one color over another, as a compositor with 8-bit sRGB channels does.
import colors { Color }

pub type Channel = red | green | blue

pub spec fn Channel.value_in(self, color: Color) -> Int {
  match self {
    :red => color.red()
    :green => color.green()
    :blue => color.blue()
  }
}

// The whole number that's nearest to `alpha` 255ths of the way from `bottom` to `top`.
pub spec fn nearest_mix(top: Int, bottom: Int, alpha: Int) -> Int {
  claim -127 <= 255 * (result - bottom) - alpha * (top - bottom) <= 127

  bottom + (2 * alpha * (top - bottom) + 255).floor_div(510)
}

// One channel of the pixel that shows when the layers are painted on the base, from the bottom up.
pub spec fn stacked(base: Color, layers: [Color], channel: Channel) -> Int {
  top = layers.last() else return channel.value_in(base)
  nearest_mix(channel.value_in(top), stacked(base, layers[..layers.size - 1], channel), top.alpha())
}

pub spec fn shows(pixel: Color, base: Color, layers: [Color]) -> Bool {
  every channel: Channel { channel.value_in(pixel) == stacked(base, layers, channel) }
}

// Returns the whole channel value that's nearest to `alpha` 255ths of `top` and the rest of
// `bottom`. Since 255 is odd, there's never a tie.
fn mix(top: u8, bottom: u8, alpha: u8) -> u8 {
  claim -127 <= 255 * (Int(result) - bottom) - alpha * (Int(top) - bottom) <= 127
  claim result == nearest_mix(top, bottom, alpha)

  weighted: Int = Int(top) * alpha + Int(bottom) * (255 - alpha)
  u8((weighted + 127) / 255)
}

// This is colors.rgb, with a claim that spares other proofs from unpacking a Color's bits.
fn opaque(red: u8, green: u8, blue: u8) -> Color {
  claim result.red() == red and result.green() == green and result.blue() == blue
  claim result.alpha() == 255

  colors.rgb(red, green, blue)
}

// Returns the opaque pixel that shows when `top` covers `bottom`, whose own alpha is ignored.
pub fn over(top: Color, bottom: Color) -> Color {
  claim result.alpha() == 255
  claim every channel: Channel {
    channel.value_in(result)
      == nearest_mix(channel.value_in(top), channel.value_in(bottom), top.alpha())
  }

  opaque(
    mix(top.red(), bottom.red(), top.alpha()),
    mix(top.green(), bottom.green(), top.alpha()),
    mix(top.blue(), bottom.blue(), top.alpha()),
  )
}

// The colors whose every channel, and alpha, lies between those of `low` and `high`.
pub data Bounds { low: Color, high: Color }

pub spec fn Bounds.has(self, color: Color) -> Bool {
  @low.alpha() <= color.alpha() <= @high.alpha() and every channel: Channel {
    channel.value_in(@low) <= channel.value_in(color) <= channel.value_in(@high)
  }
}

spec fn Channel.mixed(self, top: Color, bottom: Color, alpha: Int) -> Int {
  nearest_mix(@value_in(top), @value_in(bottom), alpha)
}

// Returns bounds on the pixel that shows when one of these colors covers one of `bottom`'s.
pub fn Bounds.over(self, bottom: Bounds) -> Bounds {
  claim result.low.alpha() == 255 and result.high.alpha() == 255
  claim every channel: Channel {
    channel.value_in(result.low) == min(
      channel.mixed(@low, bottom.low, @low.alpha()),
      channel.mixed(@low, bottom.low, @high.alpha()),
    )
  }

  claim every channel: Channel {
    channel.value_in(result.high) == max(
      channel.mixed(@high, bottom.high, @low.alpha()),
      channel.mixed(@high, bottom.high, @high.alpha()),
    )
  }

  (low, high) = (over(@low, bottom.low), over(@high, bottom.high))
  if @low.alpha() == @high.alpha() { return Bounds { low, high } }

  // More opacity may lighten one channel and darken another, but each one's extreme is at an end.
  other_low = over(with_alpha(@low, @high.alpha()), bottom.low)
  other_high = over(with_alpha(@high, @low.alpha()), bottom.high)
  Bounds { low: darkest(low, other_low), high: lightest(high, other_high) }
}

// Like `opaque`, this is only here for its claims.
fn with_alpha(color: Color, alpha: u8) -> Color {
  claim every channel: Channel { channel.value_in(result) == channel.value_in(color) }
  claim result.alpha() == alpha

  color.with_alpha(alpha)
}

fn darkest(a: Color, b: Color) -> Color {
  opaque(min(a.red(), b.red()), min(a.green(), b.green()), min(a.blue(), b.blue()))
}

fn lightest(a: Color, b: Color) -> Color {
  opaque(max(a.red(), b.red()), max(a.green(), b.green()), max(a.blue(), b.blue()))
}

// **The bounds leave out no blend.** The search rules out shades and opacities on the strength of
// this.
pub proof fn bounds_have_every_blend(tops: Bounds, bottoms: Bounds, top: Color, bottom: Color) {
  require tops.has(top) and bottoms.has(bottom)
  claim tops.over(bottoms).has(over(top, bottom))

  (faintest, strongest) = (tops.low.alpha(), tops.high.alpha())
  prove every channel: Channel {
    channel.value_in(tops.over(bottoms).low)
      <= channel.value_in(over(top, bottom))
      <= channel.value_in(tops.over(bottoms).high)
  } by {
    (low, value, high) =
      (channel.value_in(tops.low), channel.value_in(top), channel.value_in(tops.high))
    (low_under, under, high_under) =
      (channel.value_in(bottoms.low), channel.value_in(bottom), channel.value_in(bottoms.high))
    mix_lies_between(low, low_under, faintest, top.alpha(), strongest)
    mix_lies_between(high, high_under, faintest, top.alpha(), strongest)
    mix_never_falls(low, low_under, value, under, top.alpha())
    mix_never_falls(value, under, high, high_under, top.alpha())
  }
}

proof fn mix_lies_between(top: Int, bottom: Int, faintest: Int, alpha: Int, strongest: Int) {
  require faintest <= alpha <= strongest

  spec one_end = nearest_mix(top, bottom, faintest)
  spec other_end = nearest_mix(top, bottom, strongest)
  claim min(one_end, other_end) <= nearest_mix(top, bottom, alpha) <= max(one_end, other_end)
}

proof fn mix_never_falls(top: Int, bottom: Int, lighter_top: Int, lighter_bottom: Int, alpha: u8) {
  require top <= lighter_top and bottom <= lighter_bottom
  claim nearest_mix(top, bottom, alpha) <= nearest_mix(lighter_top, lighter_bottom, alpha)
}

spec fn is_no_darker(color: Color, than: Color) -> Bool {
  color.alpha() == than.alpha()
    and every channel: Channel { channel.value_in(color) >= channel.value_in(than) }
}

// **Lightening layers never darkens their pixel.** The search rules out shades on the strength of
// this, so a way of blending that broke it would have fixes reported as impossible.
pub proof fn lighter_layers_never_darken(
  base: Color,
  layers: [Color],
  lighter_base: Color,
  lighter_layers: [Color],
  channel: Channel,
) {
  require is_no_darker(lighter_base, base) and lighter_layers.size == layers.size
  require every at, layer in layers { is_no_darker(lighter_layers[at], layer) }
  claim stacked(lighter_base, lighter_layers, channel) >= stacked(base, layers, channel)

  if layers.is_empty() { return }

  top = layers.size - 1
  lighter_layers_never_darken(base, layers[..top], lighter_base, lighter_layers[..top], channel)
}
