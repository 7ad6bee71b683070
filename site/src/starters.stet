// Finished eggs to start from. Each lists its bands from the tip to the middle.
import ./rules/design { Band, Cut, Design, Fill, Height, numbered }
import ./rules/dye { Dye }
import ./rules/motif { Motif }
import ./rules/repeats { Repeats }

pub table Starter | title: Str {
  rose            | "Rose star"
  triangles       | "Triangles"
  meadow          | "Meadow"
  highland        | "Highland"
  winter          | "Winter"
  harvest         | "Harvest"
  clay            | "Old clay"
  blank           | "Blank egg"
}

pub fn Starter.design(self) -> Design {
  match self {
    :rose => rose()
    :triangles => triangles()
    :meadow => meadow()
    :highland => highland()
    :winter => winter()
    :harvest => harvest()
    :clay => clay()
    :blank => Design { bands: numbered([ribbon(12, plain(:white))]), line: :black }
  }
}

pub fn fill(motif: Motif, ground: Dye, main: Dye, accent: Dye) -> Fill {
  Fill { motif, ground, main, accent }
}

fn plain(ground: Dye) -> Fill { fill(:plain, ground, :scarlet, :yellow) }

// Its second fill only shows if the band is cut up later.
pub fn ribbon(height: Height, first: Fill, repeats: Repeats? = none) -> Band {
  Band { height, repeats, first, second: Fill { ..first, motif: :net } }
}

pub fn divided(
  height: Height,
  cut: Cut,
  first: Fill,
  second: Fill,
  repeats: Repeats? = none,
) -> Band {
  Band { height, cut, repeats, first, second }
}

fn rose() -> Design {
  Design {
    bands: numbered([
      ribbon(15, fill(:petal, :black, :scarlet, :yellow)),
      ribbon(5, fill(:teeth, :orange, :black, :yellow)),
      ribbon(7, fill(:wave, :black, :scarlet, :yellow)),
      ribbon(2, plain(:yellow)),
      divided(
        34,
        :panels,
        fill(:rose, :black, :scarlet, :yellow),
        fill(:sprig, :black, :orange, :yellow),
        repeats: 2,
      ),
    ]),
  }
}

fn triangles() -> Design {
  net = fill(:lattice, :black, :yellow, :yellow)
  Design {
    bands: numbered([
      ribbon(14, fill(:teeth, :black, :scarlet, :yellow), repeats: 8),
      divided(14, :triangles, fill(:spark, :scarlet, :black, :yellow), net, repeats: 8),
      divided(
        28,
        :diamonds,
        fill(:star, :black, :yellow, :scarlet),
        fill(:clover, :scarlet, :black, :yellow),
        repeats: 4,
      ),
    ]),
  }
}

fn meadow() -> Design {
  Design {
    bands: numbered([
      ribbon(14, fill(:petal, :green, :pink, :yellow)),
      ribbon(10, fill(:clover, :violet, :yellow, :pink)),
      ribbon(4, fill(:ripple, :green, :yellow, :pink)),
      ribbon(28, fill(:tulip, :violet, :pink, :green), repeats: 6),
    ]),
  }
}

fn highland() -> Design {
  net = fill(:lattice, :walnut, :yellow, :yellow)
  Design {
    bands: numbered([
      divided(
        14,
        :panels,
        fill(:leaf, :walnut, :orange, :yellow),
        fill(:leaf, :walnut, :green, :yellow),
        repeats: 6,
      ),
      ribbon(5, fill(:rope, :walnut, :yellow, :scarlet)),
      divided(10, :triangles, net, fill(:dot, :green, :yellow, :yellow)),
      ribbon(9, fill(:checker, :walnut, :orange, :yellow)),
      ribbon(4, fill(:zigzag, :scarlet, :yellow, :yellow)),
      divided(
        20,
        :panels,
        fill(:horns, :walnut, :yellow, :scarlet),
        fill(:windmill, :walnut, :green, :orange),
      ),
    ]),
  }
}

fn winter() -> Design {
  Design {
    bands: numbered([
      ribbon(12, fill(:leaf, :blue, :sky, :white)),
      ribbon(16, fill(:fir, :blue, :white, :sky)),
      ribbon(4, fill(:dot, :sky, :white, :white)),
      divided(26, :diamonds, fill(:star, :blue, :white, :sky), fill(:lattice, :blue, :sky, :white)),
    ]),
  }
}

fn harvest() -> Design {
  Design {
    bands: numbered([
      ribbon(14, fill(:teeth, :wine, :yellow, :orange), repeats: 8),
      ribbon(8, fill(:ring, :wine, :orange, :yellow)),
      ribbon(5, fill(:rope, :wine, :orange, :green)),
      divided(
        30,
        :panels,
        fill(:sun, :wine, :orange, :yellow),
        fill(:wheat, :green, :yellow, :orange),
        repeats: 3,
      ),
    ]),
  }
}

fn clay() -> Design {
  Design {
    line: :black,
    bands: numbered([
      ribbon(14, fill(:leaf, :white, :wine, :orange)),
      ribbon(12, fill(:wave, :orange, :white, :wine)),
      ribbon(3, plain(:wine)),
      ribbon(28, fill(:horns, :white, :black, :wine)),
    ]),
  }
}
