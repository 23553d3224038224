// Paints and colors that several modules' tests share.
import random
import ./bench { Bench }
import ./dabs { DabCount, Dabs }
import ./kit { Kit }
import ./mixture { Mixture, Need }
import ./palette { Coefficient, Paint, Palette }
import ./strengths { Strengths }
import ./target { Target }

// Anders Zorn's four paints, in blue, green and red light.
pub fn zorn() -> Palette {
  Palette {
    name: "Zorn",
    bands: ["blue", "green", "red"],
    paints: [
      Paint { name: "white", absorption: [0.01, 0.005, 0.005], scattering: [1.0, 1.0, 1.0] },
      Paint { name: "ochre", absorption: [2.4, 0.45, 0.15], scattering: [0.3, 0.5, 0.55] },
      Paint { name: "red", absorption: [4.0, 3.6, 0.1], scattering: [0.2, 0.25, 0.6] },
      Paint { name: "black", absorption: [5.0, 5.2, 5.4], scattering: [0.2, 0.2, 0.2] },
    ],
  }
}

// The palette of README.md's first lesson.
pub fn earths() -> Palette {
  Palette { ..zorn(), name: "Earths", paints: zorn().paints[..3] }
}

// A white, and paints that each absorb most in a part of the spectrum that's drawn.
pub fn drawn_palette(edit rng: random.Rng, paint_count: Size, band_count: Size) -> Palette {
  paints = List.filled_by(paint_count, paint => {
    (peak, depth) = (rng.float(), if paint == 0 { 0.0 } else { 0.5 + 4.0 * rng.float() })
    Paint {
      name: "paint {paint}",
      absorption: List.filled_by(band_count, band => {
        off_peak = (F64(band) + 0.5) / F64(band_count) - peak
        Coefficient(0.01 + depth * (-12.0 * off_peak * off_peak).exp())
      }),
      scattering: List.filled_by(band_count, _ => Coefficient(1.0 / (1.0 + depth * rng.float()))),
    }
  })

  Palette { name: "Drawn", bands: List.filled_by(band_count, band => "band {band}"), paints }
}

// About 20 parts of white, 4 of ochre and 1 of red.
pub fn flesh() -> Target { Target { name: "flesh", color: [0.34, 0.51, 0.77] } }

// 500 dabs of each of Zorn's paints, with smaller dabs of the stronger ones.
pub fn full_kit() -> Kit {
  tubes = [200, 100, 50, 20].map(each_mg => Dabs { count: 500, each_mg })
  Kit { tubes, spoonful_mg: 2_000, strengths: Strengths(4) }
}

// A mixture of these dabs from a full kit, which aims at `flesh`.
pub fn mixture_of(counts: [DabCount]) -> Mixture {
  var kit = full_kit()
  mixture.start("zorn", flesh(), edit kit, counts)
}

// A bench on which she has mixed these dabs from this kit, and hasn't measured them yet.
pub fn bench_with(
  palette: Palette,
  take kit: Kit,
  target: Target,
  counts: [DabCount],
  need_mg: Need? = none,
) -> Bench {
  started = mixture.start(palette.name, target, edit kit, counts, need_mg)
  Bench { id: "m", palette, kit, mixture: started }
}
