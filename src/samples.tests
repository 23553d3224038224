// Paints and colors that several modules' tests share.
import ./dabs { DabCount, Dabs }
import ./kit { Kit }
import ./mixture { Mixture }
import ./palette { Paint, Palette }
import ./strengths { Strengths }
import ./target { Target }

// Anders Zorn's four paints, in blue, green and red light.
pub fn zorn() -> Palette {
  Palette {
    name: "Zorn",
    bands: ["blue", "green", "red"],
    paints: [
      Paint { name: "white", absorption: [0.01, 0.005, 0.005], scattering: [1.0, 1.0, 1.0] },
      Paint { name: "ochre", absorption: [2.4, 0.45, 0.15], scattering: [0.3, 0.5, 0.55] },
      Paint { name: "red", absorption: [4.0, 3.6, 0.1], scattering: [0.2, 0.25, 0.6] },
      Paint { name: "black", absorption: [5.0, 5.2, 5.4], scattering: [0.2, 0.2, 0.2] },
    ],
  }
}

// The palette of README.md's first lesson.
pub fn earths() -> Palette {
  Palette { ..zorn(), name: "Earths", paints: zorn().paints[..3] }
}

// About 20 parts of white, 4 of ochre and 1 of red.
pub fn flesh() -> Target { Target { name: "flesh", color: [0.34, 0.51, 0.77] } }

// 500 dabs of each of Zorn's paints, with smaller dabs of the stronger ones.
pub fn full_kit() -> Kit {
  tubes = [200, 100, 50, 20].map(each_mg => Dabs { count: 500, each_mg })
  Kit { tubes, spoonful_mg: 2_000, strengths: Strengths(4) }
}

// A mixture of these dabs from a full kit, which aims at `flesh`.
pub fn mixture_of(counts: [DabCount]) -> Mixture {
  var kit = full_kit()
  mixture.start("zorn", flesh(), edit kit, counts)
}
