// A measurement as it's kept for learning how strong her paints are.
import ./color { Color }
import ./recipe { Micrograms }

// The color that was measured after this many steps of a mixture, and the paints that it held.
pub data Reading { mixture: Text, step: Int, held: List<Micrograms>, color: Color }
