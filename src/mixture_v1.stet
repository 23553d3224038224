// A mixture as earlier builds stored it. Keep this for as long as any data or backup has one.
import server/store
import ./mixture { Measurement, Need }
import ./progress { Progress, StepNote }
import ./recipe { Recipe }
import ./target { Target }

pub data Forecast { before: Measurement?, is_match: Bool }

// `before_undo` is the measurement that an undone step followed. It only counts if there's no
// `measurement`, since measuring again didn't clear it.
pub data MixtureV1 {
  palette: Text,
  target: Target,
  recipe: Recipe,
  measurement: Measurement? = none,
  need_mg: Need? = none,
  forecasts: List<Forecast> = [],
  before_undo: Measurement? = none,
}

pub MixtureV1 is store.Row

pub fn MixtureV1.progress(self) -> Progress {
  Progress {
    notes: @forecasts.map(each => StepNote {
      before: each.before,
      was_predicted_to_match: each.is_match,
    }),
    last_measurement: @measurement else @before_undo,
  }
}
