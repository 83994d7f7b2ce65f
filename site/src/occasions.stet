// What a party is thrown for, which is one of the week's nights or an encore.
import json { Json }
import random { Rng }
import ./encores { Encore }
import ./fridges { Fridge }
import ./nights { Night, program }
import ./party { Step }

pub type Occasion = night(Night) | encore(Encore)
Occasion is Json

pub fn Occasion.fridge(self) -> Fridge {
  match self {
    :night(night) => night.fridge
    :encore(encore) => encore.fridge()
  }
}

pub fn Occasion.program(self, edit rng: Rng) -> List<Step> {
  claim @calls_for(result)

  match self {
    :night(night) => program(night)
    :encore(encore) => encore.program(edit rng)
  }
}

pub spec fn Occasion.calls_for(self, steps: [Step]) -> Bool {
  match self {
    :night(night) => steps == program(night)
    :encore(encore) => encore.calls_for(steps)
  }
}
