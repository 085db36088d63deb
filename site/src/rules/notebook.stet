// All that she has written down, which the browser keeps between visits.
import json { Json }
import ./guesses { Guesses }
import ./plan { Plan }

pub data Notebook { plan: Plan = Plan {}, guesses: Guesses = Guesses {} }
pub Notebook is Json
