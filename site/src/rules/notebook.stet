// All that she has written down, which the browser keeps between visits.
import json { Json }
import ./guesses { Guesses }
import ./plan { Plan }

// The wet tonnes that she owes her buyer each year.
pub type Promise = Int where 1 <= it <= 500, "Promise from 1 to 500 whole tonnes."

pub data Notebook { promise: Promise = 35, plan: Plan = Plan {}, guesses: Guesses = Guesses {} }
pub Notebook is Json
