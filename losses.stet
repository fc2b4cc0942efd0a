// The distribution of a total of random losses: a random number of events, each of a random size.

pub module

import ./src/count
import ./src/input

pub type BadInput = input.BadInput
pub type Count = count.Count
