// The distribution of a total of random losses: a random number of events, each of a random size.

pub module

import ./src/count
import ./src/event_size
import ./src/grid
import ./src/input
import ./src/layer

pub type BadInput = input.BadInput
pub type Count = count.Count
pub type EventSize = event_size.EventSize
pub type Grid = grid.Grid
pub type Layer = layer.Layer
