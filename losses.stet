// The distribution of a total of random losses: a random number of events, each of a random size.

pub module

import ./src/book as books
import ./src/count
import ./src/event_size
import ./src/goal as goals
import ./src/grid
import ./src/grid_sum
import ./src/input
import ./src/layer
import ./src/percentile
import ./src/refined
import ./src/refining
import ./src/total

// What you give.
pub type Model = total.Model
pub type Book = books.Book
pub type Count = count.Count
pub type EventSize = event_size.EventSize
pub type Layer = layer.Layer
pub type Grid = grid.Grid
pub type Goal = goals.Goal

// What you get.
pub type Refined = refined.Refined
pub type Outcome = refined.Outcome
pub type Total = total.Total
pub type Percentile = percentile.Percentile
pub type Figure = total.Figure
pub type GridSum = grid_sum.GridSum
pub type Rounded = grid_sum.Rounded
pub type BadInput = input.BadInput

// Works out a model's total, halving the grid's step until the goal's percentile is bracketed
// narrowly enough or the size limit is reached. To choose the grid yourself, call `Model.total`.
pub fn refine(model: Model, goal: Goal) -> Refined fails BadInput { refining.refine(model, goal) }

// Does the same for a book of several lines. To choose the grid yourself, call `Book.total`.
pub fn refine_book(book: Book, goal: Goal) -> Refined fails BadInput {
  refining.refine_book(book, goal)
}
