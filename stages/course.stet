// The segments that follow one another in the source: all of an open path, or one closed outline.
//
// A closed course is counted three times around, so that a way can be followed in either direction
// from the middle lap without its numbers starting over. Those numbers are called steps. In the
// first lap, which is an open course's only one, a step is just a segment's index.

pub data Course { from: Size, to: Size, is_closed: Bool } where from < to

pub fn Course.has(self, index: Int) -> Bool { @from <= index < @to }

pub fn Course.size(self) -> Int { @to - @from }

pub fn Course.laps(self) -> Int {
  if @is_closed { 3 } else { 1 }
}

// Returns the step after the last.
pub fn Course.end(self) -> Int {
  if @is_closed { @to + 2 * @size() } else { @to }
}

// Returns the steps of two segments that meet at a corner, with the second in the middle lap.
pub fn Course.steps_at(self, before: Size, after: Size) -> (Int, Int) {
  if @is_closed { (after + @size() - 1, after + @size()) } else { (before, after) }
}

pub fn Course.index_of(self, step: Int) -> Int {
  proved require @from <= step
  claim @from <= result < @to

  if step < @to { step } else { @from + (step - @from) % @size() }
}
