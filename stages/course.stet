// The segments that follow one another in the source: all of an open path, or one closed outline.

pub data Course { from: Size, to: Size, is_closed: Bool } where from < to
