// The positions from `from` up to `to`, which isn't included.
pub data Span { from: Size, to: Size } where from <= to

pub fn Span.size(self) -> Size { @to - @from }
