// A range of indexes, such as those of some words in a transcription. It may be empty.
pub data Span { start: Size, end: Size }

pub fn Span.is_empty(self) -> Bool { @start == @end }

pub fn Span.size(self) -> Size { @end - @start }
