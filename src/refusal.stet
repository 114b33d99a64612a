// Why something that the knitter asked for or wrote can't be done, in words for them to read.
pub data Refusal { message: Text }
