// Something that the reader should know about a line, other than a change of flags.
import ./numbers { Count }

pub data Note { line: Int, remark: Remark }

pub type Remark = | count_fell(from: Count, to: Count)
