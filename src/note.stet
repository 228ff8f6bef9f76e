// Something that the reader should know about a line, other than a change of flags.
import ./history { Cause }
import ./numbers { Count }

pub data Note { line: Int, remark: Remark }

pub type Remark =
  | count_fell(from: Count, to: Count)
  | unknown_targets(Frozen<Cause>)
  | removal_during(Frozen<Cause>)
