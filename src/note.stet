// Something that the reader should know about a line, other than a change of flags.
import ./history { Cause }
import ./numbers { Count, Position, Uid }
import ./shifts { Shift }

pub data Note { line: Int, remark: Remark }

pub type Remark =
  | count_fell(from: Count, to: Count)
  | shifted(Frozen<Cause>, Shift)
  | vanished_among(first_uid: Uid, amount: Count, from: Position, to: Position)
  | still_placed(Uid, Position)
  | unknown_targets(Frozen<Cause>)
  | unknown_removals(Frozen<Cause>)
  | unfinished(Frozen<Cause>)
  | unseen_select
  | removal_during(Frozen<Cause>)
