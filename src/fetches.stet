// What FETCHes did to each message, or showed of it, while an earlier STORE was unfinished.
