// Why a session can't be followed past a line. The message never quotes the line, which may hold
// a password or someone's mail.
pub data Problem { line: Int, message: Text }
