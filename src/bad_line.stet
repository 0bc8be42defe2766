// Why the log, the timetable or the corrections file is refused, in words for the user.
pub data BadLine { line: Int, message: Text }
