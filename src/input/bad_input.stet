// Why the file can't be tested, in words for the analyst.
pub data BadInput { message: Text }
