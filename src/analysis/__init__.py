"""Works out which files a script reads and writes, from its syntax tree alone."""
