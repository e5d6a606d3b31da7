// Cleans an ocean glider's record, for a processing job that's written in C.
