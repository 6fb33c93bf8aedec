// How much one account may add in a day. The rows have to fit in the server's memory, and once
// that's full nobody can confirm or dispute anything.
